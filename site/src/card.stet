// What an offer's ticket and card make of the advice on it. The views only draw this.
import ./rules/advice { Advice }
import ./rules/desk { Mode }
import ./rules/leg { Haul, Spot }
import ./rules/load { Load }
import ./rules/truck { Truck }

pub table Stamp | label: Str    | tone: Literal {
  accept        | "Take"        | "tone-take"
  next          | "Next"        | "tone-hope"
  counter       | "Counter"     | "tone-counter"
  pass          | "Pass"        | "tone-pass"
  too_heavy     | "Too heavy"   | "tone-ruled-out"
  cannot_reach  | "Can't reach" | "tone-ruled-out"
  too_late      | "Home late"   | "tone-ruled-out"
}

pub fn stamp_for(advice: Advice) -> Stamp {
  match advice {
    :ruled_out(:too_heavy) => :too_heavy
    :ruled_out(:cannot_reach) => :cannot_reach
    :ruled_out(:too_late) => :too_late
    :valued(worth) => match worth.verdict {
      :accept => :accept
      :next => :next
      :counter => :counter
      :pass => :pass
    }
  }
}

// Keeping a held offer costs nothing, and it may be worth taking later or on the next trip.
pub fn can_stay(load: Load, stamp: Stamp, mode: Mode) -> Bool {
  mode == :real and load.is_held() and stamp is :pass | :too_late
}

// `counter` is "Ask for it" for a made-up broker, and "He agreed" for a real one.
pub type Button = accept | counter | pass

// The button that he's urged to press, if there's one.
pub table highlight(stamp: Stamp, can_stay: Bool) -> Button? {
  :accept  | _     => :accept
  :counter | _     => :counter
  :next    | _     => none
  _        | true  => none
  _        | false => :pass
}

// The offer's haul if it's taken now, and both hauls in their order if its best lineup is a pair.
pub data Hauls { alone: Haul, pair: (Haul, Haul)? = none }

pub fn hauls(load: Load, advice: Advice, truck: Truck, now: Spot) -> Hauls {
  alone = leg.haul(truck, now, load)
  :valued(worth) = advice else return Hauls { alone }
  Hauls { alone, pair: worth.best.pair?.hauls(truck, now) }
}

// These two are about the best lineup.
pub fn Hauls.last(self) -> Haul { @pair.map(((_, second)) => second) else @alone }

pub fn Hauls.profit(self) -> Int {
  (first, second) = @pair else return @alone.profit()
  first.profit() + second.profit()
}
