// A trip together with the offers that are open now, and all that the owner can do about them.
import json { Json }

import ./advice { Advice, Worth }
import ./clock
import ./forecast { Forecast, Move }
import ./load { Load, Price }
import ./market
import ./plan { Days, is_allowed }
import ./trip { Trip }
import ./truck { Truck }

// A real broker's offer was entered by the owner. A made-up one answers one counteroffer, and then
// has either agreed to it or named his last price.
pub type Broker = real | made_up(limit: Price) | agreed | firm

pub data Offer { key id: Int, load: Load, broker: Broker }

pub type Step =
  | accept(id: Int)
  | pass(id: Int)
  | haggle(id: Int, ask: Int)
  | enter(Load)
  | correct(id: Int, load: Load)
  | move(Move)
  | wait_an_hour
  | revise(Truck, Days)

pub type Refusal = offer_gone | not_home | trip_over

// `seed` makes up practice calls, and is none if the owner only enters real ones.
pub type Desk {
  pub readonly trip: Trip,
  pub readonly seed: u32?,
  pub readonly offers: List<Offer> = [],
  pub readonly is_finished: Bool = false,
  next_id: Int = 0,
}
  claim if @is_finished { @trip.now.town == @trip.plan.home }

pub Desk is Json

pub fn Desk.new(trip: Trip, seed: u32?) -> Desk {
  var desk = Desk { trip, seed }
  desk.hear_calls()
  desk
}

pub fn Desk.apply(edit self, step: Step) {
  // Only a load that's taken adds to the freight that's booked.
  claim if step is not :accept(_) { @trip.freight() == old @trip.freight() }

  // The truck can still be changed afterward, since the next trip starts with it.
  if @is_finished and step is not :revise(_, _) { fail Refusal.trip_over }
  before = @trip.now
  match step {
    :accept(id) => @trip.carry(@offers[@position(id)].load)
    :pass(id) => _ = @offers.remove(@position(id))
    :haggle(id, ask) => @offers[@position(id)].haggle(ask)
    :enter(load) => @add(load, :real)
    :correct(id, load) => @offers[@position(id)].load = load
    :move(:finish) => @finish()
    :move(:wait) => @trip.wait(clock.hours_until_next_calls(before.hour))
    :move(:drive(town)) => @trip.drive_empty(town)
    :wait_an_hour => @trip.wait(1)
    :revise(truck, days) => @trip.revise(truck, days)
  }

  if @trip.now != before { @hear_calls() }
}

pub fn Desk.advice_on(self, offer: Offer, forecast: Forecast) -> Advice {
  // A forecast for some other truck or deadline would apply the wrong limits.
  require forecast.plan == @trip.plan
  claim (result is :valued(_)) == is_allowed(@trip.plan, @trip.now, offer.load)

  rivals = @offers.filter(other => other.id != offer.id).map(other => other.load)
  advised = advice.advise(forecast, @trip.now, offer.load, rivals)

  // There's no use in countering a broker who has already answered.
  if advised is :valued(worth) and worth.verdict == :counter and offer.is_settled() {
    return :valued(Worth { ..worth, verdict: :pass })
  }

  advised
}

pub fn Desk.recommended(self, forecast: Forecast) -> Offer? {
  @offers.first_where(
    offer => @advice_on(offer, forecast) is :valued(worth) and worth.verdict == :accept
  )
}

// What following the advice should bring from now on. An open offer isn't booked until it's taken,
// so it counts here.
pub fn Desk.hoped_for(self, forecast: Forecast) -> Int {
  if @is_finished { return 0 }
  forecast.best_choice(@trip.now).outlook.rupees()
    + advice.best_edge(forecast, @trip.now, @offers.map(offer => offer.load))
}

// No broker holds a load, so the open offers lapse whenever time moves on.
fn Desk.hear_calls(edit self) {
  @offers.clear()
  for call in market.calls(@seed else return, @trip.now) { @add(call.load, :made_up(call.limit)) }
}

fn Desk.add(edit self, load: Load, broker: Broker) {
  @offers.push(Offer { id: @next_id, load, broker })
  @next_id += 1
}

fn Desk.position(self, id: Int) -> Int {
  @offers.find_where(offer => offer.id == id) else fail Refusal.offer_gone
}

fn Desk.finish(edit self) {
  if @trip.now.town != @trip.plan.home { fail Refusal.not_home }
  @offers.clear()
  @is_finished = true
}

pub fn Offer.is_settled(self) -> Bool { @broker is :agreed | :firm }

fn Offer.haggle(edit self, ask: Int) {
  :made_up(limit) = @broker else return
  @load.price = min(ask, limit)
  @broker = if ask <= limit { :agreed } else { :firm }
}
