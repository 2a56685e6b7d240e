// All that the owner can do on a trip, and what each step promises.
part of desk

// A counteroffer may be above the highest Price.
pub type Ask = Int where 1 <= it

// When the truck sets out. If he's recording the step late, he gives the hour.
pub type Departure = now | earlier(Hour)

pub type Step =
  // These move the trip's clock.
  | accept(id: Int, departure: Departure)
  | drive(town: Town, departure: Departure)
  | wait_for_calls
  | wait_an_hour
  // These are only talk.
  | enter(Load)
  | correct(id: Int, load: Load)
  | haggle(id: Int, ask: Ask)
  | pass(id: Int)
  // These are about the trip as a whole.
  | revise(Truck, Days)
  | finish

// The step that makes one of the forecast's moves.
pub fn step_for(move: Move) -> Step {
  match move {
    :drive(town) => :drive(town, :now)
    :wait => :wait_for_calls
    :finish => :finish
  }
}

// Whether the truck sets out now, after the hours that it has stood unrecorded.
pub fn Step.starts_now(self) -> Bool {
  self is :accept(_, :now) | :drive(_, :now) | :wait_for_calls | :wait_an_hour
}

pub type Refusal = offer_gone | not_home | trip_over | not_an_unrecorded_hour | wait_on_real_trip

// The claims say whether a step is taken, then what it books, and then what becomes of the queue.
// `carry_out`, below, has what each step does.
pub fn Desk.apply(edit self, step: Step, real_hour: Hour) {
  spec now = old @now(real_hour)
  spec start = Spot { ..now, hour: hour_given(step) else now.hour }

  // A step is taken just when it's possible, and one that's refused changes nothing.
  claim succeeds == is_possible(old self, step, now)
  claim if fails { identical(self, old self) }

  // Only `finish` ends a trip, and a real trip stays real.
  claim @is_finished == (old @is_finished or (succeeds and step == :finish))
  claim @mode() == old @mode()

  // Taking an offer books that very load, at the price and the costs of the haul that's shown.
  claim if step is :accept(id, _) and succeeds {
    every offer in old @offers {
      if offer.id == id { is_booked(old @trip, @trip, start, offer.load) }
    }
  }

  // Any other step books just its own run or wait, and no freight.
  claim if succeeds { has_taken_step(old @trip, @trip, step, start) }
  claim if step is not :accept(_, _) { @trip.freight() == old @trip.freight() }

  // Talk costs nothing, and takes no time.
  claim if step is :pass(_) | :haggle(_, _) | :enter(_) | :correct(_, _) {
    identical(@trip, old @trip) and @is_finished == old @is_finished
  }

  // No driving is booked before he really set out, which is now unless he gives another hour.
  claim if @mode() == :real {
    every i in old @trip.legs.size..@trip.legs.size {
      @trip.legs[i].kind() == :waiting
        or @trip.legs[i].start.hour >= (hour_given(step) else real_hour)
    }
  }

  // A real broker may ring at any hour, so no standing is booked ahead, except for a load that he
  // has taken and that isn't ready.
  claim if @mode() == :real and step is not :accept(_, _) {
    every i in old @trip.legs.size..@trip.legs.size {
      @trip.legs[i].kind() != :waiting or @trip.legs[i].end.hour <= now.hour
    }
  }

  // An offer that's taken leaves the queue, so no load can be booked twice.
  claim if step is :accept(id, _) and succeeds {
    every offer in @offers { offer.id != id }
  }

  // While the clock stands still, a step changes only the offer that it names.
  claim if succeeds and @trip.now == old @trip.now { has_updated_queue(old @offers, @offers, step) }

  // When it moves, only a held offer outlasts the hour and the town that it was heard in, and it
  // stays as it was.
  claim if @trip.now != old @trip.now {
    every offer in @offers {
      offer.id >= old @next_id or ((old @offers).has(offer) and outlasts(offer, step, @trip.now))
    }
  }

  claim if @trip.now != old @trip.now {
    every offer in old @offers {
      if outlasts(offer, step, @trip.now) { @offers.has(offer) }
    }
  }

  // A real trip gets no made-up call.
  claim if @mode() == :real and @trip.now != old @trip.now {
    every offer in @offers { (old @offers).has(offer) }
  }

  // Ending a real trip keeps just its held offers, and ending a practice trip keeps none.
  claim if step == :finish and succeeds {
    @offers == (old @offers).filter(offer => @mode() == :real and offer.load.held_until is not none)
  }

  before = @trip.now
  @carry_out(step, real_hour)
  if @trip.now != before {
    @lapse_offers()
    @hear_calls()
  }
}

fn Desk.carry_out(edit self, step: Step, real_hour: Hour) {
  // The truck can still be changed afterward, since the next trip starts with it.
  if @is_finished and step is not :revise(_, _) { fail Refusal.trip_over }

  match step {
    :accept(id, departure) => @carry(id, @idle_until(departure, real_hour))
    :drive(town, departure) => @trip.drive_empty(town, idle: @idle_until(departure, real_hour))
    :wait_for_calls => @wait(clock.hours_until_next_calls(@trip.now.hour))
    :wait_an_hour => @wait(1)
    :enter(load) => @add(load, :real)
    :correct(id, load) => @offers[@position(id)].load = load
    :haggle(id, ask) => @offers[@position(id)].haggle(ask)
    :pass(id) => _ = @offers.remove(@position(id))
    :revise(truck, days) => @revise(truck, days)
    :finish => @finish()
  }
}

// How many unrecorded hours the truck has stood when it sets out.
fn Desk.idle_until(self, departure: Departure, real_hour: Hour) -> Size {
  (recorded, now) = (@trip.now.hour, @now(real_hour).hour)
  :earlier(hour) = departure else return now - recorded
  if not (recorded <= hour < now) { fail Refusal.not_an_unrecorded_hour }
  hour - recorded
}

fn Desk.carry(edit self, id: Int, idle: Size) {
  proved require not @is_finished
  claim every offer in old @offers {
    if offer.id != id { @offers.has(offer) }
  }

  at = @position(id)
  @trip.carry(@offers[at].load, idle: idle)
  _ = @offers.remove(at)
}

fn Desk.wait(edit self, hours: Size) {
  proved require not @is_finished

  if @mode() == :real { fail Refusal.wait_on_real_trip }
  @trip.wait(hours)
}

fn Desk.position(self, id: Int) -> Int {
  @offers.find_where(offer => offer.id == id) else fail Refusal.offer_gone
}

fn Desk.revise(edit self, truck: Truck, days: Days) {
  @trip.revise(truck, days)
  if @is_finished { return }
  if @trip.legs.is_empty() {
    @driven_under = @trip.terms
  } else if @driven_under != @trip.terms {
    @driven_under = none
  }
}

// A real trip's held offers are kept for the next one.
fn Desk.finish(edit self) {
  if @trip.now.town != @trip.terms.home { fail Refusal.not_home }
  if @mode() == :real { @offers.retain(offer => offer.load.is_held()) } else { @offers.clear() }
  @is_finished = true
}

fn Offer.haggle(edit self, ask: Ask) {
  :made_up(limit) = @broker else return
  @load.price = min(ask, limit)
  @broker = if ask <= limit { :agreed } else { :firm }
}

// When time moves on, the open offers lapse, apart from those that are still held.
fn Desk.lapse_offers(edit self) {
  claim every offer in @offers {
    (old @offers).has(offer) and offer.load.held_until is some(last) and @trip.now.hour <= last
  }

  claim every offer in old @offers {
    if offer.load.held_until is some(last) and @trip.now.hour <= last { @offers.has(offer) }
  }

  hour = @trip.now.hour
  @offers.retain(offer => offer.load.is_held() and offer.load.missed_by(hour) == 0)
}
