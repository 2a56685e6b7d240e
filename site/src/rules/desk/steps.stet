// All that the owner can do on a trip, and what each step promises.
part of desk

// A counteroffer may be above the highest Price.
pub type Ask = Int where 1 <= it

// When the truck sets out. If he's recording the step late, he gives the hour.
pub type Departure = now | earlier(Hour)

pub type Step =
  // These move the trip's clock.
  | accept(id: Int, departure: Departure)
  | drive(town: Town, departure: Departure)
  | wait_for_calls
  | wait_an_hour
  // These are only talk.
  | enter(Load)
  | correct(id: Int, load: Load)
  | haggle(id: Int, ask: Ask)
  | pass(id: Int)
  // These are about the trip as a whole.
  | revise(Truck, Days)
  | finish

// The step that makes one of the forecast's moves.
pub fn step_for(move: Move) -> Step {
  match move {
    :drive(town) => :drive(town, :now)
    :wait => :wait_for_calls
    :finish => :finish
  }
}

// Whether the truck sets out now, after the hours that it has stood unrecorded.
pub fn Step.starts_now(self) -> Bool {
  self is :accept(_, :now) | :drive(_, :now) | :wait_for_calls | :wait_an_hour
}

pub type Refusal = offer_gone | not_home | trip_over | not_an_unrecorded_hour | wait_on_real_trip

pub fn Desk.apply(edit self, step: Step, real_hour: Hour) {
  spec now = old @now(real_hour)
  spec start = Spot { ..now, hour: hour_given(step) else now.hour }

  // Only a load that's taken adds to the freight that's booked.
  claim if step is not :accept(_, _) { @trip.freight() == old @trip.freight() }
  claim succeeds == is_possible(old self, step, now)
  claim if fails { identical(self, old self) }
  claim @is_finished == (old @is_finished or (succeeds and step == :finish))

  // Taking an offer books that very load, at the price and the costs of the haul that's shown.
  claim if step is :accept(id, _) and succeeds {
    every offer in old @offers {
      if offer.id == id { is_booked(old @trip, @trip, start, offer.load) }
    }
  }

  // No driving is booked before he really set out, which is now unless he gives another hour.
  claim if @mode() == :real {
    every i in old @trip.legs.size..@trip.legs.size {
      @trip.legs[i].kind() == :waiting
        or @trip.legs[i].start.hour >= (hour_given(step) else real_hour)
    }
  }

  // A real broker may ring at any hour, so no standing is booked ahead, except for a load that he
  // has taken and that isn't ready.
  claim if @mode() == :real and step is not :accept(_, _) {
    every i in old @trip.legs.size..@trip.legs.size {
      @trip.legs[i].kind() != :waiting or @trip.legs[i].end.hour <= now.hour
    }
  }

  // Talk costs nothing, and takes no time.
  claim if step is :pass(_) | :haggle(_, _) | :enter(_) | :correct(_, _) {
    identical(@trip, old @trip) and @is_finished == old @is_finished
  }

  claim if succeeds { has_taken_step(old @trip, @trip, step, start) }
  claim if succeeds and @trip.now == old @trip.now { has_updated_queue(old @offers, @offers, step) }

  // Only a held offer outlasts the hour and the town that it was heard in, and it stays as it was.
  claim if @trip.now != old @trip.now {
    every offer in @offers {
      offer.id >= old @next_id or ((old @offers).has(offer) and outlasts(offer, step, @trip.now))
    }
  }

  claim if @trip.now != old @trip.now {
    every offer in old @offers {
      if outlasts(offer, step, @trip.now) { @offers.has(offer) }
    }
  }

  // Ending a real trip keeps just its held offers, and ending a practice trip keeps none.
  claim if step == :finish and succeeds {
    @offers == (old @offers).filter(offer => @mode() == :real and offer.load.held_until is not none)
  }

  // No load can be booked twice.
  claim if step is :accept(id, _) and succeeds {
    every offer in @offers { offer.id != id }
  }

  // A real trip stays real, and gets no made-up call.
  claim @mode() == old @mode()
  claim if @mode() == :real and @trip.now != old @trip.now {
    every offer in @offers { (old @offers).has(offer) }
  }

  // The truck can still be changed afterward, since the next trip starts with it.
  if @is_finished and step is not :revise(_, _) { fail Refusal.trip_over }
  if @mode() == :real and step is :wait_for_calls | :wait_an_hour { fail Refusal.wait_on_real_trip }
  before = @trip.now
  idle = @start_of(step, real_hour).hour - before.hour
  match step {
    :accept(id, _) => @carry(id, idle)
    :pass(id) => _ = @offers.remove(@position(id))
    :haggle(id, ask) => @offers[@position(id)].haggle(ask)
    :enter(load) => @add(load, :real)
    :correct(id, load) => @offers[@position(id)].load = load
    :finish => @finish()
    :wait_for_calls => @trip.wait(clock.hours_until_next_calls(before.hour))
    :drive(town, _) => @trip.drive_empty(town, idle: idle)
    :wait_an_hour => @trip.wait(1)
    :revise(truck, days) => @revise(truck, days)
  }

  // The truck can't have stood past the deadline, or the step would have been refused.
  spec sets_out = step is :accept(_, _) | :drive(_, _) | :wait_for_calls | :wait_an_hour
  prove if sets_out { start.hour <= 21 * 12 }

  // Only the wait for the unrecorded hours is booked before he sets out.
  prove if sets_out {
    every i in old @trip.legs.size..@trip.legs.size {
      @trip.legs[i].kind() == :waiting or @trip.legs[i].start.hour >= start.hour
    }
  }

  // Ending the trip or changing its terms books no leg at all.
  prove if step is :finish | :revise(_, _) { @trip.legs.size == old @trip.legs.size }

  // A step that moves the clock has at most taken an offer out of the queue.
  prove if @trip.now != before {
    every offer in @offers { (old @offers).has(offer) }
  }

  prove if @trip.now != before {
    every offer in old @offers {
      if outlasts(offer, step, @trip.now) { @offers.has(offer) }
    }
  }

  if @trip.now != before { @hear_calls() }
}

// A step begins now, unless he's recording it late.
fn Desk.start_of(self, step: Step, real_hour: Hour) -> Spot {
  now = @now(real_hour)
  if step is :accept(_, :earlier(hour)) | :drive(_, :earlier(hour)) {
    if not (@trip.now.hour <= hour < now.hour) { fail Refusal.not_an_unrecorded_hour }
    return Spot { ..now, hour }
  }

  now
}

fn Desk.carry(edit self, id: Int, idle: Size) {
  proved require not @is_finished
  claim every offer in old @offers {
    if offer.id != id { @offers.has(offer) }
  }

  at = @position(id)
  @trip.carry(@offers[at].load, idle: idle)
  _ = @offers.remove(at)
}

fn Desk.position(self, id: Int) -> Int {
  @offers.find_where(offer => offer.id == id) else fail Refusal.offer_gone
}

fn Desk.revise(edit self, truck: Truck, days: Days) {
  @trip.revise(truck, days)
  if @is_finished { return }
  if @trip.legs.is_empty() {
    @driven_under = @trip.terms
  } else if @driven_under != @trip.terms {
    @driven_under = none
  }
}

// A real trip's held offers are kept for the next one.
fn Desk.finish(edit self) {
  if @trip.now.town != @trip.terms.home { fail Refusal.not_home }
  if @mode() == :real { @offers.retain(offer => offer.load.is_held()) } else { @offers.clear() }
  @is_finished = true
}

fn Offer.haggle(edit self, ask: Ask) {
  :made_up(limit) = @broker else return
  @load.price = min(ask, limit)
  @broker = if ask <= limit { :agreed } else { :firm }
}
