// A trip together with the offers that are open now, and all that the owner can do about them.
import json { Json }

import ./advice { Advice, Worth, is_counteroffer }
import ./clock { Hour, by_calendar }
import ./forecast { Forecast, Move }
import ./leg { Spot }
import ./lineup { does_no_harm }
import ./load { Load, Price }
import ./market
import ./terms { Days, Terms, is_allowed, is_in_reach, no_detour_is_quicker, no_load_is_a_shortcut }
import ./towns { Town }
import ./trip { Trip, cost_until, has_added, has_hauled }
import ./truck { Truck }

// A real broker's offer was entered by the owner. A made-up one answers one counteroffer, and then
// has either agreed to it or named his last price.
pub type Broker = real | made_up(limit: Price) | agreed | firm

pub data Offer { key id: Int, load: Load, broker: Broker }

// A counteroffer may be above the highest Price.
pub type Ask = Int where 1 <= it

pub type Step =
  | accept(id: Int)
  | pass(id: Int)
  | haggle(id: Int, ask: Ask)
  | enter(Load)
  | correct(id: Int, load: Load)
  | move(Move)
  | wait_an_hour
  | revise(Truck, Days)
  // He's recording these late, and says at what hour he set out.
  | took_earlier(id: Int, hour: Hour)
  | drove_earlier(town: Town, hour: Hour)

// Whether the truck sets out now, after the hours that it has stood unrecorded.
pub fn Step.starts_now(self) -> Bool {
  self is :accept(_) | :move(:wait | :drive(_)) | :wait_an_hour
}

pub type Refusal = offer_gone | not_home | trip_over | not_an_unrecorded_hour | wait_on_real_trip

// A real trip has only the offers that the owner enters, and follows the real clock. A practice
// trip also has calls that are made up from `seed`.
pub type Mode = real | practice(seed: u32)

pub type Desk {
  pub readonly trip: Trip,
  // This is how the mode is saved. Read it with `mode()`.
  seed: u32?,
  pub readonly offers: List<Offer> = [],
  pub readonly is_finished: Bool = false,
  // The costs and the deadline that every leg was driven under, or none if they weren't all alike.
  pub readonly driven_under: Terms? = none,
  next_id: Int = 0,
}
  claim if @is_finished { @trip.now.town == @trip.terms.home }
  // An id names just one offer.
  claim every offer in @offers { offer.id < @next_id }
  // allow(slow-guard): a queue holds a handful of offers.
  claim every later in 0..@offers.size {
    every earlier in 0..later { @offers[earlier].id != @offers[later].id }
  }

// Saved trips have an older name for this field.
pub Desk is Json { driven_under as "terms" }

pub fn Desk.new(trip: Trip, mode: Mode) -> Desk {
  claim result.trip == trip and result.mode() == mode and not result.is_finished
  claim if mode == :real { result.offers.is_empty() }
  claim every offer in result.offers { offer.broker is :made_up(_) }

  seed: u32? = if mode is :practice(number) { number } else { none }
  driven_under: Terms? = if trip.legs.is_empty() { trip.terms } else { none }
  var desk = Desk { trip, seed, driven_under }
  desk.hear_calls()
  desk
}

pub fn Desk.mode(self) -> Mode { :practice(@seed else return :real) }

// A new trip's desk, and what became of the held offers if the old trip was real.
pub data Handover { next: Desk, brought: Int, left_behind: Int }

pub fn Desk.hand_over(self, fresh: Trip, mode: Mode) -> Handover {
  spec coming = @offers.filter(offer => is_held_at_start(offer.load, @trip.terms, fresh))

  claim result.next.trip == fresh and result.next.mode() == mode and not result.next.is_finished

  // From one real trip to another come just the offers that are held until the start or later, in
  // their old order.
  claim if @mode() == :real and mode == :real {
    result.next.offers.size == coming.size and every i in 0..coming.size {
      is_same_offer(coming[i], @trip.terms, result.next.offers[i], fresh.terms)
    }
  }

  // Nothing comes to or from a practice trip.
  claim if mode != :real {
    every offer in result.next.offers { offer.broker is :made_up(_) }
  }

  claim if @mode() != :real and mode == :real { result.next.offers.is_empty() }

  // He's never shown an offer that he no longer had, nor one whose hold was over before he started.
  claim if mode == :real {
    every offer in result.next.offers {
      (any open in @offers { open.id == offer.id })
        and offer.load.held_until is some(last)
        and last >= fresh.now.hour
    }
  }

  claim result.brought
    == if @mode() == :real and mode == :real { result.next.offers.size } else { 0 }
  claim result.brought + result.left_behind
    == if @mode() == :real { @offers.count(offer => offer.load.held_until is not none) } else { 0 }

  var next = Desk(fresh, mode)
  if @mode() != :real { return Handover { next, brought: 0, left_behind: 0 } }
  held = @offers.count(offer => offer.load.is_held())
  if mode != :real { return Handover { next, brought: 0, left_behind: held } }

  morning = clock.morning_of(fresh.terms.first_day, @trip.terms.first_day)
  next.next_id = @next_id
  next.offers = @offers
    .filter(offer => offer.load.held_until is some(last) and last >= morning + fresh.now.hour)
    .map(offer => Offer { ..offer, load: offer.load.counted_from(morning) })
  brought = next.offers.size
  Handover { next, brought, left_behind: held - brought }
}

// Where the truck is taken to be. On a real trip, it has stood in its town since the trip's clock
// stopped. `real_hour` is the time by the real clock, which a practice or a finished trip ignores.
pub fn Desk.now(self, real_hour: Hour) -> Spot {
  claim result.town == @trip.now.town
  claim if @mode() == :real and not @is_finished {
    result.hour == max(@trip.now.hour, real_hour)
  } else {
    result.hour == @trip.now.hour
  }

  if @mode() != :real or @is_finished or real_hour <= @trip.now.hour { return @trip.now }
  Spot { ..@trip.now, hour: real_hour }
}

pub fn Desk.apply(edit self, step: Step, real_hour: Hour) {
  spec now = old @now(real_hour)
  spec outset = Spot { ..now, hour: set_out_at(step, now.hour) }

  // Only a load that's taken adds to the freight that's booked.
  claim if step is not :accept(_) | :took_earlier(_, _) { @trip.freight() == old @trip.freight() }
  claim succeeds == is_possible(old self, step, now)
  claim if fails { identical(self, old self) }
  claim @is_finished == (old @is_finished or (succeeds and step == :move(:finish)))

  // Taking an offer books that very load, at the price and the costs of the haul that's shown.
  claim if step is :accept(id) and succeeds {
    every offer in old @offers {
      if offer.id == id { is_booked(old @trip, @trip, now, offer.load) }
    }
  }

  claim if step is :took_earlier(id, hour) and succeeds {
    every offer in old @offers {
      if offer.id == id {
        is_booked(old @trip, @trip, Spot { ..now, hour }, offer.load)
      }
    }
  }

  // No driving is booked before he really set out, which is now unless he gives another hour.
  claim if @mode() == :real {
    every i in old @trip.legs.size..@trip.legs.size {
      @trip.legs[i].kind() == :waiting or @trip.legs[i].start.hour >= set_out_at(step, real_hour)
    }
  }

  // A real broker may ring at any hour, so no standing is booked ahead, except for a load that he
  // has taken and that isn't ready.
  claim if @mode() == :real and step is not :accept(_) | :took_earlier(_, _) {
    every i in old @trip.legs.size..@trip.legs.size {
      @trip.legs[i].kind() != :waiting or @trip.legs[i].end.hour <= now.hour
    }
  }

  // Talk costs nothing, and takes no time.
  claim if step is :pass(_) | :haggle(_, _) | :enter(_) | :correct(_, _) {
    identical(@trip, old @trip) and @is_finished == old @is_finished
  }

  claim if succeeds { has_taken_step(old @trip, @trip, step, outset) }
  claim if succeeds and @trip.now == old @trip.now { has_updated_queue(old @offers, @offers, step) }

  // Only a held offer outlasts the hour and the town that it was heard in, and it stays as it was.
  claim if @trip.now != old @trip.now {
    every offer in @offers {
      offer.id >= old @next_id or ((old @offers).has(offer) and outlasts(offer, step, @trip.now))
    }
  }

  claim if @trip.now != old @trip.now {
    every offer in old @offers {
      if outlasts(offer, step, @trip.now) { @offers.has(offer) }
    }
  }

  // Ending a real trip keeps just its held offers, and ending a practice trip keeps none.
  claim if step == :move(:finish) and succeeds {
    @offers == (old @offers).filter(offer => @mode() == :real and offer.load.held_until is not none)
  }

  // No load can be booked twice.
  claim if step is :accept(id) | :took_earlier(id, _) and succeeds {
    every offer in @offers { offer.id != id }
  }

  // A real trip stays real, and gets no made-up call.
  claim @mode() == old @mode()
  claim if @mode() == :real and @trip.now != old @trip.now {
    every offer in @offers { (old @offers).has(offer) }
  }

  // The truck can still be changed afterward, since the next trip starts with it.
  if @is_finished and step is not :revise(_, _) { fail Refusal.trip_over }
  if @mode() == :real and step is :move(:wait) | :wait_an_hour { fail Refusal.wait_on_real_trip }
  (before, start) = (@trip.now, @start_of(step, real_hour))
  idle = start.hour - before.hour
  match step {
    :accept(id) | :took_earlier(id, _) => @carry(id, idle)
    :pass(id) => _ = @offers.remove(@position(id))
    :haggle(id, ask) => @offers[@position(id)].haggle(ask)
    :enter(load) => @add(load, :real)
    :correct(id, load) => @offers[@position(id)].load = load
    :move(:finish) => @finish()
    :move(:wait) => @trip.wait(clock.hours_until_next_calls(start.hour))
    :move(:drive(town)) | :drove_earlier(town, _) => @trip.drive_empty(town, idle: idle)
    :wait_an_hour => @trip.wait(1)
    :revise(truck, days) => @revise(truck, days)
  }

  // The truck can't have stood past the deadline, or the step would have been refused.
  spec sets_out = step.starts_now() or step is :took_earlier(_, _) | :drove_earlier(_, _)
  prove if sets_out { outset.hour <= 21 * 12 }

  // Only the wait for the unrecorded hours is booked before he sets out.
  prove if sets_out {
    every i in old @trip.legs.size..@trip.legs.size {
      @trip.legs[i].kind() == :waiting or @trip.legs[i].start.hour >= outset.hour
    }
  }

  // Ending the trip or changing its terms books no leg at all.
  prove if step is :move(:finish) | :revise(_, _) { @trip.legs.size == old @trip.legs.size }

  // A step that moves the clock has at most taken an offer out of the queue.
  prove if @trip.now != before {
    every offer in @offers { (old @offers).has(offer) }
  }

  prove if @trip.now != before {
    every offer in old @offers {
      if outlasts(offer, step, @trip.now) { @offers.has(offer) }
    }
  }

  if @trip.now != before { @hear_calls() }
}

pub fn Desk.advice_on(self, offer: Offer, forecast: Forecast, real_hour: Hour) -> Advice {
  // A forecast for some other truck or deadline would apply the wrong limits.
  require forecast.terms == @trip.terms
  spec now = @now(real_hour)
  claim (result is :valued(_)) == is_allowed(@trip.terms, now, offer.load)
  claim (result == :ruled_out(:too_heavy)) == (offer.load.tonnes > @trip.terms.truck.capacity)
  claim (result == :ruled_out(:cannot_reach))
    == (offer.load.tonnes <= @trip.terms.truck.capacity
      and not is_in_reach(@trip.terms, now, offer.load))

  // However little the owner has recorded, he's never sent after a load that he couldn't start on
  // now and still be home on time.
  claim if result is :valued(_) and @mode() == :real and not @is_finished {
    is_allowed(@trip.terms, Spot { town: @trip.now.town, hour: real_hour }, offer.load)
  }

  // Alone or in a pair, no load that he's shown is too heavy, is loaded outside the broker's times
  // or leaves him unable to get home on time.
  claim if result is :valued(worth) {
    does_no_harm(forecast.terms, now, offer.load, worth.best.pair)
  }

  // "Take" goes to just those offers that begin a lineup that does at least as well as passing and
  // as any other in the queue, whether or not the broker has answered.
  claim if result is :valued(worth) {
    (worth.verdict == :accept) == is_best_offer(self, offer, forecast, now)
  }

  // "Next" goes to the rest of those that are paid their break-even price.
  claim if result is :valued(worth) {
    (worth.verdict == :next)
      == (worth.break_even <= offer.load.price and not worth.best.begins_with_it())
  }

  // Of the others, "Counter" goes to those that 15% more would put right, if he can still be asked.
  claim if result is :valued(worth) {
    (worth.verdict == :counter)
      == (offer.load.price < worth.break_even
        and worth.break_even * 100 <= offer.load.price * 115
        and offer.broker is :real | :made_up(_))
  }

  // Its lineup, its edges and its prices are those that `advise` is proved to give, against the
  // whole of the rest of the queue.
  claim if result is :valued(worth) {
    advice.advise(forecast, now, offer.load, @rivals(offer)) is :valued(weighed)
      and identical(worth, Worth { ..weighed, verdict: worth.verdict })
  }

  claim if result is :valued(worth) {
    is_counteroffer(worth.counteroffer, offer.load.price, worth.break_even)
  }

  advised = advice.advise(forecast, @now(real_hour), offer.load, @rivals(offer))

  // There's no use in countering a broker who has already answered.
  if advised is :valued(worth) and worth.verdict == :counter and offer.is_settled() {
    return :valued(Worth { ..worth, verdict: :pass })
  }

  advised
}

// The advice is just what he'd get if he had recorded his wait until now, and had the same offers.
pub proof fn an_unrecorded_wait_changes_no_advice(
  desk: Desk,
  recorded: Desk,
  offer: Offer,
  forecast: Forecast,
  real_hour: Hour,
) {
  require desk.mode() == :real and not desk.is_finished and not recorded.is_finished
  require desk.trip.terms == forecast.terms and recorded.trip.terms == forecast.terms
  require recorded.trip.now == Spot { ..desk.trip.now, hour: max(desk.trip.now.hour, real_hour) }
  require identical(recorded.offers, desk.offers)

  claim if desk.advice_on(offer, forecast, real_hour) returns advised
      and recorded.advice_on(offer, forecast, 0) returns expected {
    identical(advised, expected)
  }

  claim if desk.hoped_for(forecast, real_hour) returns hoped
      and recorded.hoped_for(forecast, 0) returns expected {
    hoped == expected
  }
}

// Once home is out of reach, no load is advised, and nothing can be booked from now.
pub proof fn a_late_truck_is_sent_nowhere(
  desk: Desk,
  step: Step,
  offer: Offer,
  forecast: Forecast,
  real_hour: Hour,
) {
  spec now = desk.now(real_hour)

  require forecast.terms == desk.trip.terms and not desk.trip.terms.can_get_home(now)

  claim if desk.advice_on(offer, forecast, real_hour) returns advised { advised is :ruled_out(_) }
  claim if step.starts_now() { not is_possible(desk, step, now) }

  // Neither a load nor another town is a quicker way home.
  prove every load: Load { not is_allowed(desk.trip.terms, now, load) } by {
    no_load_is_a_shortcut(desk.trip.terms, now, load)
  }

  if step is :move(:drive(town)) {
    no_detour_is_quicker(desk.trip.terms, now.town, town, desk.trip.terms.home)
  }
}

// The offer to take, if the trip's clock is up to date.
pub fn Desk.recommended(self, forecast: Forecast) -> Offer? {
  claim if result is some(offer) {
    is_allowed(@trip.terms, @trip.now, offer.load)
      and is_best_offer(self, offer, forecast, @trip.now)
  }

  claim if result is none {
    every offer in @offers {
      not (is_allowed(@trip.terms, @trip.now, offer.load)
        and is_best_offer(self, offer, forecast, @trip.now))
    }
  }

  @offers.first_where(
    offer => @advice_on(offer, forecast, @trip.now.hour) is :valued(worth)
      and worth.verdict == :accept
  )
}

// What following the advice should bring from now on. An open offer isn't booked until it's taken,
// so it counts here.
pub fn Desk.hoped_for(self, forecast: Forecast, real_hour: Hour) -> Int {
  // It's made of the forecast and the open offers, so nothing that's booked is in it.
  claim if @is_finished {
    result == 0
  } else {
    passing = forecast.best_choice(@now(real_hour)).outlook.rupees()
    result - passing == lineup.best_edge(forecast, @now(real_hour), @loads())
  }

  if @is_finished { return 0 }
  now = @now(real_hour)
  forecast.best_choice(now).outlook.rupees() + lineup.best_edge(forecast, now, @loads())
}

fn Desk.loads(self) -> List<Load> {
  claim result == @offers.map(offer => offer.load)

  @offers.map(offer => offer.load)
}

// The other loads in the queue, in the order that they were added.
fn Desk.rivals(self, offer: Offer) -> List<Load> {
  claim result == @offers.filter(other => other.id != offer.id).map(other => other.load)

  @offers.filter(other => other.id != offer.id).map(other => other.load)
}

// A step begins now, unless he's recording it late.
fn Desk.start_of(self, step: Step, real_hour: Hour) -> Spot {
  now = @now(real_hour)
  if step is :took_earlier(_, hour) | :drove_earlier(_, hour) {
    if not (@trip.now.hour <= hour < now.hour) { fail Refusal.not_an_unrecorded_hour }
    return Spot { ..now, hour }
  }

  now
}

fn Desk.carry(edit self, id: Int, idle: Size) {
  proved require not @is_finished
  claim every offer in old @offers {
    if offer.id != id { @offers.has(offer) }
  }

  at = @position(id)
  @trip.carry(@offers[at].load, idle: idle)
  _ = @offers.remove(at)
}

// When time moves on, the open offers lapse, apart from those that are still held.
fn Desk.hear_calls(edit self) {
  claim every offer in @offers {
    offer.id >= old @next_id
      or ((old @offers).has(offer)
        and offer.load.held_until is some(last)
        and @trip.now.hour <= last)
  }

  claim every offer in old @offers {
    if offer.load.held_until is some(last) and @trip.now.hour <= last { @offers.has(offer) }
  }

  claim if @mode() == :real {
    every offer in @offers { (old @offers).has(offer) }
  }

  hour = @trip.now.hour
  @offers.retain(offer => offer.load.is_held() and offer.load.missed_by(hour) == 0)
  :practice(seed) = @mode() else return
  for call in market.calls(seed, @trip.now) { @add(call.load, :made_up(call.limit)) }
}

fn Desk.add(edit self, load: Load, broker: Broker) {
  @offers.push(Offer { id: @next_id, load, broker })
  @next_id += 1
}

fn Desk.position(self, id: Int) -> Int {
  @offers.find_where(offer => offer.id == id) else fail Refusal.offer_gone
}

fn Desk.revise(edit self, truck: Truck, days: Days) {
  @trip.revise(truck, days)
  if @is_finished { return }
  if @trip.legs.is_empty() {
    @driven_under = @trip.terms
  } else if @driven_under != @trip.terms {
    @driven_under = none
  }
}

// A real trip's held offers are kept for the next one.
fn Desk.finish(edit self) {
  if @trip.now.town != @trip.terms.home { fail Refusal.not_home }
  if @mode() == :real { @offers.retain(offer => offer.load.is_held()) } else { @offers.clear() }
  @is_finished = true
}

pub fn Offer.is_settled(self) -> Bool { @broker is :agreed | :firm }

fn Offer.haggle(edit self, ask: Ask) {
  :made_up(limit) = @broker else return
  @load.price = min(ask, limit)
  @broker = if ask <= limit { :agreed } else { :firm }
}

// `advise` claims that this is `begins_a_best_lineup`.
spec fn is_best_offer(desk: Desk, offer: Offer, forecast: Forecast, now: Spot) -> Bool {
  advice.advise(forecast, now, offer.load, desk.rivals(offer)) is :valued(worth)
    and worth.verdict == :accept
}

spec fn set_out_at(step: Step, now: Hour) -> Hour {
  if step is :took_earlier(_, hour) | :drove_earlier(_, hour) { hour } else { now }
}

spec fn is_possible(desk: Desk, step: Step, now: Spot) -> Bool {
  (terms, recorded) = (desk.trip.terms, desk.trip.now)
  if desk.is_finished and step is not :revise(_, _) { return false }
  match step {
    :accept(id) => any offer in desk.offers {
      offer.id == id and is_allowed(terms, now, offer.load)
    }
    :took_earlier(id, hour) => recorded.hour <= hour < now.hour and any offer in desk.offers {
      offer.id == id and is_allowed(terms, Spot { ..now, hour }, offer.load)
    }
    :pass(id) | :haggle(id, _) | :correct(id, _) => any offer in desk.offers { offer.id == id }
    :enter(_) => true
    :move(:finish) => now.town == terms.home
    :move(:wait) => desk.mode() != :real and terms.spare_hours(now) >= 6 - now.hour % 6
    :move(:drive(town)) => terms.can_get_home(leg.empty_run(terms.truck, now, town).end)
    :drove_earlier(town, hour) => recorded.hour <= hour < now.hour
      and terms.can_get_home(leg.empty_run(terms.truck, Spot { ..now, hour }, town).end)
    :wait_an_hour => desk.mode() != :real and terms.spare_hours(now) >= 1
    :revise(truck, days) => Terms { ..terms, truck, days }.can_get_home(recorded)
  }
}

spec fn is_booked(before: Trip, after: Trip, start: Spot, load: Load) -> Bool {
  haul = leg.haul(before.terms.truck, start, load)
  has_hauled(before, after, start, load)
    and after.freight() == before.freight() + load.price
    and after.cost() == before.cost() + cost_until(before, start) + haul.cost()
}

// What a step that isn't about an offer does to the trip.
spec fn has_taken_step(before: Trip, after: Trip, step: Step, start: Spot) -> Bool {
  rates = before.terms.truck
  match step {
    :move(:drive(town)) | :drove_earlier(town, _) => {
      has_added(before, after, [leg.empty_run(rates, start, town)])
    }
    :move(:wait) => has_added(before, after, [leg.wait(rates, start, 6 - start.hour % 6)])
    :wait_an_hour => has_added(before, after, [leg.wait(rates, start, 1)])
    :move(:finish) => after == before
    :revise(truck, days) => after.terms == Terms { ..before.terms, truck, days }
      and after.legs == before.legs
      and after.now == before.now
    else => true
  }
}

// The offer is held until `now` or later, and isn't the one that the step takes.
spec fn outlasts(offer: Offer, step: Step, now: Spot) -> Bool {
  offer.load.held_until is some(last)
    and now.hour <= last
    and not (step is :accept(id) | :took_earlier(id, _) and id == offer.id)
}

spec fn is_held_at_start(load: Load, old_terms: Terms, fresh: Trip) -> Bool {
  load.held_until is some(last)
    and by_calendar(old_terms.first_day, last) >= by_calendar(fresh.terms.first_day, fresh.now.hour)
}

// Nothing differs but how the two trips count the same loading times.
spec fn is_same_offer(before: Offer, old_terms: Terms, after: Offer, new_terms: Terms) -> Bool {
  (was, now) = (before.load, after.load)
  after.id == before.id
    and after.broker == before.broker
    and Load { ..now, ready_from: none, held_until: none }
      == Load { ..was, ready_from: none, held_until: none }
    and now.ready_from.map(hour => by_calendar(new_terms.first_day, hour))
      == was.ready_from.map(hour => by_calendar(old_terms.first_day, hour))
    and now.held_until.map(hour => by_calendar(new_terms.first_day, hour))
      == was.held_until.map(hour => by_calendar(old_terms.first_day, hour))
}

// A step changes only the offer that it names.
spec fn has_updated_queue(before: [Offer], after: [Offer], step: Step) -> Bool {
  match step {
    :pass(id) => any i in 0..before.size {
      before[i].id == id and after == before[..i] + before[i + 1..]
    }
    :enter(load) => after.size == before.size + 1
      and after[..before.size] == before
      and after[before.size].load == load
      and after[before.size].broker == :real
    :correct(id, load) => after.size == before.size and every i in 0..before.size {
      after[i] == if before[i].id == id { Offer { ..before[i], load } } else { before[i] }
    }
    :haggle(id, ask) => after.size == before.size and every i in 0..before.size {
      if before[i].id == id {
        has_answered(before[i], after[i], ask)
      } else {
        after[i] == before[i]
      }
    }
    :revise(_, _) => after == before
    else => true
  }
}

// A made-up broker pays what's asked or else his limit, for the same load, and answers only once.
spec fn has_answered(before: Offer, after: Offer, ask: Int) -> Bool {
  :made_up(limit) = before.broker else return after == before
  after.load.price == min(ask, limit)
    and after.broker == (if ask <= limit { Broker.agreed } else { Broker.firm })
    and after.id == before.id
    and after.load == Load { ..before.load, price: after.load.price }
}
