// What has really happened so far. Nothing here knows of the forecast, so no hoped-for rupee can
// reach the books.
import json { Json }

import ./leg { Kind, Leg, Spot }
import ./load { Load }
import ./terms { Days, Obstacle, Terms, driving_hours, is_allowed }
import ./towns { Town }
import ./truck { Truck }

pub type Trip {
  pub readonly terms: Terms,
  pub readonly start: Spot,
  pub readonly now: Spot,
  pub readonly legs: List<Leg>,
}
  // Whatever the owner has chosen, he can still get home on time.
  claim @now.hour + driving_hours(@terms, @now.town, @terms.home) <= @terms.days * 12
  // The legs join up, so no kilometre and no hour is missing from the books.
  claim if @legs.is_empty() {
    @now == @start
  } else {
    @legs[0].start == @start and @legs[@legs.size - 1].end == @now
  }
  claim every i in 1..@legs.size { @legs[i].start == @legs[i - 1].end }
  claim every stretch in @legs { stretch.keeps_loading_times() }

// Saved trips have an older name for the terms.
pub Trip is Json { terms as "plan" }

// Returns none if home is already too far away.
pub fn begin(terms: Terms, start: Spot) -> Trip? {
  claim (result is none)
    == (start.hour + driving_hours(terms, start.town, terms.home) > terms.days * 12)
  claim if result is some(fresh) {
    fresh.terms == terms and fresh.now == start and fresh.legs.is_empty()
  }

  if not terms.can_get_home(start) { return none }
  Trip { terms, start, now: start, legs: [] }
}

pub fn Trip.freight(self) -> Int { @legs.sum(each => each.freight()) }
pub fn Trip.cost(self) -> Int { @legs.sum(each => each.cost()) }
pub fn Trip.booked(self) -> Int { @freight() - @cost() }

pub fn Trip.km(self, kind: Kind) -> Int {
  @legs.filter(each => each.kind() == kind).sum(each => Int(each.km()))
}

pub fn Trip.idle_hours(self) -> Int {
  @legs.filter(each => each.kind() == :waiting).sum(each => each.hours())
}

pub fn Trip.spare_hours(self) -> Int { @terms.spare_hours(@now) }

// The crew's pay for the hours from the trip's clock until `now`.
pub fn Trip.unrecorded_pay(self, now: Spot) -> Int {
  require now.hour >= @now.hour

  // It's just what a load or a run that starts then will book for them.
  claim result == cost_until(self, now)

  leg.wait(@terms.truck, @now, now.hour - @now.hour).cost()
}

// Here and in the next, the truck first stands for `idle` hours. That's booked as a wait,
// unless the step is refused.
pub fn Trip.carry(edit self, load: Load, idle: Size = 0) {
  spec start = old @after_standing(idle)
  claim succeeds == is_allowed(old @terms, start, load)
  claim if fails { identical(self, old self) }
  claim if succeeds {
    @freight() == old @freight() + load.price and @now.town == load.to
  }

  claim if succeeds {
    @cost()
      == old @cost() + cost_until(old self, start) + leg.haul(@terms.truck, start, load).cost()
  }

  claim if succeeds { has_hauled(old self, self, start, load) }

  if @terms.obstacle(@after_standing(idle), load) is some(obstacle) { fail obstacle }
  haul = leg.haul(@terms.truck, @after_standing(idle), load)
  spec (run, stood) = (haul.approach.cost(), haul.stay?.cost() else 0)
  if idle > 0 { @legs.push(leg.wait(@terms.truck, @now, idle)) }
  prove @legs.sum(each => each.cost()) == old @cost() + cost_until(old self, start)
  if load.from != @now.town { @legs.push(haul.approach) }
  prove if load.from == @now.town { run == 0 }
  prove @legs.sum(each => each.cost()) == old @cost() + cost_until(old self, start) + run
  if haul.stay is some(stay) { @legs.push(stay) }
  prove @legs.sum(each => each.cost()) == old @cost() + cost_until(old self, start) + run + stood
  @legs.push(haul.carry)
  @now = haul.carry.end
}

pub fn Trip.drive_empty(edit self, to: Town, idle: Size = 0) {
  spec run = leg.empty_run(old @terms.truck, old @after_standing(idle), to)
  claim @freight() == old @freight() and @booked() <= old @booked()
  claim if succeeds {
    @booked() == old @booked() - cost_until(old self, run.start) + run.profit()
  }

  claim succeeds == old @terms.can_get_home(run.end)
  claim if succeeds { has_added(old self, self, [run]) } else { identical(self, old self) }

  @add_if_in_time(idle, leg.empty_run(@terms.truck, @after_standing(idle), to))
}

pub fn Trip.wait(edit self, hours: Size) {
  claim @freight() == old @freight() and @booked() <= old @booked()

  spec stay = leg.wait(old @terms.truck, old @now, hours)
  claim succeeds == old @terms.can_get_home(stay.end)
  claim if succeeds { has_added(old self, self, [stay]) } else { identical(self, old self) }

  @add_if_in_time(0, leg.wait(@terms.truck, @now, hours))
}

// New costs apply from now on, and what's booked stays as it was.
pub fn Trip.revise(edit self, truck: Truck, days: Days) {
  claim @legs == old @legs and @now == old @now and @start == old @start
  claim succeeds == Terms { ..old @terms, truck, days }.can_get_home(@now)
  claim @terms == if succeeds { Terms { ..old @terms, truck, days } } else { old @terms }

  revised = Terms { ..@terms, truck, days }
  if not revised.can_get_home(@now) { fail Obstacle.too_late }
  @terms = revised
}

fn Trip.after_standing(self, hours: Size) -> Spot { Spot { ..@now, hour: @now.hour + hours } }

fn Trip.add_if_in_time(edit self, idle: Size, next: Leg) {
  proved require next.start.town == @now.town and next.start.hour == @now.hour + idle
  proved require next.load is none

  if not @terms.can_get_home(next.end) { fail Obstacle.too_late }
  if idle > 0 { @legs.push(leg.wait(@terms.truck, @now, idle)) }
  @legs.push(next)
  @now = next.end
}

// The wait from the trip's clock until `start`, if there's any time between them.
spec fn wait_until(trip: Trip, start: Spot) -> Leg? {
  if start.hour <= trip.now.hour { return none }
  leg.wait(trip.terms.truck, trip.now, start.hour - trip.now.hour)
}

pub spec fn cost_until(trip: Trip, start: Spot) -> Int { wait_until(trip, start)?.cost() else 0 }

// The books have gained just these legs and any wait before the first, and nothing that was booked
// or stated has changed.
pub spec fn has_added(before: Trip, after: Trip, added: [Leg]) -> Bool {
  require not added.is_empty()

  stood: [Leg] = if wait_until(before, added[0].start) is some(stay) { [stay] } else { [] }
  after.legs == before.legs + stood + added
    and after.terms == before.terms
    and after.start == before.start
}

// The books have gained this load, begun at `start`, and any empty run to it and wait for it.
pub spec fn has_hauled(before: Trip, after: Trip, start: Spot, load: Load) -> Bool {
  haul = leg.haul(before.terms.truck, start, load)
  run: [Leg] = if load.from == start.town { [] } else { [haul.approach] }
  stood: [Leg] = if haul.stay is some(stay) { [stay] } else { [] }
  has_added(before, after, run + stood + [haul.carry])
}
