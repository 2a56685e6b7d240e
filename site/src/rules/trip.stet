// What has really happened so far. Nothing here knows of the forecast, so no hoped-for rupee can
// reach the books.
import json { Json }

import ./leg { Kind, Leg, Spot }
import ./load { Load }
import ./plan { Days, Obstacle, Plan, driving_hours, is_allowed }
import ./towns { Town }
import ./truck { Truck }

pub type Trip {
  pub readonly plan: Plan,
  pub readonly start: Spot,
  pub readonly now: Spot,
  pub readonly legs: List<Leg>,
}
  // Whatever the owner has chosen, he can still get home on time.
  claim @now.hour + driving_hours(@plan, @now.town, @plan.home) <= @plan.days * 12
  // The legs join up, so no kilometre and no hour is missing from the books.
  claim if @legs.is_empty() {
    @now == @start
  } else {
    @legs[0].start == @start and @legs[@legs.size - 1].end == @now
  }
  claim every i in 1..@legs.size { @legs[i].start == @legs[i - 1].end }

pub Trip is Json

// Returns none if home is already too far away.
pub fn begin(plan: Plan, start: Spot) -> Trip? {
  claim (result is none)
    == (start.hour + driving_hours(plan, start.town, plan.home) > plan.days * 12)
  claim if result is some(fresh) {
    fresh.plan == plan and fresh.now == start and fresh.legs.is_empty()
  }

  if not plan.can_get_home(start) { return none }
  Trip { plan, start, now: start, legs: [] }
}

pub fn Trip.freight(self) -> Int { @legs.sum(each => each.freight()) }
pub fn Trip.cost(self) -> Int { @legs.sum(each => each.cost()) }
pub fn Trip.booked(self) -> Int { @freight() - @cost() }

pub fn Trip.km(self, kind: Kind) -> Int {
  @legs.filter(each => each.kind() == kind).sum(each => Int(each.km()))
}

pub fn Trip.idle_hours(self) -> Int {
  @legs.filter(each => each.kind() == :waiting).sum(each => each.hours())
}

pub fn Trip.spare_hours(self) -> Int { @plan.spare_hours(@now) }

pub fn Trip.carry(edit self, load: Load) {
  claim succeeds == is_allowed(old @plan, old @now, load)
  claim if fails { identical(self, old self) }
  claim if succeeds {
    @freight() == old @freight() + load.price and @now.town == load.to
  }

  claim if succeeds {
    @cost() == old @cost() + leg.haul(@plan.truck, old @now, load).cost()
  }

  claim if succeeds { has_hauled(old self, self, load) }

  if @plan.obstacle(@now, load) is some(obstacle) { fail obstacle }
  haul = leg.haul(@plan.truck, @now, load)
  if load.from != @now.town { @legs.push(haul.approach) }
  @legs.push(haul.carry)
  @now = haul.carry.end
}

pub fn Trip.drive_empty(edit self, to: Town) {
  claim @freight() == old @freight() and @booked() <= old @booked()
  claim if succeeds {
    @booked() == old @booked() + leg.empty_run(@plan.truck, old @now, to).profit()
  }

  spec run = leg.empty_run(old @plan.truck, old @now, to)
  claim succeeds == old @plan.can_get_home(run.end)
  claim if succeeds { has_added(old self, self, [run]) } else { identical(self, old self) }

  @add_if_in_time(leg.empty_run(@plan.truck, @now, to))
}

pub fn Trip.wait(edit self, hours: Size) {
  claim @freight() == old @freight() and @booked() <= old @booked()

  spec stay = leg.wait(old @plan.truck, old @now, hours)
  claim succeeds == old @plan.can_get_home(stay.end)
  claim if succeeds { has_added(old self, self, [stay]) } else { identical(self, old self) }

  @add_if_in_time(leg.wait(@plan.truck, @now, hours))
}

// New costs apply from now on, and what's booked stays as it was.
pub fn Trip.revise(edit self, truck: Truck, days: Days) {
  claim @legs == old @legs and @now == old @now and @start == old @start
  claim succeeds == Plan { ..old @plan, truck, days }.can_get_home(@now)
  claim @plan == if succeeds { Plan { ..old @plan, truck, days } } else { old @plan }

  revised = Plan { ..@plan, truck, days }
  if not revised.can_get_home(@now) { fail Obstacle.too_late }
  @plan = revised
}

fn Trip.add_if_in_time(edit self, next: Leg) {
  proved require next.start == @now

  if not @plan.can_get_home(next.end) { fail Obstacle.too_late }
  @legs.push(next)
  @now = next.end
}

// The books have gained just these legs, and nothing that was booked or stated has changed.
pub spec fn has_added(before: Trip, after: Trip, added: [Leg]) -> Bool {
  after.legs == before.legs + added and after.plan == before.plan and after.start == before.start
}

// The books have gained this load, and the empty run to it if it's in another town.
pub spec fn has_hauled(before: Trip, after: Trip, load: Load) -> Bool {
  haul = leg.haul(before.plan.truck, before.now, load)
  if load.from == before.now.town {
    has_added(before, after, [haul.carry])
  } else {
    has_added(before, after, [haul.approach, haul.carry])
  }
}
