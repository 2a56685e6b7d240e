// A trip's terms, which are its truck, its home and its days, and the limits that they put on a
// load.
import time

import ./clock { Hour, hours_a_day }
import ./leg { Leg, Spot }
import ./load { Load }
import ./roads
import ./towns { Town }
import ./truck { Truck }

pub const max_days = 21

pub type Days = Int where 1 <= it <= max_days
pub type FirstDay = time.Date where it.year <= 9000

// The truck has to be home by 8 pm on the last of its `days`, which include `first_day`.
pub data Terms { truck: Truck, home: Town, first_day: FirstDay, days: Days }

pub type Obstacle = too_heavy | cannot_reach | too_late

pub fn Terms.deadline(self) -> Hour { @days * hours_a_day }

// `day` counts from zero.
pub fn Terms.date(self, day: Int) -> time.Date {
  @first_day.plus_days(day) else panic("a trip is far from the calendar's end")
}

pub fn Terms.way_home(self, spot: Spot) -> Leg { leg.empty_run(@truck, spot, @home) }

// How long a truck at `spot` can stand before it has to start for home.
pub fn Terms.spare_hours(self, spot: Spot) -> Int { @deadline() - @way_home(spot).end.hour }

pub fn Terms.can_get_home(self, spot: Spot) -> Bool {
  claim result == (spot.hour + driving_hours(self, spot.town, @home) <= @days * 12)

  @spare_hours(spot) >= 0
}

// A truck that's at home isn't late, however long it stands there.
pub fn Terms.is_late(self, spot: Spot) -> Bool { spot.town != @home and not @can_get_home(spot) }

// Why a truck at `spot` mustn't take this load, if there's a reason.
pub fn Terms.obstacle(self, spot: Spot, load: Load) -> Obstacle? {
  claim (result is none) == is_allowed(self, spot, load)
  claim (result == :too_heavy) == (load.tonnes > @truck.capacity)
  claim (result == :cannot_reach)
    == (load.tonnes <= @truck.capacity and not is_in_reach(self, spot, load))

  if load.tonnes > @truck.capacity { return :too_heavy }
  haul = leg.haul(@truck, spot, load)
  if load.missed_by(haul.approach.end.hour) > 0 { return :cannot_reach }
  if not @can_get_home(haul.carry.end) { return :too_late }
  none
}

// By how many hours a load that's begun at `spot` is missed. If it's in reach, this is how late it
// would bring the truck home.
pub fn Terms.hours_short(self, spot: Spot, load: Load) -> Int {
  haul = leg.haul(@truck, spot, load)
  missed_by = load.missed_by(haul.approach.end.hour)
  if missed_by > 0 { missed_by } else { -@spare_hours(haul.carry.end) }
}

pub spec fn driving_hours(terms: Terms, from: Town, to: Town) -> Int {
  (roads.route(from, to).km * 12 + terms.truck.pace - 1) / terms.truck.pace
}

// The truck can be at the pickup while the broker still holds the load.
pub spec fn is_in_reach(terms: Terms, spot: Spot, load: Load) -> Bool {
  load.held_until is not some(last)
    or spot.hour + driving_hours(terms, spot.town, load.from) <= last
}

// The truck is at the pickup, and the load is ready.
pub spec fn loading_hour(terms: Terms, spot: Spot, load: Load) -> Int {
  max(spot.hour + driving_hours(terms, spot.town, load.from), load.ready_from else 0)
}

// The brief's rule, stated from the road table alone: the load fits and is in reach, and there's
// time to fetch it, wait until it's ready, load it, carry it, unload it and drive home.
pub spec fn is_allowed(terms: Terms, spot: Spot, load: Load) -> Bool {
  driving = driving_hours(terms, load.from, load.to) + driving_hours(terms, load.to, terms.home)
  load.tonnes <= terms.truck.capacity
    and is_in_reach(terms, spot, load)
    and loading_hour(terms, spot, load) + driving + terms.truck.handling_hours <= terms.days * 12
}

// An allowed load never leaves the driver more road than his pace covers in the hours he has.
pub proof fn never_needs_speeding(terms: Terms, spot: Spot, load: Load) {
  require is_allowed(terms, spot, load)

  spec km = roads.route(spot.town, load.from).km
    + roads.route(load.from, load.to).km
    + roads.route(load.to, terms.home).km
  claim km * 12 <= (terms.days * 12 - spot.hour - terms.truck.handling_hours) * terms.truck.pace
}

// A truck that can't get somewhere in time can't do it by way of another town either.
pub proof fn no_detour_is_quicker(terms: Terms, from: Town, via: Town, to: Town) {
  claim driving_hours(terms, from, to)
    <= driving_hours(terms, from, via) + driving_hours(terms, via, to)

  roads.no_detour_is_shorter(from, via, to)
}

pub proof fn no_load_is_a_shortcut(terms: Terms, spot: Spot, load: Load) {
  claim if is_allowed(terms, spot, load) { terms.can_get_home(spot) }

  // The pickup is one detour, and the drop is another.
  no_detour_is_quicker(terms, spot.town, load.from, terms.home)
  no_detour_is_quicker(terms, load.from, load.to, terms.home)
}
