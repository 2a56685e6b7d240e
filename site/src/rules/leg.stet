// One stretch of a trip, and what it costs. Every cost on the page is worked out here.
import json { Json }

import ./clock { Hour }
import ./load { Load }
import ./roads { Km }
import ./towns { Town }
import ./truck { Truck }

// Where the truck is, and when.
pub data Spot { town: Town, hour: Hour }

// A leg with no load is an empty run, or a wait if it stays in one town.
pub type Leg {
  pub readonly start: Spot,
  pub readonly end: Spot,
  pub readonly load: Load?,
  pub readonly diesel: Int,
  pub readonly wear: Int,
  pub readonly crew: Int,
}
  claim @start.hour <= @end.hour and @diesel >= 0 and @wear >= 0 and @crew >= 0
  // No kilometre is free, loaded or not.
  claim if roads.route(@start.town, @end.town).km > 0 { @diesel > 0 }
  // A load is paid for only by carrying it all the way.
  claim if @load is some(load) { load.from == @start.town and load.to == @end.town }

pub Leg is Json

// What a leg has to be charged at this truck's rates, stated from the road table alone.
pub spec fn is_charged(stretch: Leg, truck: Truck) -> Bool {
  distance = roads.route(stretch.start.town, stretch.end.town).km
  mileage = if stretch.load is none { truck.empty_mileage } else { truck.loaded_mileage }
  hours = stretch.end.hour - stretch.start.hour

  // The diesel and the wear cover the whole distance, and are rounded up by less than a rupee. The
  // crew is paid for every hour, to within a rupee.
  0
      <= stretch.diesel * mileage.units * 10 - distance * truck.diesel_price.units
      < mileage.units * 10
    and 0 <= stretch.wear * 100 - distance * truck.wear_per_km.units < 100
    and -12 < stretch.crew * 12 - hours * truck.crew_per_day < 12
}

fn Leg.new(truck: Truck, start: Spot, end: Spot, load: Load?) -> Leg {
  proved require start.hour <= end.hour
  proved require if load is some(cargo) { cargo.from == start.town and cargo.to == end.town }
  claim is_charged(result, truck)

  km = roads.route(start.town, end.town).km
  diesel = truck.diesel_for(km, load is not none)
  crew = truck.crew_between(start.hour, end.hour)
  Leg { start, end, load, diesel, wear: truck.wear_for(km), crew }
}

pub fn wait(truck: Truck, start: Spot, hours: Size) -> Leg {
  claim result.start == start and result.load is none and is_charged(result, truck)
  claim result.end.town == start.town and result.end.hour == start.hour + hours

  Leg(truck, start, Spot { town: start.town, hour: start.hour + hours }, none)
}

pub fn empty_run(truck: Truck, start: Spot, to: Town) -> Leg {
  claim result.start == start and result.end.town == to
  claim result.load is none and is_charged(result, truck)
  claim result.end.hour == start.hour + truck.hours_to_drive(roads.route(start.town, to).km)
  claim result.profit()
    == -(result.diesel + result.wear + result.crew + roads.route(start.town, to).tolls)

  hours = truck.hours_to_drive(roads.route(start.town, to).km)
  Leg(truck, start, Spot { town: to, hour: start.hour + hours }, none)
}

pub fn Leg.km(self) -> Km { roads.route(@start.town, @end.town).km }
pub fn Leg.tolls(self) -> Int { roads.route(@start.town, @end.town).tolls }
pub fn Leg.hours(self) -> Int { @end.hour - @start.hour }
pub fn Leg.freight(self) -> Int { @load?.price else 0 }

pub fn Leg.cost(self) -> Int {
  // The other claims lean on this total, so nothing may drop out of it, loaded or empty.
  claim result == @diesel + @wear + @crew + roads.route(@start.town, @end.town).tolls

  @diesel + @wear + @tolls() + @crew
}

pub fn Leg.profit(self) -> Int { @freight() - @cost() }

// Loading begins neither before the load is ready, nor after the broker has stopped holding it.
pub fn Leg.keeps_loading_times(self) -> Bool {
  cargo = @load else return true
  (cargo.ready_from else 0) <= @start.hour <= (cargo.held_until else @start.hour)
}

pub type Kind = loaded | empty | waiting

pub fn Leg.kind(self) -> Kind {
  if @load is not none { :loaded } else if @start.town == @end.town { :waiting } else { :empty }
}

// All that taking a load involves. If it's picked up where the truck stands, `approach` has no
// length and costs nothing. `stay` is the wait at the pickup, if the load isn't ready yet.
pub data Haul { approach: Leg, stay: Leg?, carry: Leg }

pub fn haul(truck: Truck, start: Spot, load: Load) -> Haul {
  spec tolls = roads.route(start.town, load.from).tolls + roads.route(load.from, load.to).tolls

  // A load never looks as if it pays more than is left after the empty run to it and every toll.
  claim result.profit() <= load.price - tolls - result.approach.diesel - result.carry.diesel
  claim result.profit()
    == load.price - result.approach.cost() - (result.stay?.cost() else 0) - result.carry.cost()

  // The truck runs empty to the pickup, waits just until the load is ready, and carries this very
  // load from there.
  claim result.approach == empty_run(truck, start, load.from)
  claim result.carry.start.hour == max(result.approach.end.hour, load.ready_from else 0)
  claim if result.stay is some(stood) {
    stood.start == result.approach.end
      and stood.end == result.carry.start
      and stood.kind() == :waiting
      and stood.hours() > 0
      and is_charged(stood, truck)
  } else {
    result.carry.start == result.approach.end
  }

  claim result.carry.load == load
  claim is_charged(result.carry, truck)
  claim result.carry.hours()
    == truck.handling_hours + truck.hours_to_drive(roads.route(load.from, load.to).km)

  approach = empty_run(truck, start, load.from)
  early_by = (load.ready_from else 0) - approach.end.hour
  stay: Leg? = if early_by > 0 { wait(truck, approach.end, early_by) } else { none }
  loading = stay?.end else approach.end
  hours = truck.handling_hours + truck.hours_to_drive(roads.route(load.from, load.to).km)
  end = Spot { town: load.to, hour: loading.hour + hours }
  Haul { approach, stay, carry: Leg(truck, loading, end, load) }
}

pub fn Haul.cost(self) -> Int { @approach.cost() + (@stay?.cost() else 0) + @carry.cost() }
pub fn Haul.profit(self) -> Int { @carry.freight() - @cost() }
