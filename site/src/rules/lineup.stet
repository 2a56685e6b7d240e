// A lineup is one load from now, or one and then a different, held one.
import ./forecast { Forecast, Outlook }
import ./leg { Haul, Spot }
import ./load { Load, Price }
import ./roads
import ./terms { Terms, driving_hours, is_allowed, loading_hour, no_detour_is_quicker }
import ./truck { Truck }

part proofs/lineup

// Two loads, one of which is the offer that's being weighed. It `leads` if it's the first.
pub data Pair { first: Load, second: Load, leads: Bool }

pub data Lineup {
  // This is none for a load alone.
  pair: Pair? = none,
  // What can be hoped for between the last drop and home.
  after: Outlook,
  // How many rupees better it is, on average, than the best move without a load.
  edge: Int,
}

// Whether the offer that's being weighed is the load to take now.
pub fn Lineup.begins_with_it(self) -> Bool { @pair?.leads else true }

// The second is begun from the first's drop, as soon as that's unloaded.
pub fn Pair.hauls(self, truck: Truck, spot: Spot) -> (Haul, Haul) {
  claim result.0.carry.load == @first and result.0.approach.start == spot
  claim result.1.carry.load == @second and result.1.approach.start == result.0.carry.end

  first = leg.haul(truck, spot, @first)
  (first, leg.haul(truck, first.carry.end, @second))
}

// `passing` is what's hoped for without a load. This is none for a load that's ruled out.
fn alone(forecast: Forecast, spot: Spot, load: Load, passing: Int) -> Lineup? {
  claim (result is not none) == is_allowed(forecast.terms, spot, load)
  claim if result is some(single) {
    drop = drop_of(forecast.terms, spot, load)
    single.pair is none
      and is_outlook_at(single.after, forecast, drop)
      and single.edge
        == load.price - cost_of(forecast.terms, spot, load) + hoped_after(forecast, drop) - passing
  }

  if forecast.terms.obstacle(spot, load) is not none { return none }
  haul = leg.haul(forecast.terms.truck, spot, load)
  proof a_haul_is_as_stated(forecast.terms, spot, load)
  after = forecast.at(haul.carry.end) else panic("an allowed load ends in reach of home")
  Lineup { after, edge: haul.profit() + after.rupees() - passing }
}

// This is none unless the second load is held, and both are allowed.
fn paired(
  forecast: Forecast,
  spot: Spot,
  first: Load,
  second: Load,
  leads: Bool,
  passing: Int,
) -> Lineup? {
  proved require passing == hoped_by_passing(forecast, spot)
  claim (result is not none) == is_pair(forecast.terms, spot, first, second)
  claim (result?.edge else 0) == pair_gain(forecast, spot, first, second)
  claim if result is some(both) {
    pair = Pair { first, second, leads }
    identical(both.pair, some(pair)) and is_weighed(both, forecast, spot, pair)
  }

  if not second.is_held() or forecast.terms.obstacle(spot, first) is not none { return none }
  haul = leg.haul(forecast.terms.truck, spot, first)
  proof a_haul_is_as_stated(forecast.terms, spot, first)
  rest = try alone(forecast, haul.carry.end, second, passing)
  Lineup { pair: Pair { first, second, leads }, after: rest.after, edge: haul.profit() + rest.edge }
}

// The best lineup that includes `load`. They're tried in the order that settles ties, so only a
// better one replaces the best so far.
pub fn best_with(forecast: Forecast, spot: Spot, load: Load, rivals: [Load]) -> Lineup {
  proved require is_allowed(forecast.terms, spot, load)
  claim is_best_lineup(result, forecast, spot, load, rivals)

  passing = forecast.best_choice(spot).outlook.rupees()
  var best = alone(forecast, spot, load, passing) else panic("the load is allowed")
  for at, other in rivals {
    invariant wins_ties(best, forecast, spot, load, rivals)
    invariant every i in 0..at { not reaches(best.edge + 1, forecast, spot, load, rivals[i]) }

    if paired(forecast, spot, load, other, true, passing) is some(both) and both.edge > best.edge {
      prove is_weighed(both, forecast, spot, Pair { first: load, second: other, leads: true })
      prove both.edge > gain(forecast, spot, load)
      prove every j in 0..at { not reaches(both.edge, forecast, spot, load, rivals[j]) }
      prove wins_ties(both, forecast, spot, load, rivals)
      best = both
    }
  }

  for at, other in rivals {
    invariant wins_ties(best, forecast, spot, load, rivals)
    invariant every next in rivals { not reaches(best.edge + 1, forecast, spot, load, next) }
    invariant every i in 0..at { not reaches(best.edge + 1, forecast, spot, rivals[i], load) }

    if paired(forecast, spot, other, load, false, passing) is some(both) and both.edge > best.edge {
      prove is_weighed(both, forecast, spot, Pair { first: other, second: load, leads: false })
      prove both.edge > gain(forecast, spot, load)
      prove every j in 0..at { not reaches(both.edge, forecast, spot, rivals[j], load) }
      prove every next in rivals { not reaches(both.edge, forecast, spot, load, next) }
      prove wins_ties(both, forecast, spot, load, rivals)
      best = both
    }
  }

  best
}

// The best edge of any lineup of these loads. Taking none is always a choice, and has an edge of
// zero.
pub fn best_edge(forecast: Forecast, spot: Spot, loads: [Load]) -> Int {
  claim is_best_gain(result, forecast, spot, loads)

  passing = forecast.best_choice(spot).outlook.rupees()
  var best = 0
  for i, first in loads {
    invariant best >= 0 and is_reached(best, forecast, spot, loads)
    invariant every k in 0..i { is_unbeaten_from(best, forecast, spot, loads, k, loads.size) }

    best = max(best, alone(forecast, spot, first, passing)?.edge else 0)
    for j, second in loads {
      invariant best >= 0 and is_reached(best, forecast, spot, loads)
      invariant every k in 0..i { is_unbeaten_from(best, forecast, spot, loads, k, loads.size) }
      invariant is_unbeaten_from(best, forecast, spot, loads, i, j)

      if i != j {
        best = max(best, paired(forecast, spot, first, second, true, passing)?.edge else 0)
      }
    }
  }

  best
}

// Where and when a load that's begun at `spot` is unloaded. One that isn't allowed goes nowhere.
spec fn drop_of(terms: Terms, spot: Spot, load: Load) -> Spot {
  if not is_allowed(terms, spot, load) { return spot }
  carrying = terms.truck.handling_hours + driving_hours(terms, load.from, load.to)
  Spot { town: load.to, hour: loading_hour(terms, spot, load) + carrying }
}

// What it costs to fetch a load, wait for it and carry it, stated from the road table.
spec fn cost_of(terms: Terms, spot: Spot, load: Load) -> Int {
  opaque

  (truck, empty, loaded) =
    (terms.truck, roads.route(spot.town, load.from), roads.route(load.from, load.to))
  diesel = truck.diesel_for(empty.km, false) + truck.diesel_for(loaded.km, true)
  wear = truck.wear_for(empty.km) + truck.wear_for(loaded.km)
  crew =
    drop_of(terms, spot, load).hour * truck.crew_per_day / 12 - spot.hour * truck.crew_per_day / 12
  diesel + wear + empty.tolls + loaded.tolls + crew
}

// The forecast's figures. Where it has none the code panics, so these zeros are never advised on.
spec fn hoped_after(forecast: Forecast, drop: Spot) -> Int {
  opaque

  forecast.at(drop)?.rupees() else 0
}

spec fn hoped_by_passing(forecast: Forecast, spot: Spot) -> Int {
  opaque

  forecast.best_choice(spot).outlook.rupees()
}

spec fn is_outlook_at(after: Outlook, forecast: Forecast, drop: Spot) -> Bool {
  opaque

  identical(forecast.at(drop), some(after))
}

spec fn is_pair(terms: Terms, spot: Spot, first: Load, second: Load) -> Bool {
  opaque

  second.held_until is not none
    and is_allowed(terms, spot, first)
    and is_allowed(terms, drop_of(terms, spot, first), second)
}

// What a load books and what's hoped for after it, less what's hoped for with no load. It's nothing
// if the load isn't allowed.
pub spec fn gain(forecast: Forecast, spot: Spot, load: Load) -> Int {
  opaque

  if not is_allowed(forecast.terms, spot, load) { return 0 }
  booked = load.price - cost_of(forecast.terms, spot, load)
  booked
    + hoped_after(forecast, drop_of(forecast.terms, spot, load))
    - hoped_by_passing(forecast, spot)
}

// The same of two loads, which is nothing if they aren't a pair.
spec fn pair_gain(forecast: Forecast, spot: Spot, first: Load, second: Load) -> Int {
  opaque

  if not is_pair(forecast.terms, spot, first, second) { return 0 }
  drop = drop_of(forecast.terms, spot, first)
  booked = first.price
    - cost_of(forecast.terms, spot, first)
    + second.price
    - cost_of(forecast.terms, drop, second)
  booked
    + hoped_after(forecast, drop_of(forecast.terms, drop, second))
    - hoped_by_passing(forecast, spot)
}

// Neither passing nor any lineup of these loads gains more than `edge`.
pub spec fn is_unbeaten(edge: Int, forecast: Forecast, spot: Spot, loads: [Load]) -> Bool {
  edge >= 0
    and every i in 0..loads.size { is_unbeaten_from(edge, forecast, spot, loads, i, loads.size) }
}

// Nor does the load at `i`, alone or followed by another of the first `count`.
spec fn is_unbeaten_from(
  edge: Int,
  forecast: Forecast,
  spot: Spot,
  loads: [Load],
  i: Int,
  count: Int,
) -> Bool {
  gain(forecast, spot, loads[i]) <= edge and every j in 0..count {
    i == j or pair_gain(forecast, spot, loads[i], loads[j]) <= edge
  }
}

// Passing, or some lineup of these loads, gains just `edge`.
spec fn is_reached(edge: Int, forecast: Forecast, spot: Spot, loads: [Load]) -> Bool {
  edge == 0 or any load in loads { gain(forecast, spot, load) == edge } or any i in 0..loads.size {
    any j in 0..loads.size {
      i != j and pair_gain(forecast, spot, loads[i], loads[j]) == edge
    }
  }
}

// `best` is what the best lineup of these loads gains, or zero if passing on them all is better.
pub spec fn is_best_gain(best: Int, forecast: Forecast, spot: Spot, loads: [Load]) -> Bool {
  opaque

  is_unbeaten(best, forecast, spot, loads) and is_reached(best, forecast, spot, loads)
}

// The two are a pair that gains at least `edge`.
spec fn reaches(edge: Int, forecast: Forecast, spot: Spot, first: Load, second: Load) -> Bool {
  is_pair(forecast.terms, spot, first, second) and pair_gain(forecast, spot, first, second) >= edge
}

// No lineup that includes `load` gains more than `best`, which is one of them and wins any tie.
pub spec fn is_best_lineup(
  best: Lineup,
  forecast: Forecast,
  spot: Spot,
  load: Load,
  rivals: [Load],
) -> Bool {
  opaque

  wins_ties(best, forecast, spot, load, rivals)
    and best.edge >= gain(forecast, spot, load)
    and every other in rivals {
      not reaches(best.edge + 1, forecast, spot, load, other)
        and not reaches(best.edge + 1, forecast, spot, other, load)
    }
}

// `best` includes `load`, and has its true edge and outlook. It gains more than any lineup that a
// tie would go to: one that begins with the load, then a shorter one, then an earlier partner's.
spec fn wins_ties(
  best: Lineup,
  forecast: Forecast,
  spot: Spot,
  load: Load,
  rivals: [Load],
) -> Bool {
  pair = best.pair else return best.edge == gain(forecast, spot, load)
    and is_outlook_at(best.after, forecast, drop_of(forecast.terms, spot, load))

  is_weighed(best, forecast, spot, pair)
    and best.edge > gain(forecast, spot, load)
    and if pair.leads {
      identical(pair.first, load) and any i in 0..rivals.size {
        identical(rivals[i], pair.second)
          and every j in 0..i { not reaches(best.edge, forecast, spot, load, rivals[j]) }
      }
    } else {
      identical(pair.second, load)
        and every other in rivals { not reaches(best.edge, forecast, spot, load, other) }
        and any i in 0..rivals.size {
          identical(rivals[i], pair.first)
            and every j in 0..i { not reaches(best.edge, forecast, spot, rivals[j], load) }
        }
    }
}

// The two are a pair, and `both` has their true edge and outlook.
spec fn is_weighed(both: Lineup, forecast: Forecast, spot: Spot, pair: Pair) -> Bool {
  opaque

  last_drop = drop_of(forecast.terms, drop_of(forecast.terms, spot, pair.first), pair.second)
  is_pair(forecast.terms, spot, pair.first, pair.second)
    and both.edge == pair_gain(forecast, spot, pair.first, pair.second)
    and is_outlook_at(both.after, forecast, last_drop)
}

// A lineup that begins with this load does at least as well as passing and as every other lineup.
pub spec fn begins_a_best_lineup(
  forecast: Forecast,
  spot: Spot,
  load: Load,
  rivals: [Load],
) -> Bool {
  opaque

  is_top(gain(forecast, spot, load), forecast, spot, load, rivals) or any next in rivals {
    is_pair(forecast.terms, spot, load, next)
      and is_top(pair_gain(forecast, spot, load, next), forecast, spot, load, rivals)
  }
}

spec fn is_top(edge: Int, forecast: Forecast, spot: Spot, load: Load, rivals: [Load]) -> Bool {
  is_unbeaten(edge, forecast, spot, rivals)
    and gain(forecast, spot, load) <= edge
    and every other in rivals {
      not reaches(edge + 1, forecast, spot, load, other)
        and not reaches(edge + 1, forecast, spot, other, load)
    }
}

// Neither the load alone, nor either load of the pair in its turn, is too heavy, is loaded outside
// the broker's times, or leaves the truck unable to get home on time.
pub spec fn does_no_harm(terms: Terms, spot: Spot, load: Load, pair: Pair?) -> Bool {
  is_safe(terms, leg.haul(terms.truck, spot, load))
    and if pair is some(both) {
      (first, second) = both.hauls(terms.truck, spot)
      is_safe(terms, first) and is_safe(terms, second)
    }
}

spec fn is_safe(terms: Terms, haul: Haul) -> Bool {
  haul.carry.load is some(load)
    and load.tonnes <= terms.truck.capacity
    and (load.ready_from is not some(first) or first <= haul.carry.start.hour)
    and (load.held_until is not some(last) or haul.carry.start.hour <= last)
    and terms.way_home(haul.carry.end).end.hour <= terms.days * 12
}

// An offer that's ruled out from now is in no pair, so it's no rival and isn't hoped for.
pub proof fn both_of_a_pair_are_allowed_now(terms: Terms, spot: Spot, first: Load, second: Load) {
  claim if is_pair(terms, spot, first, second) {
    is_allowed(terms, spot, first) and is_allowed(terms, spot, second)
  }

  // The first load's pickup is one detour on the way to the second's, and its drop is another.
  no_detour_is_quicker(terms, spot.town, first.from, second.from)
  no_detour_is_quicker(terms, first.from, first.to, second.from)
}
