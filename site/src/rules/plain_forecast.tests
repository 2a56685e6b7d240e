// A slow, plain forecast to check the real one against. It reads the tables of roads, towns and
// typical offers, and shares no other code with it, so don't call the real costs or limits here.
import ./forecast { Forecast }
import ./lanes
import ./leg { Spot }
import ./roads
import ./samples { terms_of }
import ./terms { Terms }
import ./towns { Town }
import ./truck { Truck }

// What can be hoped for, for each town and hour from which home is in reach.
type Values = Map<(Town, Int), F64>

fn rounded_up(amount: Int, unit: Int) -> Int { (amount + unit - 1) / unit }

fn driving_time(rates: Truck, from: Town, to: Town) -> Int {
  rounded_up(roads.route(from, to).km * 12, rates.pace)
}

fn road_cost(rates: Truck, from: Town, to: Town, is_loaded: Bool) -> Int {
  way = roads.route(from, to)
  mileage = if is_loaded { rates.loaded_mileage } else { rates.empty_mileage }
  rounded_up(way.km * rates.diesel_price.units, mileage.units * 10)
    + rounded_up(way.km * rates.wear_per_km.units, 100)
    + way.tolls
}

fn wages(rates: Truck, start: Int, end: Int) -> Int {
  rates.crew_per_day * end / 12 - rates.crew_per_day * start / 12
}

// What each move without a load is worth.
fn moves(terms: Terms, values: Values, town: Town, hour: Int) -> List<F64> {
  rates = terms.truck
  var worths: List<F64> = if town == terms.home { [0.0] } else { [] }
  for to in Town.all {
    end = if to == town { hour / 6 * 6 + 6 } else { hour + driving_time(rates, town, to) }
    later = values.get((to, end)) else continue
    worths.push(later - F64(road_cost(rates, town, to, false) + wages(rates, hour, end)))
  }

  worths
}

// What each load that may be offered and can be taken is worth, with its percent chance.
fn loads(terms: Terms, values: Values, town: Town, hour: Int) -> List<(F64, Int)> {
  rates = terms.truck
  var worths = List<(F64, Int)>()
  for load in lanes.all {
    if load.tonnes > rates.capacity or roads.route(town, load.from).km > 300 { continue }
    driving = driving_time(rates, town, load.from) + driving_time(rates, load.from, load.to)
    end = hour + driving + rates.handling_hours
    later = values.get((load.to, end)) else continue
    cost = road_cost(rates, town, load.from, false)
      + road_cost(rates, load.from, load.to, true)
      + wages(rates, hour, end)
    chance = load.from.trade.chance / (if load.from == town { 1 } else { 3 })
    for percent in [85, 100, 115] {
      worths.push((later + F64(load.price * percent / 100 - cost), chance))
    }
  }

  worths
}

// A load is the one that's taken if it's offered and no better one is.
fn average_of_best(take offers: List<(F64, Int)>, without: F64) -> F64 {
  offers.sort_with((a, b) => a.0 > b.0)
  var total = 0.0, nothing_better = 1.0
  for (worth, chance) in offers {
    total += nothing_better * F64(chance) / 100.0 * max(worth, without)
    nothing_better *= 1.0 - F64(chance) / 100.0
  }

  total + nothing_better * without
}

fn plain_values(terms: Terms) -> Values {
  var values = Values()
  for hour in reverse 0..=terms.days * 12 {
    for town in Town.all {
      if hour + driving_time(terms.truck, town, terms.home) > terms.days * 12 { continue }
      var without = -1.0e18
      for worth in moves(terms, values, town, hour) { without = max(without, worth) }
      offers = if hour % 6 == 0 { loads(terms, values, town, hour) } else { [] }
      values[(town, hour)] = average_of_best(offers, without)
    }
  }

  values
}

// The towns and hours at which the two differ by a paisa or more, or only one has a value.
fn differences(terms: Terms) -> List<(Town, Int)> {
  (real, values) = (Forecast(terms), plain_values(terms))
  var found = List<(Town, Int)>()
  for hour in 0..=terms.days * 12 + 1 {
    for town in Town.all {
      is_same = match (real.at(Spot { town, hour }), values.get((town, hour))) {
        (some(outlook), some(value)) => (outlook.profit - value).abs() < 0.01
        (none, none) => true
        else => false
      }

      if not is_same { found.push((town, hour)) }
    }
  }

  found
}

test "the forecast agrees with a plain one over the longest trip" {
  set_time_limit(120s)
  truck = each(
    Truck {},
    Truck { capacity: 9.0, pace: 555, handling_hours: 0, diesel_price: 61.37, crew_per_day: 1001 },
    Truck { capacity: 25.0, pace: 1000, empty_mileage: 7.3, wear_per_km: 0.33, crew_per_day: 0 },
  )
  expect differences(Terms { ..terms_of(21), truck, home: each(Town.nagpur, Town.kochi) }) == []
}

type FewDays = Int where 1 <= it <= 6

test "the forecast agrees with a plain one for any truck" (
  truck: Truck,
  home: Town,
  days: FewDays,
) {
  set_time_limit(120s)
  expect differences(Terms { ..terms_of(days), truck, home }) == []
}
