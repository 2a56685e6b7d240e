// Works backward from the deadline to find what an empty truck can hope for in each town at each
// hour, if its owner chooses well from then on.
import ./clock
import ./leg { Haul, Leg, Spot }
import ./market { Prospect }
import ./terms { Terms }
import ./towns { Town }

// Averages over the rest of the trip. They're floats, and booked rupees are Ints, so the compiler
// refuses to add one to the other by accident.
pub data Outlook { profit: F64 = 0.0, idle_hours: F64 = 0.0, empty_km: F64 = 0.0 }

// What a truck can do without taking a load.
pub type Move = finish | wait | drive(Town)

pub data Choice { move: Move, outlook: Outlook }

// There's an outlook for each hour and town, which is none where home is out of reach.
pub type Forecast { pub readonly terms: Terms, outlooks: List<Outlook?> }

pub fn Forecast.new(terms: Terms) -> Forecast {
  prospects = Town.all.map(town => market.prospects(town))
  unknown: Outlook? = none
  var forecast = Forecast {
    terms,
    outlooks: List.filled((terms.deadline() + 1) * Town.all.size, unknown),
  }

  // Every leg ends at a later hour than it starts, so what it leads to is already known.
  for hour in reverse 0..=terms.deadline() {
    for town in Town.all {
      spot = Spot { town, hour }
      fallback = forecast.choices(spot).first()?.outlook else continue
      forecast.outlooks[index(spot)] = if clock.is_calling_time(hour) {
        forecast.before_calls(spot, prospects[Int(town)], fallback)
      } else {
        fallback
      }
    }
  }

  forecast
}

// The outlook for a truck that has just come free at `spot`, before any calls of that hour.
pub fn Forecast.at(self, spot: Spot) -> Outlook? { try @outlooks.get(index(spot)) }

// Every move that leaves time to get home, with the best first. At home, the trip can always end.
pub fn Forecast.choices(self, spot: Spot) -> List<Choice> {
  var found = List<Choice>()
  if spot.town == @terms.home { found.push(Choice { move: :finish, outlook: Outlook {} }) }
  if not @terms.can_get_home(spot) { return found }

  for town in Town.all {
    (move, next) = if town == spot.town {
      (Move.wait, leg.wait(@terms.truck, spot, clock.hours_until_next_calls(spot.hour)))
    } else {
      (Move.drive(town), leg.empty_run(@terms.truck, spot, town))
    }

    if @at(next.end) is some(later) { found.push(Choice { move, outlook: later.including(next) }) }
  }

  found.sort_with((a, b) => a.outlook.profit > b.outlook.profit)
  found
}

// A truck that's late has no choices, and should run home at once.
pub fn Forecast.best_choice(self, spot: Spot) -> Choice {
  if not @terms.is_late(spot) { return @choices(spot)[0] }
  Choice { move: :drive(@terms.home), outlook: Outlook {}.including(@terms.way_home(spot)) }
}

// The owner takes the best load that's offered, if it beats `fallback`. So going from the worst
// such load to the best, each one replaces whatever came before it as often as it's offered.
fn Forecast.before_calls(self, spot: Spot, prospects: [Prospect], fallback: Outlook) -> Outlook {
  var better = List<(Outlook, Int)>()
  for prospect in prospects {
    if @terms.obstacle(spot, prospect.load) is not none { continue }
    outlook = @taking(leg.haul(@terms.truck, spot, prospect.load))
    if outlook.profit > fallback.profit { better.push((outlook, prospect.chance)) }
  }

  better.sort_with((a, b) => a.0.profit < b.0.profit)
  var average = fallback
  for (outlook, chance) in better { average = average.mixed(outlook, F64(chance) / 100.0) }
  average
}

fn Forecast.taking(self, haul: Haul) -> Outlook {
  later = @at(haul.carry.end) else panic("an allowed load ends in reach of home")
  later.including(haul.carry).including(haul.approach)
}

fn index(spot: Spot) -> Int { spot.hour * Town.all.size + Int(spot.town) }

fn Outlook.including(self, earlier: Leg) -> Outlook {
  kind = earlier.kind()
  Outlook {
    profit: @profit + F64(earlier.profit()),
    idle_hours: @idle_hours + F64(if kind == :waiting { earlier.hours() } else { 0 }),
    empty_km: @empty_km + F64(if kind == :empty { earlier.km() } else { 0 }),
  }
}

fn Outlook.mixed(self, other: Outlook, share: F64) -> Outlook {
  Outlook {
    profit: @profit + (other.profit - @profit) * share,
    idle_hours: @idle_hours + (other.idle_hours - @idle_hours) * share,
    empty_km: @empty_km + (other.empty_km - @empty_km) * share,
  }
}

pub fn Outlook.rupees(self) -> Int { rounded(@profit) }
pub fn Outlook.likely_wait(self) -> Int { rounded(@idle_hours) }
pub fn Outlook.likely_empty_km(self) -> Int { rounded(@empty_km / 10.0) * 10 }

fn rounded(average: F64) -> Int { average.round().to_int() else panic("an average is finite") }
