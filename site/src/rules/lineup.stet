// What README.md calls a plan: one load from now, or one and then a different, held one.
import ./forecast { Forecast, Outlook }
import ./leg { Haul, Spot }
import ./load { Load }
import ./plan { Plan, is_allowed }
import ./truck { Truck }

// Two loads, one of which is the offer that's being weighed. It `leads` if it's the first.
pub data Pair { first: Load, second: Load, leads: Bool }

pub data Lineup {
  // This is none for a load alone.
  pair: Pair? = none,
  // What can be hoped for between the last drop and home.
  after: Outlook,
  // How many rupees better it is, on average, than the best move without a load.
  edge: Int,
}

// Whether the offer that's being weighed is the load to take now.
pub fn Lineup.begins_with_it(self) -> Bool { @pair?.leads else true }

// The second is begun from the first's drop, as soon as that's unloaded.
pub fn Pair.hauls(self, truck: Truck, spot: Spot) -> (Haul, Haul) {
  first = leg.haul(truck, spot, @first)
  (first, leg.haul(truck, first.carry.end, @second))
}

// `passing` is what's hoped for without a load. This is none for a load that's ruled out.
fn alone(forecast: Forecast, spot: Spot, load: Load, passing: Int) -> Lineup? {
  if forecast.plan.obstacle(spot, load) is not none { return none }
  haul = leg.haul(forecast.plan.truck, spot, load)
  after = forecast.at(haul.carry.end) else panic("an allowed load ends in reach of home")
  Lineup { after, edge: haul.profit() + after.rupees() - passing }
}

// This is none unless the second load is held, and both are allowed.
fn paired(
  forecast: Forecast,
  spot: Spot,
  first: Load,
  second: Load,
  leads: Bool,
  passing: Int,
) -> Lineup? {
  if not second.is_held() or forecast.plan.obstacle(spot, first) is not none { return none }
  haul = leg.haul(forecast.plan.truck, spot, first)
  rest = try alone(forecast, haul.carry.end, second, passing)
  Lineup { pair: Pair { first, second, leads }, after: rest.after, edge: haul.profit() + rest.edge }
}

// The best lineup that includes `load`. They're tried in the order that settles ties, so only a
// better one replaces the best so far.
pub fn best_with(forecast: Forecast, spot: Spot, load: Load, rivals: [Load]) -> Lineup {
  proved require is_allowed(forecast.plan, spot, load)
  claim is_best_lineup(result, forecast, spot, load, rivals)

  passing = forecast.best_choice(spot).outlook.rupees()
  var best = alone(forecast, spot, load, passing) else panic("the load is allowed")
  for other in rivals {
    if paired(forecast, spot, load, other, true, passing) is some(both) and both.edge > best.edge {
      best = both
    }
  }

  for other in rivals {
    if paired(forecast, spot, other, load, false, passing) is some(both) and both.edge > best.edge {
      best = both
    }
  }

  best
}

// The best edge of any lineup of these loads. Taking none is always a choice, and has an edge of
// zero.
pub fn best_edge(forecast: Forecast, spot: Spot, loads: [Load]) -> Int {
  claim is_best_gain(result, forecast, spot, loads)

  passing = forecast.best_choice(spot).outlook.rupees()
  var best = 0
  for i, first in loads {
    best = max(best, alone(forecast, spot, first, passing)?.edge else 0)
    for j, second in loads {
      if i != j {
        best = max(best, paired(forecast, spot, first, second, true, passing)?.edge else 0)
      }
    }
  }

  best
}

// Where and when a load that's begun at `spot` is unloaded.
pub spec fn drop_of(plan: Plan, spot: Spot, load: Load) -> Spot {
  leg.haul(plan.truck, spot, load).carry.end
}

pub spec fn is_pair(plan: Plan, spot: Spot, first: Load, second: Load) -> Bool {
  second.held_until is not none
    and is_allowed(plan, spot, first)
    and is_allowed(plan, drop_of(plan, spot, first), second)
}

// What a load books and what's hoped for after it, less what's hoped for with no load. It's nothing
// if the load isn't allowed.
pub spec fn gain(forecast: Forecast, spot: Spot, load: Load) -> Int {
  if not is_allowed(forecast.plan, spot, load) { return 0 }
  haul = leg.haul(forecast.plan.truck, spot, load)
  after = forecast.at(haul.carry.end) else return 0
  load.price - haul.cost() + after.rupees() - forecast.best_choice(spot).outlook.rupees()
}

// The same of two loads, which is nothing if they aren't a pair.
pub spec fn pair_gain(forecast: Forecast, spot: Spot, first: Load, second: Load) -> Int {
  if not is_pair(forecast.plan, spot, first, second) { return 0 }
  out = leg.haul(forecast.plan.truck, spot, first)
  back = leg.haul(forecast.plan.truck, out.carry.end, second)
  after = forecast.at(back.carry.end) else return 0
  booked = first.price - out.cost() + second.price - back.cost()
  booked + after.rupees() - forecast.best_choice(spot).outlook.rupees()
}

// Neither passing nor any lineup of these loads gains more than `edge`.
pub spec fn is_unbeaten(edge: Int, forecast: Forecast, spot: Spot, loads: [Load]) -> Bool {
  edge >= 0
    and every load in loads { gain(forecast, spot, load) <= edge }
    and every i in 0..loads.size {
      every j in 0..loads.size {
        i == j or pair_gain(forecast, spot, loads[i], loads[j]) <= edge
      }
    }
}

// `best` is what the best lineup of these loads gains, or zero if passing on them all is better.
pub spec fn is_best_gain(best: Int, forecast: Forecast, spot: Spot, loads: [Load]) -> Bool {
  is_unbeaten(best, forecast, spot, loads)
    and (best == 0
      or any load in loads { gain(forecast, spot, load) == best }
      or any i in 0..loads.size {
        any j in 0..loads.size {
          i != j and pair_gain(forecast, spot, loads[i], loads[j]) == best
        }
      })
}

// The two are a pair that gains at least `edge`.
spec fn reaches(edge: Int, forecast: Forecast, spot: Spot, first: Load, second: Load) -> Bool {
  is_pair(forecast.plan, spot, first, second) and pair_gain(forecast, spot, first, second) >= edge
}

// `best` is a lineup that includes `load`, with its true edge and outlook. No other that includes
// it gains more, and ties go to one that begins with it, then to the shorter, then to the earlier
// partner.
pub spec fn is_best_lineup(
  best: Lineup,
  forecast: Forecast,
  spot: Spot,
  load: Load,
  rivals: [Load],
) -> Bool {
  is_best = every other in rivals {
    not reaches(best.edge + 1, forecast, spot, load, other)
      and not reaches(best.edge + 1, forecast, spot, other, load)
  }

  pair = best.pair else return is_best
    and best.edge == gain(forecast, spot, load)
    and identical(some(best.after), forecast.at(drop_of(forecast.plan, spot, load)))

  last_drop = drop_of(forecast.plan, drop_of(forecast.plan, spot, pair.first), pair.second)
  is_first_of_its_kind = if pair.leads {
    pair.first == load and any i in 0..rivals.size {
      rivals[i] == pair.second
        and every j in 0..i { not reaches(best.edge, forecast, spot, load, rivals[j]) }
    }
  } else {
    pair.second == load
      and every other in rivals { not reaches(best.edge, forecast, spot, load, other) }
      and any i in 0..rivals.size {
        rivals[i] == pair.first
          and every j in 0..i { not reaches(best.edge, forecast, spot, rivals[j], load) }
      }
  }

  is_best
    and is_first_of_its_kind
    and is_pair(forecast.plan, spot, pair.first, pair.second)
    and best.edge == pair_gain(forecast, spot, pair.first, pair.second)
    and best.edge > gain(forecast, spot, load)
    and identical(some(best.after), forecast.at(last_drop))
}
