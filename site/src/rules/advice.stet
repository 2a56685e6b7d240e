// Whether to take a load, and what to ask for it. The forecast only ranks the loads that the plan
// allows, so no mistake in it can get a forbidden one recommended.
import ./forecast { Forecast, Outlook }
import ./leg { Spot }
import ./load { Load, Price }
import ./plan { Obstacle, is_allowed }

// Prices are haggled in steps of this many rupees.
const price_step = 500

// It's always worth asking for this many percent more, and seldom for more than the second.
const least_raise = 5
const most_raise = 15

pub type Verdict = accept | counter | pass

pub data Worth {
  verdict: Verdict,
  // What can be hoped for between the drop and home.
  after: Outlook,
  // How many rupees better it is, on average, than the best move without a load.
  edge: Int,
  // The price at which it ties with the next best choice, which may be another offer.
  break_even: Int,
  counteroffer: Int,
}

pub type Advice = ruled_out(Obstacle) | valued(Worth)

// `rivals` are the other loads on offer now.
pub fn advise(forecast: Forecast, spot: Spot, load: Load, rivals: [Load]) -> Advice {
  // A load that's too heavy or too late gets no recommendation and no price. Every other does.
  claim (result is :valued(_)) == is_allowed(forecast.plan, spot, load)
  claim if result is :valued(worth) {
    (worth.verdict == :accept)
      == (worth.edge >= 0
        and every rival in rivals { (edge_of(forecast, spot, rival) else 0) <= worth.edge })
  }

  // The owner is never told to ask for less than he's been offered, or less than he needs.
  claim if result is :valued(worth) {
    worth.counteroffer > load.price and worth.counteroffer >= worth.break_even
  }

  // Each figure is the one that README.md describes.
  claim if result is :valued(worth) {
    identical(some(worth.after), forecast.at(leg.haul(forecast.plan.truck, spot, load).carry.end))
      and worth.edge == gain(forecast, spot, load)
      and is_best_gain(worth.break_even - load.price + worth.edge, forecast, spot, rivals)
      and is_counteroffer(worth.counteroffer, load.price, worth.break_even)
  }

  claim if result is :valued(worth) {
    (worth.verdict == :accept) == (worth.break_even <= load.price)
      and (worth.verdict == :pass) == (worth.break_even * 100 > load.price * 115)
  }

  if forecast.plan.obstacle(spot, load) is some(obstacle) { return :ruled_out(obstacle) }

  (edge, after) = weigh(forecast, spot, load)
  break_even = load.price - edge + best_edge(forecast, spot, rivals)
  :valued(Worth {
    verdict: verdict_at(load.price, break_even),
    after,
    edge,
    break_even,
    counteroffer: counteroffer(load.price, break_even),
  })
}

// This is none for a load that's ruled out.
fn edge_of(forecast: Forecast, spot: Spot, load: Load) -> Int? {
  if forecast.plan.obstacle(spot, load) is not none { return none }
  weigh(forecast, spot, load).0
}

// Taking no load is always a choice, and has an edge of zero.
pub fn best_edge(forecast: Forecast, spot: Spot, loads: [Load]) -> Int {
  claim is_best_gain(result, forecast, spot, loads)

  max(0, loads.map(load => edge_of(forecast, spot, load) else 0).max() else 0)
}

// The edge of a load that the plan allows, and the outlook after it.
fn weigh(forecast: Forecast, spot: Spot, load: Load) -> (Int, Outlook) {
  haul = leg.haul(forecast.plan.truck, spot, load)
  after = forecast.at(haul.carry.end) else panic("an allowed load ends in reach of home")
  (haul.profit() + after.rupees() - forecast.best_choice(spot).outlook.rupees(), after)
}

fn verdict_at(price: Int, break_even: Int) -> Verdict {
  if break_even <= price { return :accept }
  if break_even * 100 <= price * (100 + most_raise) { :counter } else { :pass }
}

fn counteroffer(price: Int, break_even: Int) -> Int {
  max(break_even, (price * (100 + least_raise)).ceil_div(100)).ceil_div(price_step) * price_step
}

// What a load books and what's hoped for after it, less what's hoped for with no load. It's nothing
// if the load isn't allowed.
pub spec fn gain(forecast: Forecast, spot: Spot, load: Load) -> Int {
  if not is_allowed(forecast.plan, spot, load) { return 0 }
  haul = leg.haul(forecast.plan.truck, spot, load)
  after = forecast.at(haul.carry.end) else return 0
  load.price - haul.cost() + after.rupees() - forecast.best_choice(spot).outlook.rupees()
}

// `best` is what the best of these loads gains, or zero if passing on them all is better.
pub spec fn is_best_gain(best: Int, forecast: Forecast, spot: Spot, loads: [Load]) -> Bool {
  best >= 0
    and every load in loads { gain(forecast, spot, load) <= best }
    and (best == 0 or any load in loads { gain(forecast, spot, load) == best })
}

// `ask` is the lowest multiple of ₹500 that breaks even and is at least 5% above the offer.
pub spec fn is_counteroffer(ask: Int, price: Int, break_even: Int) -> Bool {
  ask % 500 == 0
    and ask >= break_even
    and ask * 100 >= price * 105
    and (ask - 500 < break_even or (ask - 500) * 100 < price * 105)
}

// The break-even price is the same whatever is offered, so a broker who meets it gets "Take", and
// one who offers a rupee less doesn't.
pub proof fn break_even_is_where_the_verdict_turns(
  forecast: Forecast,
  spot: Spot,
  load: Load,
  rivals: [Load],
  price: Price,
) {
  claim if advise(forecast, spot, load, rivals) returns :valued(first)
      and advise(forecast, spot, Load { ..load, price }, rivals) returns again {
    again is :valued(second) and (second.verdict == :accept) == (price >= first.break_even)
  }
}
