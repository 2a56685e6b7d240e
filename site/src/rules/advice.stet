// Whether to take a load, and what to ask for it. The forecast only ranks the loads that the plan
// allows, so no mistake in it can get a forbidden one recommended.
import ./forecast { Forecast, Outlook }
import ./leg { Spot }
import ./load { Load }
import ./plan { Obstacle, is_allowed }

// Prices are haggled in steps of this many rupees.
const price_step = 500

// It's always worth asking for this many percent more, and seldom for more than the second.
const least_raise = 5
const most_raise = 15

pub type Verdict = accept | counter | pass

pub data Worth {
  verdict: Verdict,
  // What can be hoped for between the drop and home.
  after: Outlook,
  // How many rupees better it is, on average, than the best move without a load.
  edge: Int,
  // The price at which it ties with the next best choice, which may be another offer.
  break_even: Int,
  counteroffer: Int,
}

pub type Advice = ruled_out(Obstacle) | valued(Worth)

// `rivals` are the other loads on offer now.
pub fn advise(forecast: Forecast, spot: Spot, load: Load, rivals: [Load]) -> Advice {
  // A load that's too heavy or too late gets no recommendation and no price. Every other does.
  claim (result is :valued(_)) == is_allowed(forecast.plan, spot, load)
  claim if result is :valued(worth) {
    (worth.verdict == :accept)
      == (worth.edge >= 0
        and every rival in rivals { (edge_of(forecast, spot, rival) else 0) <= worth.edge })
  }

  // The owner is never told to ask for less than he's been offered, or less than he needs.
  claim if result is :valued(worth) {
    worth.counteroffer > load.price and worth.counteroffer >= worth.break_even
  }

  if forecast.plan.obstacle(spot, load) is some(obstacle) { return :ruled_out(obstacle) }

  (edge, after) = weigh(forecast, spot, load)
  break_even = load.price - edge + best_edge(forecast, spot, rivals)
  :valued(Worth {
    verdict: verdict_at(load.price, break_even),
    after,
    edge,
    break_even,
    counteroffer: counteroffer(load.price, break_even),
  })
}

// This is none for a load that's ruled out.
fn edge_of(forecast: Forecast, spot: Spot, load: Load) -> Int? {
  if forecast.plan.obstacle(spot, load) is not none { return none }
  weigh(forecast, spot, load).0
}

// Taking no load is always a choice, and has an edge of zero.
pub fn best_edge(forecast: Forecast, spot: Spot, loads: [Load]) -> Int {
  max(0, loads.map(load => edge_of(forecast, spot, load) else 0).max() else 0)
}

// The edge of a load that the plan allows, and the outlook after it.
fn weigh(forecast: Forecast, spot: Spot, load: Load) -> (Int, Outlook) {
  haul = leg.haul(forecast.plan.truck, spot, load)
  after = forecast.at(haul.carry.end) else panic("an allowed load ends in reach of home")
  (haul.profit() + after.rupees() - forecast.best_choice(spot).outlook.rupees(), after)
}

fn verdict_at(price: Int, break_even: Int) -> Verdict {
  if break_even <= price { return :accept }
  if break_even * 100 <= price * (100 + most_raise) { :counter } else { :pass }
}

fn counteroffer(price: Int, break_even: Int) -> Int {
  max(break_even, (price * (100 + least_raise)).ceil_div(100)).ceil_div(price_step) * price_step
}
