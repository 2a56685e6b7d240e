// Whether to take a load, and what to ask for it. The forecast only ranks the loads that the terms
// allow, so no mistake in it can get a forbidden one recommended.
import ./forecast { Forecast }
import ./leg { Spot }
import ./lineup {
  Lineup, begins_a_best_lineup, does_no_harm, gain, is_best_gain, is_best_lineup, is_unbeaten,
}
import ./load { Load, Price }
import ./terms { Obstacle, is_allowed }

// Prices are haggled in steps of this many rupees.
const price_step = 500

// It's always worth asking for this many percent more, and seldom for more than the second.
const least_raise = 5
const most_raise = 15

// `next` is for a load that's worth taking after another.
pub type Verdict = accept | next | counter | pass

pub data Worth {
  verdict: Verdict,
  // The best lineup that includes it, whose edge is the offer's.
  best: Lineup,
  edge_alone: Int,
  // The price at which it ties with the next best choice, which may be another offer.
  break_even: Int,
  counteroffer: Int,
}

pub type Advice = ruled_out(Obstacle) | valued(Worth)

// `rivals` are the other loads on offer now, in the order that they were added.
pub fn advise(forecast: Forecast, spot: Spot, load: Load, rivals: [Load]) -> Advice {
  // A load that's too heavy or too late gets no recommendation and no price. Every other does.
  claim (result is :valued(_)) == is_allowed(forecast.terms, spot, load)
  claim if result is :valued(worth) {
    (worth.verdict is :accept | :next) == is_unbeaten(worth.best.edge, forecast, spot, rivals)
  }

  claim if result is :valued(worth) {
    (worth.verdict == :accept) == begins_a_best_lineup(forecast, spot, load, rivals)
  }

  claim if result is :valued(worth) { does_no_harm(forecast.terms, spot, load, worth.best.pair) }

  // Each figure is the one that README.md describes.
  claim if result is :valued(worth) {
    is_best_lineup(worth.best, forecast, spot, load, rivals)
      and worth.edge_alone == gain(forecast, spot, load)
      and is_best_gain(worth.break_even - load.price + worth.best.edge, forecast, spot, rivals)
      and is_counteroffer(worth.counteroffer, load.price, worth.break_even)
  }

  claim if result is :valued(worth) {
    (worth.verdict == :accept) == (worth.break_even <= load.price and worth.best.begins_with_it())
      and (worth.verdict == :next)
        == (worth.break_even <= load.price and not worth.best.begins_with_it())
      and (worth.verdict == :pass) == (worth.break_even * 100 > load.price * 115)
  }

  if forecast.terms.obstacle(spot, load) is some(obstacle) { return :ruled_out(obstacle) }

  best = lineup.best_with(forecast, spot, load, rivals)
  break_even = load.price - best.edge + lineup.best_edge(forecast, spot, rivals)
  proof lineup.the_best_does_no_harm(best, forecast, spot, load, rivals)
  proof lineup.the_best_is_unbeaten(
    best,
    break_even - load.price + best.edge,
    forecast,
    spot,
    load,
    rivals,
  )
  :valued(Worth {
    verdict: verdict_at(load.price, break_even, best),
    best,
    edge_alone: lineup.best_with(forecast, spot, load, []).edge,
    break_even,
    counteroffer: counteroffer(load.price, break_even),
  })
}

fn verdict_at(price: Int, break_even: Int, best: Lineup) -> Verdict {
  if break_even <= price {
    return if best.begins_with_it() { :accept } else { :next }
  }

  if break_even * 100 <= price * (100 + most_raise) { :counter } else { :pass }
}

fn counteroffer(price: Int, break_even: Int) -> Int {
  max(break_even, (price * (100 + least_raise)).ceil_div(100)).ceil_div(price_step) * price_step
}

// `ask` is the lowest multiple of ₹500 that breaks even and is at least 5% above the offer.
pub spec fn is_counteroffer(ask: Int, price: Int, break_even: Int) -> Bool {
  ask % 500 == 0
    and ask >= break_even
    and ask * 100 >= price * 105
    and (ask - 500 < break_even or (ask - 500) * 100 < price * 105)
}

// The break-even price is the same whatever is offered, so a broker who meets it gets "Take" or
// "Next", and one who offers a rupee less doesn't.
pub proof fn break_even_is_where_the_verdict_turns(
  forecast: Forecast,
  spot: Spot,
  load: Load,
  rivals: [Load],
  price: Price,
) {
  claim if advise(forecast, spot, load, rivals) returns :valued(first)
      and advise(forecast, spot, Load { ..load, price }, rivals) returns again {
    again is :valued(second)
      and (second.verdict is :accept | :next) == (price >= first.break_even)
      and second.best.begins_with_it() == first.best.begins_with_it()
  }

  if advise(forecast, spot, load, rivals) returns :valued(first)
      and advise(forecast, spot, Load { ..load, price }, rivals) returns :valued(second) {
    lineup.a_price_changes_no_choice(first.best, second.best, forecast, spot, load, rivals, price)
    lineup.there_is_one_best_gain(
      first.break_even - load.price + first.best.edge,
      second.break_even - price + second.best.edge,
      forecast,
      spot,
      rivals,
    )
  }
}
