part of lineup

proof fn a_haul_is_as_stated(terms: Terms, spot: Spot, load: Load) {
  spec haul = leg.haul(terms.truck, spot, load)

  require is_allowed(terms, spot, load)

  claim identical(haul.carry.end, drop_of(terms, spot, load))
  claim haul.cost() == cost_of(terms, spot, load)
  claim is_safe(terms, haul)
}

pub proof fn the_best_does_no_harm(
  best: Lineup,
  forecast: Forecast,
  spot: Spot,
  load: Load,
  rivals: [Load],
) {
  require is_allowed(forecast.terms, spot, load)
    and is_best_lineup(best, forecast, spot, load, rivals)
  claim does_no_harm(forecast.terms, spot, load, best.pair)

  a_haul_is_as_stated(forecast.terms, spot, load)
  if best.pair is some(pair) {
    prove is_pair(forecast.terms, spot, pair.first, pair.second)
    a_haul_is_as_stated(forecast.terms, spot, pair.first)
    a_haul_is_as_stated(
      forecast.terms,
      leg.haul(forecast.terms.truck, spot, pair.first).carry.end,
      pair.second,
    )
  }
}

// `without` is the best that can be done without the load.
pub proof fn the_best_is_unbeaten(
  best: Lineup,
  without: Int,
  forecast: Forecast,
  spot: Spot,
  load: Load,
  rivals: [Load],
) {
  require is_best_lineup(best, forecast, spot, load, rivals)
    and is_best_gain(without, forecast, spot, rivals)
  claim is_unbeaten(best.edge, forecast, spot, rivals) == (without <= best.edge)
  claim begins_a_best_lineup(forecast, spot, load, rivals)
    == (without <= best.edge and best.begins_with_it())
}

pub proof fn there_is_one_best_gain(a: Int, b: Int, forecast: Forecast, spot: Spot, loads: [Load]) {
  require is_best_gain(a, forecast, spot, loads) and is_best_gain(b, forecast, spot, loads)
  claim a == b
}

// A new price moves every lineup that includes the load by the same amount.
pub proof fn a_price_changes_no_choice(
  before: Lineup,
  after: Lineup,
  forecast: Forecast,
  spot: Spot,
  load: Load,
  rivals: [Load],
  price: Price,
) {
  spec raised = Load { ..load, price }

  require is_allowed(forecast.terms, spot, load)
  require is_best_lineup(before, forecast, spot, load, rivals)
  require is_best_lineup(after, forecast, spot, raised, rivals)

  claim after.edge - before.edge == price - load.price
  claim after.begins_with_it() == before.begins_with_it()

  unfold is_best_lineup(before, forecast, spot, load, rivals)
  unfold is_best_lineup(after, forecast, spot, raised, rivals)
  a_price_moves_a_gain(forecast, spot, load, price)
  prove every other in rivals {
    is_moved_by(price - load.price, forecast, spot, load, other, raised, other)
      and is_moved_by(price - load.price, forecast, spot, other, load, other, raised)
  } by {
    a_price_moves_a_pair(forecast, spot, load, other, price)
  }

  if before.pair is some(pair) { unfold is_weighed(before, forecast, spot, pair) }
  if after.pair is some(pair) { unfold is_weighed(after, forecast, spot, pair) }

  // So the same lineups tie for the best, and the tie goes the same way.
  prove after.edge - before.edge == price - load.price
  prove if before.begins_with_it() { after.begins_with_it() }
  if after.pair is some(pair) and pair.leads {
    prove any other in rivals { reaches(after.edge, forecast, spot, raised, other) }
    prove any other in rivals { reaches(before.edge, forecast, spot, load, other) }
  }
}

// The new loads are a pair just if the first two are, and then gain `rise` more.
spec fn is_moved_by(
  rise: Int,
  forecast: Forecast,
  spot: Spot,
  first: Load,
  second: Load,
  new_first: Load,
  new_second: Load,
) -> Bool {
  is_pair(forecast.terms, spot, new_first, new_second)
      == is_pair(forecast.terms, spot, first, second)
    and if is_pair(forecast.terms, spot, first, second) {
      pair_gain(forecast, spot, new_first, new_second)
        == pair_gain(forecast, spot, first, second) + rise
    }
}

proof fn a_price_moves_a_gain(forecast: Forecast, spot: Spot, load: Load, price: Price) {
  require is_allowed(forecast.terms, spot, load)
  claim gain(forecast, spot, Load { ..load, price })
    == gain(forecast, spot, load) + price - load.price
}

proof fn a_price_moves_a_pair(
  forecast: Forecast,
  spot: Spot,
  load: Load,
  other: Load,
  price: Price,
) {
  spec raised = Load { ..load, price }
  claim is_moved_by(price - load.price, forecast, spot, load, other, raised, other)
  claim is_moved_by(price - load.price, forecast, spot, other, load, other, raised)
}
