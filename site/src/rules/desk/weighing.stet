// The advice on the queue as a whole. advice.stet weighs one load against its rivals.
part of desk

pub fn Desk.advice_on(self, offer: Offer, forecast: Forecast, real_hour: Hour) -> Advice {
  // A forecast for some other truck or deadline would apply the wrong limits.
  require forecast.terms == @trip.terms
  spec now = @now(real_hour)
  claim (result is :valued(_)) == is_allowed(@trip.terms, now, offer.load)
  claim (result == :ruled_out(:too_heavy)) == (offer.load.tonnes > @trip.terms.truck.capacity)
  claim (result == :ruled_out(:cannot_reach))
    == (offer.load.tonnes <= @trip.terms.truck.capacity
      and not is_in_reach(@trip.terms, now, offer.load))

  // However little the owner has recorded, he's never sent after a load that he couldn't start on
  // now and still be home on time.
  claim if result is :valued(_) and @mode() == :real and not @is_finished {
    is_allowed(@trip.terms, Spot { town: @trip.now.town, hour: real_hour }, offer.load)
  }

  // Alone or in a pair, no load that he's shown is too heavy, is loaded outside the broker's times
  // or leaves him unable to get home on time.
  claim if result is :valued(worth) {
    does_no_harm(forecast.terms, now, offer.load, worth.best.pair)
  }

  // "Take" goes to just those offers that begin a lineup that does at least as well as passing and
  // as any other in the queue, whether or not the broker has answered.
  claim if result is :valued(worth) {
    (worth.verdict == :accept) == is_best_offer(self, offer, forecast, now)
  }

  // "Next" goes to the rest of those that are paid their break-even price.
  claim if result is :valued(worth) {
    (worth.verdict == :next)
      == (worth.break_even <= offer.load.price and not worth.best.begins_with_it())
  }

  // Of the others, "Counter" goes to those that 15% more would put right, if he can still be asked.
  claim if result is :valued(worth) {
    (worth.verdict == :counter)
      == (offer.load.price < worth.break_even
        and worth.break_even * 100 <= offer.load.price * 115
        and offer.broker is :real | :made_up(_))
  }

  // Its lineup, its edges and its prices are those that `advise` is proved to give, against the
  // whole of the rest of the queue.
  claim if result is :valued(worth) {
    advice.advise(forecast, now, offer.load, @rivals(offer)) is :valued(weighed)
      and identical(worth, Worth { ..weighed, verdict: worth.verdict })
  }

  claim if result is :valued(worth) {
    is_counteroffer(worth.counteroffer, offer.load.price, worth.break_even)
  }

  advised = advice.advise(forecast, @now(real_hour), offer.load, @rivals(offer))

  // There's no use in countering a broker who has already answered.
  if advised is :valued(worth) and worth.verdict == :counter and offer.is_settled() {
    return :valued(Worth { ..worth, verdict: :pass })
  }

  advised
}

// The offer to take, if the trip's clock is up to date.
pub fn Desk.recommended(self, forecast: Forecast) -> Offer? {
  claim if result is some(offer) {
    is_allowed(@trip.terms, @trip.now, offer.load)
      and is_best_offer(self, offer, forecast, @trip.now)
  }

  claim if result is none {
    every offer in @offers {
      not (is_allowed(@trip.terms, @trip.now, offer.load)
        and is_best_offer(self, offer, forecast, @trip.now))
    }
  }

  @offers.first_where(
    offer => @advice_on(offer, forecast, @trip.now.hour) is :valued(worth)
      and worth.verdict == :accept
  )
}

// What following the advice should bring from now on. An open offer isn't booked until it's taken,
// so it counts here.
pub fn Desk.hoped_for(self, forecast: Forecast, real_hour: Hour) -> Int {
  // It's made of the forecast and the open offers, so nothing that's booked is in it.
  claim if @is_finished {
    result == 0
  } else {
    passing = forecast.best_choice(@now(real_hour)).outlook.rupees()
    result - passing == lineup.best_edge(forecast, @now(real_hour), @loads())
  }

  if @is_finished { return 0 }
  now = @now(real_hour)
  forecast.best_choice(now).outlook.rupees() + lineup.best_edge(forecast, now, @loads())
}

fn Desk.loads(self) -> List<Load> {
  claim result == @offers.map(offer => offer.load)

  @offers.map(offer => offer.load)
}

// The other loads in the queue, in the order that they were added.
fn Desk.rivals(self, offer: Offer) -> List<Load> {
  claim result == @offers.filter(other => other.id != offer.id).map(other => other.load)

  @offers.filter(other => other.id != offer.id).map(other => other.load)
}

// `advise` claims that this is `begins_a_best_lineup`.
spec fn is_best_offer(desk: Desk, offer: Offer, forecast: Forecast, now: Spot) -> Bool {
  advice.advise(forecast, now, offer.load, desk.rivals(offer)) is :valued(worth)
    and worth.verdict == :accept
}

// The advice is just what he'd get if he had recorded his wait until now, and had the same offers.
pub proof fn an_unrecorded_wait_changes_no_advice(
  desk: Desk,
  recorded: Desk,
  offer: Offer,
  forecast: Forecast,
  real_hour: Hour,
) {
  require desk.mode() == :real and not desk.is_finished and not recorded.is_finished
  require desk.trip.terms == forecast.terms and recorded.trip.terms == forecast.terms
  require recorded.trip.now == Spot { ..desk.trip.now, hour: max(desk.trip.now.hour, real_hour) }
  require identical(recorded.offers, desk.offers)

  claim if desk.advice_on(offer, forecast, real_hour) returns advised
      and recorded.advice_on(offer, forecast, 0) returns expected {
    identical(advised, expected)
  }

  claim if desk.hoped_for(forecast, real_hour) returns hoped
      and recorded.hoped_for(forecast, 0) returns expected {
    hoped == expected
  }
}

// Once home is out of reach, no load is advised, and nothing can be booked from now.
pub proof fn a_late_truck_is_sent_nowhere(
  desk: Desk,
  step: Step,
  offer: Offer,
  forecast: Forecast,
  real_hour: Hour,
) {
  spec now = desk.now(real_hour)

  require forecast.terms == desk.trip.terms and not desk.trip.terms.can_get_home(now)

  claim if desk.advice_on(offer, forecast, real_hour) returns advised { advised is :ruled_out(_) }
  claim if step.starts_now() { not is_possible(desk, step, now) }

  // Neither a load nor another town is a quicker way home.
  prove every load: Load { not is_allowed(desk.trip.terms, now, load) } by {
    no_load_is_a_shortcut(desk.trip.terms, now, load)
  }

  if step is :drive(town, _) {
    no_detour_is_quicker(desk.trip.terms, now.town, town, desk.trip.terms.home)
  }
}
