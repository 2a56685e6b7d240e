import ../advice { Verdict }
import ../samples { desk_with, fresh_trip, in_hyderabad, rice, terms_of }
import ../terms { Obstacle }

test "the best allowed offer is recommended, and the next best once that's passed" {
  var desk = desk_with(:real)
  forecast = Forecast(desk.trip.terms)
  desk.apply(:enter(rice(:nagpur, :mumbai, 99_000, tonnes: 20.0)), 0)
  desk.apply(:enter(rice(:nagpur, :mumbai, 60_000)), 0)
  desk.apply(:enter(rice(:nagpur, :mumbai, 70_000)), 0)
  expect desk.recommended(forecast)?.id == 2
  desk.apply(:pass(2), 0)
  expect desk.recommended(forecast)?.id == 1
  desk.apply(:pass(1), 0)
  expect desk.recommended(forecast) is none
  expect desk.apply(:accept(0, :now), 0) fails Obstacle.too_heavy
}

test "a broker's answer turns Counter into Pass, and changes no other verdict" {
  // As advice.tests works out, a load home from here breaks even at ₹3,200.
  fresh = fresh_trip(terms_of(2), from: in_hyderabad)
  (desk, forecast) = (Desk(fresh, :real), Forecast(fresh.terms))
  (broker, expected) = each(
    (Broker.real, [Verdict.accept, :counter, :pass]),
    (Broker.made_up(4000), [Verdict.accept, :counter, :pass]),
    (Broker.agreed, [Verdict.accept, :pass, :pass]),
    (Broker.firm, [Verdict.accept, :pass, :pass]),
  )

  for i, price in [3200, 3199, 2782] {
    offer = Offer { id: 0, load: rice(:hyderabad, :nagpur, price), broker }
    expect desk.advice_on(offer, forecast, 0) is :valued(worth) and worth.verdict == expected[i]
  }
}

test "an offer is weighed against the others in the queue, and not against itself" {
  fresh = fresh_trip(terms_of(2), from: in_hyderabad)
  var desk = Desk(fresh, :real)
  forecast = Forecast(fresh.terms)
  for price in [9000, 20_000, 12_000] { desk.apply(:enter(rice(:hyderabad, :nagpur, price)), 0) }
  for i, break_even in [20_000, 12_000, 20_000] {
    expect desk.advice_on(desk.offers[i], forecast, 0) is :valued(worth)
      and worth.break_even == break_even
  }

  // Only one of them can be taken, and it costs ₹19,050 to haul.
  expect desk.hoped_for(forecast, 0) == 950
}

test "whatever he has done and however late it is, what's advised can be done" (
  town: Town,
  mode: Mode,
  steps: List<(Step, u8)>,
  hour: u8,
) {
  var desk = Desk(trip.begin(terms_of(9), Spot { town, hour: 0 }) else return, mode)
  for (step, pressed_at) in steps {
    if step != :finish {
      _ = desk.apply(step, Int(pressed_at) / 2) catch _ {}
    }
  }

  (terms, forecast, real_hour) = (desk.trip.terms, Forecast(desk.trip.terms), Int(hour))
  now = desk.now(real_hour)
  for choice in forecast.choices(now) {
    if choice.move == :wait and mode == :real {
      // He waits without booking it, and can still drive home when the calls come.
      var waited = copy desk
      waited.apply(:drive(terms.home, :now), now.hour + clock.hours_until_next_calls(now.hour))
    } else {
      var tried = copy desk
      tried.apply(step_for(choice.move), real_hour)
    }
  }

  expect forecast.choices(now).is_empty() == terms.is_late(now)
  if terms.is_late(now) {
    expect desk.hoped_for(forecast, real_hour) == -terms.way_home(now).cost()
  } else if not terms.can_get_home(now) {
    expect now.town == terms.home and desk.hoped_for(forecast, real_hour) == 0
  }
}
