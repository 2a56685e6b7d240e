import ./advice { Verdict }
import ./lanes
import ./leg { Spot }
import ./samples { at_home, fresh_trip, in_hyderabad, terms_of, rice }
import ./terms { Obstacle }

fn desk_with(mode: Mode) -> Desk { Desk(fresh_trip(terms_of(9)), mode) }

test "taking one offer lets the others lapse, and it can't be taken twice" {
  var desk = desk_with(:real)
  desk.apply(:enter(rice(:nagpur, :pune, 30_000)), 0)
  desk.apply(:enter(rice(:nagpur, :mumbai, 40_000)), 0)
  desk.apply(:accept(1), 0)
  expect desk.offers.is_empty() and desk.trip.freight() == 40_000
  expect desk.apply(:accept(1), 0) fails Refusal.offer_gone
}

test "the best allowed offer is recommended, and the next best once that's passed" {
  var desk = desk_with(:real)
  forecast = Forecast(desk.trip.terms)
  desk.apply(:enter(rice(:nagpur, :mumbai, 99_000, tonnes: 20.0)), 0)
  desk.apply(:enter(rice(:nagpur, :mumbai, 60_000)), 0)
  desk.apply(:enter(rice(:nagpur, :mumbai, 70_000)), 0)
  expect desk.recommended(forecast)?.id == 2
  desk.apply(:pass(2), 0)
  expect desk.recommended(forecast)?.id == 1
  desk.apply(:pass(1), 0)
  expect desk.recommended(forecast) is none
  expect desk.apply(:accept(0), 0) fails Obstacle.too_heavy
}

test "a made-up broker agrees up to his limit, and answers only once" {
  for (ask, price, broker) in [
    (33_000, 33_000, Broker.agreed),
    (31_000, 31_000, Broker.agreed),
    (33_001, 33_000, Broker.firm),
  ] {
    var offer = Offer { id: 0, load: rice(:nagpur, :pune, 30_000), broker: :made_up(33_000) }
    offer.haggle(ask)
    offer.haggle(32_000)
    expect offer.load.price == price and offer.broker == broker
  }
}

test "a trip ends only at home, and then nothing more can be done" {
  var desk = desk_with(:practice(1))
  desk.apply(:move(:drive(:raipur)), 0)
  expect desk.apply(:move(:finish), 0) fails Refusal.not_home
  desk.apply(:move(:drive(:nagpur)), 0)
  desk.apply(:move(:finish), 0)
  expect desk.offers.is_empty()
  expect desk.apply(:wait_an_hour, 0) fails Refusal.trip_over
}

test "talk about one offer leaves the books, the clock and the other offers alone" {
  var desk = desk_with(:practice(904))
  desk.apply(:move(:wait), 0)
  desk.apply(:enter(rice(:nagpur, :pune, 30_000)), 0)
  desk.apply(:enter(rice(:nagpur, :mumbai, 40_000)), 0)
  before = copy desk
  (call, entered) = (desk.offers[0], desk.offers[desk.offers.size - 2])
  expect call.broker is :made_up(_)

  (step, id) = each(
    (Step.pass(entered.id), entered.id),
    (Step.haggle(call.id, 99_000), call.id),
    (Step.correct(entered.id, rice(:raipur, :pune, 50_000)), entered.id),
    (Step.enter(rice(:raipur, :pune, 50_000)), desk.next_id),
  )
  desk.apply(step, 0)
  expect desk.trip == before.trip and desk.offers != before.offers
  expect desk.offers.filter(offer => offer.id != id)
    == before.offers.filter(offer => offer.id != id)
}

test "an offer is booked by its id and at its latest price, wherever it is in the queue" {
  var desk = desk_with(:real)
  desk.apply(:enter(rice(:nagpur, :pune, 10_000)), 0)
  desk.apply(:enter(rice(:raipur, :cuttack, 20_000)), 0)
  desk.apply(:enter(rice(:nagpur, :mumbai, 40_000)), 0)
  desk.apply(:pass(0), 0)
  desk.apply(:correct(1, rice(:raipur, :cuttack, 30_000)), 0)
  desk.apply(:accept(1), 0)
  expect desk.trip.legs.map(stretch => stretch.load) == [none, rice(:raipur, :cuttack, 30_000)]
  expect desk.trip.booked() == 1024
}

test "an offer that has lapsed isn't mistaken for a later one" {
  var desk = desk_with(:real)
  desk.apply(:enter(rice(:nagpur, :pune, 30_000)), 0)
  desk.apply(:move(:drive(:raipur)), 0)
  desk.apply(:enter(rice(:nagpur, :mumbai, 40_000)), 0)
  expect desk.apply(:accept(0), 0) fails Refusal.offer_gone
}

test "a broker's answer turns Counter into Pass, and changes no other verdict" {
  // As advice.tests works out, a load home from here breaks even at ₹3,200.
  fresh = fresh_trip(terms_of(2), from: in_hyderabad)
  (desk, forecast) = (Desk(fresh, :real), Forecast(fresh.terms))
  (broker, expected) = each(
    (Broker.real, [Verdict.accept, :counter, :pass]),
    (Broker.made_up(4000), [Verdict.accept, :counter, :pass]),
    (Broker.agreed, [Verdict.accept, :pass, :pass]),
    (Broker.firm, [Verdict.accept, :pass, :pass]),
  )

  for i, price in [3200, 3199, 2782] {
    offer = Offer { id: 0, load: rice(:hyderabad, :nagpur, price), broker }
    expect desk.advice_on(offer, forecast, 0) is :valued(worth) and worth.verdict == expected[i]
  }
}

test "an offer is weighed against the others in the queue, and not against itself" {
  fresh = fresh_trip(terms_of(2), from: in_hyderabad)
  var desk = Desk(fresh, :real)
  forecast = Forecast(fresh.terms)
  for price in [9000, 20_000, 12_000] { desk.apply(:enter(rice(:hyderabad, :nagpur, price)), 0) }
  for i, break_even in [20_000, 12_000, 20_000] {
    expect desk.advice_on(desk.offers[i], forecast, 0) is :valued(worth)
      and worth.break_even == break_even
  }

  // Only one of them can be taken, and it costs ₹19,050 to haul.
  expect desk.hoped_for(forecast, 0) == 950
}

test "a trip that was saved before its terms were kept is read as it was" {
  text = `{"trip":{"plan":{"truck":{"capacity":16.0,"pace":400,"handling_hours":6,`
    + `"diesel_price":92.00,"loaded_mileage":4.0,"empty_mileage":5.0,"wear_per_km":4.00,`
    + `"crew_per_day":1800},"home":"nagpur","first_day":"2027-03-01","days":10},`
    + `"start":{"town":"nagpur","hour":0},"now":{"town":"hyderabad","hour":21},`
    + `"legs":[{"start":{"town":"nagpur","hour":0},"end":{"town":"hyderabad","hour":21},`
    + `"load":{"goods":"Oranges","from":"nagpur","to":"hyderabad","tonnes":14.0,"price":27600},`
    + `"diesel":11500,"wear":2000,"crew":3150}]},"seed":904,"offers":[{"id":5,`
    + `"load":{"goods":"Goods","from":"hyderabad","to":"nagpur","tonnes":7.5,"price":21000},`
    + `"broker":"real"}],"is_finished":false,"next_id":6}`
  desk = json.decode_saved<Desk>(text)
  expect desk.trip.booked() == 8550 and desk.mode() == :practice(904) and desk.driven_under is none
  expect desk.offers.map(offer => offer.load.price) == [21_000]
  expect desk.offers[0].load.ready_from is none and desk.offers[0].load.held_until is none
}

test "a real trip is read and written with the names that earlier versions saved" {
  terms = `{"truck":{"capacity":16.0,"pace":400,"handling_hours":6,"diesel_price":92.00,`
    + `"loaded_mileage":4.0,"empty_mileage":5.0,"wear_per_km":4.00,"crew_per_day":1800},`
    + `"home":"nagpur","first_day":"2027-01-04","days":9}`
  text = `{"trip":{"plan":`
    + terms
    + `,"start":{"town":"nagpur","hour":0},`
    + `"now":{"town":"nagpur","hour":0},"legs":[]},"offers":[],"is_finished":false,`
    + `"terms":`
    + terms
    + `,"next_id":0}`
  expect json.decode_saved<Desk>(text) == desk_with(:real) and json.encode(desk_with(:real)) == text
}

test "a step that's refused doesn't book the wait before it" {
  fresh = fresh_trip(terms_of(5), from: in_hyderabad)
  var desk = Desk(fresh, :real)
  desk.apply(:enter(rice(:hyderabad, :nagpur, 12_000)), 0)
  before = copy desk

  // The way home takes 15 of the 60 hours, so the wait alone would be allowed until hour 45.
  real_hour = each(45, 46, 1000)
  step = each(Step.accept(0), Step.move(:drive(:pune)))
  expect desk.apply(step, real_hour) fails Obstacle.too_late
  expect desk == before
}

test "a real trip books no wait, however much time there is" {
  var desk = desk_with(:real)
  (step, real_hour) = (each(Step.move(:wait), Step.wait_an_hour), each(0, 45, 1000))
  expect desk.apply(step, real_hour) fails Refusal.wait_on_real_trip
  expect desk == desk_with(:real)
}

test "a late record can begin only from the trip's clock to before now" {
  var desk = desk_with(:real)
  desk.apply(:move(:drive(:raipur)), 0)
  desk.apply(:enter(rice(:raipur, :nagpur, 12_000)), 0)
  before = copy desk

  // The trip's clock is at hour 9, and the real one at 14.
  hour = each(8, 9, 13, 14)
  step = each(Step.took_earlier(0, hour), Step.drove_earlier(:nagpur, hour))
  if hour is 8 | 14 {
    expect desk.apply(step, 14) fails Refusal.not_an_unrecorded_hour
    expect desk == before
  } else {
    desk.apply(step, 14)
    expect desk.trip.legs.last()?.start.hour == hour and desk.trip.idle_hours() == hour - 9
  }
}

test "whatever he has done and however late it is, what's advised can be done" (
  town: Town,
  mode: Mode,
  steps: List<(Step, u8)>,
  hour: u8,
) {
  var desk = Desk(trip.begin(terms_of(9), Spot { town, hour: 0 }) else return, mode)
  for (step, pressed_at) in steps {
    if step != :move(:finish) {
      _ = desk.apply(step, Int(pressed_at) / 2) catch _ {}
    }
  }

  (terms, forecast, real_hour) = (desk.trip.terms, Forecast(desk.trip.terms), Int(hour))
  now = desk.now(real_hour)
  for choice in forecast.choices(now) {
    if choice.move == :wait and mode == :real {
      // He waits without booking it, and can still drive home when the calls come.
      var waited = copy desk
      waited.apply(:move(:drive(terms.home)), now.hour + clock.hours_until_next_calls(now.hour))
    } else {
      var tried = copy desk
      tried.apply(:move(choice.move), real_hour)
    }
  }

  expect forecast.choices(now).is_empty() == terms.is_late(now)
  if terms.is_late(now) {
    expect desk.hoped_for(forecast, real_hour) == -terms.way_home(now).cost()
  } else if not terms.can_get_home(now) {
    expect now.town == terms.home and desk.hoped_for(forecast, real_hour) == 0
  }
}

test "a held offer stays through every kind of step, until the clock is past its hour" {
  (step, real_hour, ends_at) = each(
    (Step.accept(0), 0, 21),
    (Step.took_earlier(0, 2), 5, 23),
    (Step.move(:drive(:raipur)), 0, 9),
    (Step.drove_earlier(:raipur, 2), 5, 11),
    (Step.move(:wait), 0, 6),
    (Step.wait_an_hour, 0, 1),
  )

  // Only a practice trip books a wait, and its made-up calls are left out here.
  var desk = desk_with(if step is :move(:wait) | :wait_an_hour { :practice(904) } else { :real })
  desk.offers.clear()
  load = rice(:nagpur, :hyderabad, 30_000)
  desk.apply(:enter(load), 0)
  desk.apply(:enter(Load { ..load, ready_from: 50 }), 0)
  for held_until in [50, ends_at - 1, ends_at] {
    desk.apply(:enter(Load { ..load, held_until }), 0)
  }

  before = copy desk.offers
  desk.apply(step, real_hour)
  expect desk.trip.now.hour == ends_at
  expect desk.offers.filter(offer => offer.broker is not :made_up(_)) == [before[2], before[4]]
}

test "a held offer goes when it's taken or passed" {
  var desk = desk_with(:real)
  desk.apply(:enter(Load { ..rice(:nagpur, :raipur, 30_000), held_until: 100 }), 0)
  desk.apply(each(Step.accept(0), Step.took_earlier(0, 0), Step.pass(0)), 1)
  expect desk.offers.is_empty()
}

test "ending a trip keeps just its held offers, and only if it's real" {
  mode: Mode = each(:real, :practice(904))
  var desk = desk_with(mode)
  load = rice(:nagpur, :raipur, 90_000)
  held = [Load { ..load, held_until: 100 }, Load { ..load, held_until: 0 }]
  for heard in [held[0], load, Load { ..load, ready_from: 5 }, held[1]] {
    desk.apply(:enter(heard), 0)
  }

  desk.apply(:move(:finish), 7)
  desk.apply(:revise(desk.trip.terms.truck, 10), 7)
  expect desk.loads() == if mode == :real { held[..] } else { [] }
  expect desk.hoped_for(Forecast(desk.trip.terms), 7) == 0
  for offer in copy desk.offers {
    expect desk.apply(:accept(offer.id), 7) fails Refusal.trip_over
  }
}

test "on a practice trip, the new calls have no times, and come after what's held" {
  var desk = desk_with(:practice(904))
  desk.apply(:enter(Load { ..rice(:nagpur, :raipur, 30_000), held_until: 100 }), 0)
  held = desk.offers.last()
  desk.apply(:move(:wait), 0)
  expect desk.offers.size > 1 and desk.offers.first() == held
  expect desk.offers[1..].all(offer => offer.id > 5 and offer.broker is :made_up(_))
  expect lanes.all.all(load => load.ready_from is none and load.held_until is none)
}

// A trip from home that starts at `hour`, on the day that's `days_later` than the samples'.
fn trip_from(days_later: Int, hour: Hour) -> Trip {
  terms = Terms { ..terms_of(9), first_day: terms_of(9).date(days_later) }
  fresh_trip(terms, from: Spot { ..at_home, hour })
}

test "held offers keep their order and their times by the calendar, whenever the next trip starts" {
  var desk = desk_with(:real)
  load = rice(:nagpur, :raipur, 30_000)
  times: List<(Int?, Int?)> = [(3, 30), (none, none), (none, 25), (40, none), (26, 26)]
  for (ready_from, held_until) in times {
    desk.apply(:enter(Load { ..load, ready_from, held_until }), 0)
  }

  if each(false, true) { desk.apply(:move(:finish), 0) }

  (days_later, hour, expected) = each(
    (0, 0, "0: 3 to 30, 2: to 25, 4: 26 to 26"),
    (2, 1, "0: -21 to 6, 2: to 1, 4: 2 to 2"),
    (2, 2, "0: -21 to 6, 4: 2 to 2"),
    (2, 7, ""),
    (3, 0, ""),
    (-30, 11, "0: 363 to 390, 2: to 385, 4: 386 to 386"),
  )

  Handover { next, brought, left_behind } = desk.hand_over(trip_from(days_later, hour), :real)
  expect next.offers.map(spelled).join(", ") == expected
  expect brought == next.offers.size and brought + left_behind == 3
  expect next.trip.booked() == 0 and not next.is_finished
}

fn spelled(offer: Offer) -> Text {
  ready = offer.load.ready_from.map(hour => "{hour} ") else ""
  "{offer.id}: {ready}to {offer.load.held_until else panic("it's held")}"
}

test "an offer is unchanged by a round of trips between the ends of the calendar" {
  (first, last) = (trip_from(-739_000, 0), trip_from(2_547_000, 0))
  var desk = Desk(last, :real)
  desk.apply(:enter(Load { ..rice(:nagpur, :raipur, 30_000), ready_from: 0, held_until: 251 }), 0)
  early = desk.hand_over(first, :real).next
  expect early.advice_on(early.offers[0], Forecast(first.terms), 0) == :ruled_out(:too_late)
  expect early.hand_over(last, :real).next.offers == desk.offers
}

test "nothing comes to or from a practice trip" {
  (old_mode, new_mode, left): (Mode, Mode, Int) =
    each((:real, :practice(904), 1), (:practice(904), :real, 0), (:practice(904), :practice(7), 0))
  var desk = desk_with(old_mode)
  desk.apply(:enter(Load { ..rice(:nagpur, :raipur, 30_000), held_until: 100 }), 0)
  expect desk.hand_over(trip_from(0, 0), new_mode)
    == Handover { next: desk_with(new_mode), brought: 0, left_behind: left }
}

test "an offer that's added to the new trip isn't mistaken for one that came along" {
  var desk = desk_with(:real)
  held = Load { ..rice(:nagpur, :raipur, 30_000), held_until: 100 }
  desk.apply(:enter(held), 0)
  var next = desk.hand_over(trip_from(0, 0), :real).next
  next.apply(:enter(rice(:nagpur, :pune, 40_000)), 0)
  next.apply(:pass(next.offers[1].id), 0)
  expect next.loads() == [held]
}
