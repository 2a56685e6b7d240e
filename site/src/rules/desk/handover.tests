import ../samples { at_home, desk_with, fresh_trip, rice, terms_of }

// A trip from home that starts at `hour`, on the day that's `days_later` than the samples'.
fn trip_from(days_later: Int, hour: Hour) -> Trip {
  terms = Terms { ..terms_of(9), first_day: terms_of(9).date(days_later) }
  fresh_trip(terms, from: Spot { ..at_home, hour })
}

test "held offers keep their order and their times by the calendar, whenever the next trip starts" {
  var desk = desk_with(:real)
  load = rice(:nagpur, :raipur, 30_000)
  times: List<(Int?, Int?)> = [(3, 30), (none, none), (none, 25), (40, none), (26, 26)]
  for (ready_from, held_until) in times {
    desk.apply(:enter(Load { ..load, ready_from, held_until }), 0)
  }

  if each(false, true) { desk.apply(:finish, 0) }

  (days_later, hour, expected) = each(
    (0, 0, "0: 3 to 30, 2: to 25, 4: 26 to 26"),
    (2, 1, "0: -21 to 6, 2: to 1, 4: 2 to 2"),
    (2, 2, "0: -21 to 6, 4: 2 to 2"),
    (2, 7, ""),
    (3, 0, ""),
    (-30, 11, "0: 363 to 390, 2: to 385, 4: 386 to 386"),
  )

  Handover { next, brought, left_behind } = desk.hand_over(trip_from(days_later, hour), :real)
  expect next.offers.map(spelled).join(", ") == expected
  expect brought == next.offers.size and brought + left_behind == 3
  expect next.trip.booked() == 0 and not next.is_finished
}

fn spelled(offer: Offer) -> Text {
  ready = offer.load.ready_from.map(hour => "{hour} ") else ""
  "{offer.id}: {ready}to {offer.load.held_until else panic("it's held")}"
}

test "an offer is unchanged by a round of trips between the ends of the calendar" {
  (first, last) = (trip_from(-739_000, 0), trip_from(2_547_000, 0))
  var desk = Desk(last, :real)
  desk.apply(:enter(Load { ..rice(:nagpur, :raipur, 30_000), ready_from: 0, held_until: 251 }), 0)
  early = desk.hand_over(first, :real).next
  expect early.advice_on(early.offers[0], Forecast(first.terms), 0) == :ruled_out(:too_late)
  expect early.hand_over(last, :real).next.offers == desk.offers
}

test "nothing comes to or from a practice trip" {
  (old_mode, new_mode, left): (Mode, Mode, Int) =
    each((:real, :practice(904), 1), (:practice(904), :real, 0), (:practice(904), :practice(7), 0))
  var desk = desk_with(old_mode)
  desk.apply(:enter(Load { ..rice(:nagpur, :raipur, 30_000), held_until: 100 }), 0)
  expect desk.hand_over(trip_from(0, 0), new_mode)
    == Handover { next: desk_with(new_mode), brought: 0, left_behind: left }
}

test "an offer that's added to the new trip isn't mistaken for one that came along" {
  var desk = desk_with(:real)
  held = Load { ..rice(:nagpur, :raipur, 30_000), held_until: 100 }
  desk.apply(:enter(held), 0)
  var next = desk.hand_over(trip_from(0, 0), :real).next
  next.apply(:enter(rice(:nagpur, :pune, 40_000)), 0)
  next.apply(:pass(next.offers[1].id), 0)
  expect next.loads() == [held]
}
