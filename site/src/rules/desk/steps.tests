import ../lanes
import ../samples { desk_with, fresh_trip, in_hyderabad, rice, terms_of }
import ../terms { Obstacle }

test "taking one offer lets the others lapse, and it can't be taken twice" {
  var desk = desk_with(:real)
  desk.apply(:enter(rice(:nagpur, :pune, 30_000)), 0)
  desk.apply(:enter(rice(:nagpur, :mumbai, 40_000)), 0)
  desk.apply(:accept(1, :now), 0)
  expect desk.offers.is_empty() and desk.trip.freight() == 40_000
  expect desk.apply(:accept(1, :now), 0) fails Refusal.offer_gone
}

test "a made-up broker agrees up to his limit, and answers only once" {
  for (ask, price, broker) in [
    (33_000, 33_000, Broker.agreed),
    (31_000, 31_000, Broker.agreed),
    (33_001, 33_000, Broker.firm),
  ] {
    var offer = Offer { id: 0, load: rice(:nagpur, :pune, 30_000), broker: :made_up(33_000) }
    offer.haggle(ask)
    offer.haggle(32_000)
    expect offer.load.price == price and offer.broker == broker
  }
}

test "a trip ends only at home, and then nothing more can be done" {
  var desk = desk_with(:practice(1))
  desk.apply(:drive(:raipur, :now), 0)
  expect desk.apply(:finish, 0) fails Refusal.not_home
  desk.apply(:drive(:nagpur, :now), 0)
  desk.apply(:finish, 0)
  expect desk.offers.is_empty()
  expect desk.apply(:wait_an_hour, 0) fails Refusal.trip_over
}

test "talk about one offer leaves the books, the clock and the other offers alone" {
  var desk = desk_with(:practice(904))
  desk.apply(:wait_for_calls, 0)
  desk.apply(:enter(rice(:nagpur, :pune, 30_000)), 0)
  desk.apply(:enter(rice(:nagpur, :mumbai, 40_000)), 0)
  before = copy desk
  (call, entered) = (desk.offers[0], desk.offers[desk.offers.size - 2])
  expect call.broker is :made_up(_)

  (step, id) = each(
    (Step.pass(entered.id), entered.id),
    (Step.haggle(call.id, 99_000), call.id),
    (Step.correct(entered.id, rice(:raipur, :pune, 50_000)), entered.id),
    (Step.enter(rice(:raipur, :pune, 50_000)), desk.next_id),
  )
  desk.apply(step, 0)
  expect desk.trip == before.trip and desk.offers != before.offers
  expect desk.offers.filter(offer => offer.id != id)
    == before.offers.filter(offer => offer.id != id)
}

test "an offer is booked by its id and at its latest price, wherever it is in the queue" {
  var desk = desk_with(:real)
  desk.apply(:enter(rice(:nagpur, :pune, 10_000)), 0)
  desk.apply(:enter(rice(:raipur, :cuttack, 20_000)), 0)
  desk.apply(:enter(rice(:nagpur, :mumbai, 40_000)), 0)
  desk.apply(:pass(0), 0)
  desk.apply(:correct(1, rice(:raipur, :cuttack, 30_000)), 0)
  desk.apply(:accept(1, :now), 0)
  expect desk.trip.legs.map(stretch => stretch.load) == [none, rice(:raipur, :cuttack, 30_000)]
  expect desk.trip.booked() == 1024
}

test "an offer that has lapsed isn't mistaken for a later one" {
  var desk = desk_with(:real)
  desk.apply(:enter(rice(:nagpur, :pune, 30_000)), 0)
  desk.apply(:drive(:raipur, :now), 0)
  desk.apply(:enter(rice(:nagpur, :mumbai, 40_000)), 0)
  expect desk.apply(:accept(0, :now), 0) fails Refusal.offer_gone
}

test "a step that's refused doesn't book the wait before it" {
  fresh = fresh_trip(terms_of(5), from: in_hyderabad)
  var desk = Desk(fresh, :real)
  desk.apply(:enter(rice(:hyderabad, :nagpur, 12_000)), 0)
  before = copy desk

  // The way home takes 15 of the 60 hours, so the wait alone would be allowed until hour 45.
  real_hour = each(45, 46, 1000)
  step = each(Step.accept(0, :now), Step.drive(:pune, :now))
  expect desk.apply(step, real_hour) fails Obstacle.too_late
  expect desk == before
}

test "a real trip books no wait, however much time there is" {
  var desk = desk_with(:real)
  (step, real_hour) = (each(Step.wait_for_calls, Step.wait_an_hour), each(0, 45, 1000))
  expect desk.apply(step, real_hour) fails Refusal.wait_on_real_trip
  expect desk == desk_with(:real)
}

test "a late record can begin only from the trip's clock to before now" {
  var desk = desk_with(:real)
  desk.apply(:drive(:raipur, :now), 0)
  desk.apply(:enter(rice(:raipur, :nagpur, 12_000)), 0)
  before = copy desk

  // The trip's clock is at hour 9, and the real one at 14.
  hour = each(8, 9, 13, 14)
  step = each(Step.accept(0, :earlier(hour)), Step.drive(:nagpur, :earlier(hour)))
  if hour is 8 | 14 {
    expect desk.apply(step, 14) fails Refusal.not_an_unrecorded_hour
    expect desk == before
  } else {
    desk.apply(step, 14)
    expect desk.trip.legs.last()?.start.hour == hour and desk.trip.idle_hours() == hour - 9
  }
}

test "a held offer stays through every kind of step, until the clock is past its hour" {
  (step, real_hour, ends_at) = each(
    (Step.accept(0, :now), 0, 21),
    (Step.accept(0, :earlier(2)), 5, 23),
    (Step.drive(:raipur, :now), 0, 9),
    (Step.drive(:raipur, :earlier(2)), 5, 11),
    (Step.wait_for_calls, 0, 6),
    (Step.wait_an_hour, 0, 1),
  )

  // Only a practice trip books a wait, and its made-up calls are left out here.
  var desk = desk_with(if step is :wait_for_calls | :wait_an_hour { :practice(904) } else { :real })
  desk.offers.clear()
  load = rice(:nagpur, :hyderabad, 30_000)
  desk.apply(:enter(load), 0)
  desk.apply(:enter(Load { ..load, ready_from: 50 }), 0)
  for held_until in [50, ends_at - 1, ends_at] {
    desk.apply(:enter(Load { ..load, held_until }), 0)
  }

  before = copy desk.offers
  desk.apply(step, real_hour)
  expect desk.trip.now.hour == ends_at
  expect desk.offers.filter(offer => offer.broker is not :made_up(_)) == [before[2], before[4]]
}

test "a held offer goes when it's taken or passed" {
  var desk = desk_with(:real)
  desk.apply(:enter(Load { ..rice(:nagpur, :raipur, 30_000), held_until: 100 }), 0)
  desk.apply(each(Step.accept(0, :now), Step.accept(0, :earlier(0)), Step.pass(0)), 1)
  expect desk.offers.is_empty()
}

test "ending a trip keeps just its held offers, and only if it's real" {
  mode: Mode = each(:real, :practice(904))
  var desk = desk_with(mode)
  load = rice(:nagpur, :raipur, 90_000)
  held = [Load { ..load, held_until: 100 }, Load { ..load, held_until: 0 }]
  for heard in [held[0], load, Load { ..load, ready_from: 5 }, held[1]] {
    desk.apply(:enter(heard), 0)
  }

  desk.apply(:finish, 7)
  desk.apply(:revise(desk.trip.terms.truck, 10), 7)
  expect desk.loads() == if mode == :real { held[..] } else { [] }
  expect desk.hoped_for(Forecast(desk.trip.terms), 7) == 0
  for offer in copy desk.offers {
    expect desk.apply(:accept(offer.id, :now), 7) fails Refusal.trip_over
  }
}

test "on a practice trip, the new calls have no times, and come after what's held" {
  var desk = desk_with(:practice(904))
  desk.apply(:enter(Load { ..rice(:nagpur, :raipur, 30_000), held_until: 100 }), 0)
  held = desk.offers.last()
  desk.apply(:wait_for_calls, 0)
  expect desk.offers.size > 1 and desk.offers.first() == held
  expect desk.offers[1..].all(offer => offer.id > 5 and offer.broker is :made_up(_))
  expect lanes.all.all(load => load.ready_from is none and load.held_until is none)
}
