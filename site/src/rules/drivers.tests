import ./leg { Spot }
import ./samples { at_home, fresh_trip, in_hyderabad, rice, terms_of }
import ./terms { Days, Terms }
import ./towns { Town }
import ./truck { Truck }

fn many_trips(driver: Driver, forecast: Forecast) -> List<Trip> {
  fresh = fresh_trip(forecast.terms)
  List.filled_by(2000, seed => drive(driver, Desk(fresh, :practice(u32(seed))), forecast))
}

fn average(trips: [Trip], figure: fn(Trip) -> Int) -> F64 {
  F64(trips.sum(figure)) / F64(trips.size)
}

test "trips that follow the advice average what the forecast says" {
  set_time_limit(120s)
  forecast = Forecast(terms_of(10))
  hoped = forecast.at(at_home) else panic("it starts at home")
  trips = many_trips(:follows_advice, forecast)

  // Each margin is three or four standard errors.
  expect (average(trips, each => each.booked()) - hoped.profit).abs() < 1000.0
  expect (average(trips, each => each.idle_hours()) - hoped.idle_hours).abs() < 1.0
  expect (average(trips, each => each.km(:empty)) - hoped.empty_km).abs() < 20.0
}

test "following the advice earns more than chasing the highest rate" {
  set_time_limit(120s)
  forecast = Forecast(terms_of(10))
  advised = average(many_trips(:follows_advice, forecast), each => each.booked())
  chased = average(many_trips(:chases_rates, forecast), each => each.booked())
  expect advised > chased + 10_000.0
}

test "any truck can be driven home from anywhere in reach" (
  driver: Driver,
  truck: Truck,
  town: Town,
  days: Days,
  seed: u32,
) {
  set_time_limit(120s)
  terms = Terms { ..terms_of(days), truck }
  fresh = trip.begin(terms, Spot { town, hour: 0 }) else return
  done = drive(driver, Desk(fresh, :practice(seed)), Forecast(terms))
  expect done.now.town == :nagpur and done.now.hour <= days * 12
  expect done.km(:loaded) + done.km(:empty) <= days * truck.pace
}

test "the rate chaser takes the best rate a km that's allowed, and not the biggest price" {
  var queue = Desk(fresh_trip(terms_of(10)), :real)
  queue.apply(:enter(rice(:nagpur, :mumbai, 50 * 800)), 0)
  queue.apply(:enter(rice(:nagpur, :hyderabad, 60 * 500)), 0)
  queue.apply(:enter(rice(:nagpur, :hyderabad, 70 * 500, tonnes: 20.0)), 0)
  expect chasing_step(queue) == :accept(1, :now)
}

test "with no load, the rate chaser waits for one round of calls before he goes home or stops" {
  // No made-up load fits this truck.
  terms = Terms { ..terms_of(10), truck: Truck { capacity: 6.0 } }
  away = fresh_trip(terms, from: in_hyderabad)
  done = drive(:chases_rates, Desk(away, :practice(904)), Forecast(away.terms))
  expect done.legs.map(stretch => (stretch.end.town, stretch.end.hour))
    == [(:hyderabad, 6), (:nagpur, 21), (:nagpur, 24)]
}
