import ./samples { at_home, terms_of }
import ./truck { Truck }

fn outlook_at(forecast: Forecast, town: Town, hour: Size) -> Outlook {
  forecast.at(Spot { town, hour }) else panic("home is out of reach")
}

test "with just enough time to get home, the outlook is the empty run" {
  forecast = Forecast(terms_of(3))
  expect outlook_at(forecast, :hyderabad, 21) == Outlook { profit: -15_850.0, empty_km: 500.0 }
  expect forecast.choices(Spot { town: :hyderabad, hour: 21 }).map(each => each.move)
    == [:drive(:nagpur)]
  expect forecast.at(Spot { town: :hyderabad, hour: 22 }) is none
  expect outlook_at(forecast, :nagpur, 36) == Outlook {}
}

test "with one round of calls left, the outlook is the average worked out by hand" {
  // Only the seeds to Nagpur fit the time. They cost ₹19,050 to haul, and pay ₹27,600, ₹24,000 or
  // ₹20,400. If none of the three is offered, the truck runs home empty.
  forecast = Forecast(terms_of(2))
  no_call = 0.85 * 0.85 * 0.85
  profit = 0.15 * 8550.0 + 0.85 * 0.15 * 4950.0 + 0.85 * 0.85 * 0.15 * 1350.0 - no_call * 15_850.0
  found = outlook_at(forecast, :hyderabad, 0)
  expect (found.profit - profit).abs() < 0.001
  expect (found.empty_km - no_call * 500.0).abs() < 0.001
  expect found.idle_hours == 0.0

  // With a round more, it waits six hours whenever the first round brings nothing.
  earlier = outlook_at(Forecast(terms_of(3)), :hyderabad, 6)
  expect (earlier.idle_hours - no_call * 6.0).abs() < 0.001
  expect (earlier.empty_km - no_call * no_call * 500.0).abs() < 0.001
}

test "a truck that can carry nothing is best left at home" {
  forecast = Forecast(Terms { ..terms_of(5), truck: Truck { capacity: 1.0 } })
  expect forecast.choices(at_home).first() == Choice { move: :finish, outlook: Outlook {} }
}

type FewDays = Int where 1 <= it <= 4

test "there's an outlook just where home is in reach, and none is worse than running home" (
  truck: Truck,
  home: Town,
  days: FewDays,
) {
  terms = Terms { ..terms_of(days), truck, home }
  forecast = Forecast(terms)
  for hour in 0..=terms.deadline() + 1 {
    for town in Town.all {
      spot = Spot { town, hour }
      expect (forecast.at(spot) is not none) == terms.can_get_home(spot)
      if forecast.at(spot) is some(outlook) {
        expect outlook.rupees() >= terms.way_home(spot).profit()
      }
    }
  }
}
