import json
import test_tabs { css, open_tab }

import ../rules/drivers { Driver }
import ../rules/forecast { Forecast }
import ../rules/leg { Spot }
import ../rules/samples { fresh_trip, terms_of }
import ../rules/terms { Terms }
import ../rules/truck { Truck }
import ./helpers {
  add_back, add_out, booked_and_hoped, change_setting, go_without_a_load, open_real_trip,
  take_the_oranges,
}

test "a practice trip is compared with two others from the same start" with test_tabs {
  away = fresh_trip(terms_of(10), from: Spot { town: :hyderabad, hour: 3 })
  (fresh, forecast) = (Desk(away, :practice(7)), Forecast(away.terms))
  advised = drive(:follows_advice, fresh, forecast).booked()
  chased = drive(:chases_rates, fresh, forecast).booked()
  expect advised != chased

  tab = open_tab("/")
  tab.store(:local, "desk", json.encode(fresh))
  tab.reload()
  go_without_a_load(tab, "Drive home empty")
  go_without_a_load(tab, "End the trip")
  expect tab.texts(css(".result .figure")) == [-15_850, advised, chased].map(words.rupees)
  expect tab.texts(css("#verdict p")) == ["0 km loaded, 500 km empty and 0 h waiting"]
}

test "costs that are entered for the next trip don't change the last one's comparison"
    with test_tabs {
  tab = open_tab("/")
  take_the_oranges(tab)
  go_without_a_load(tab, "Drive home empty")
  go_without_a_load(tab, "End the trip")
  before = tab.texts(css(".result .figure"))
  change_setting(tab, "Diesel, ₹ a litre", "200")
  expect before.size == 3 and tab.texts(css(".result .figure")) == before
}

test "a trip is compared only on the terms that all of it was driven on" with test_tabs {
  set_time_limit(120s)
  (label, text, terms) = each(
    ("Diesel, ₹ a litre", "80", Terms { ..terms_of(10), truck: Truck { diesel_price: 80.0 } }),
    ("Home by 8 pm on", "2027-03-07", terms_of(7)),
  )
  changed = each("before", "during", "after")

  tab = open_tab("/")
  if changed == "before" { change_setting(tab, label, text) }
  take_the_oranges(tab)
  if changed == "during" { change_setting(tab, label, text) }
  go_without_a_load(tab, "Drive home empty")
  go_without_a_load(tab, "End the trip")
  if changed == "after" { change_setting(tab, label, text) }

  shown = tab.texts(css(".result .figure"))
  match changed {
    "before" => expect shown[1..] == other_two(terms)
    "after" => expect shown[1..] == other_two(terms_of(10))
    else => expect shown.is_empty()
  }
}

// What the two drivers make of the sample's calls.
fn other_two(terms: Terms) -> List<Text> {
  fresh = Desk(fresh_trip(terms), :practice(904))
  Driver.all.map(driver => words.rupees(drive(driver, fresh, Forecast(terms)).booked()))
}

test "the card says how many held offers are kept, and nothing advises on them" with test_tabs {
  set_time_limit(120s)
  (count, said) = each(
    (0, ""),
    (1, "1 held offer is kept for the next trip."),
    (2, "2 held offers are kept for the next trip."),
  )

  tab = open_real_trip()
  for _ in 0..count { add_back(tab) }
  go_without_a_load(tab, "Drive home empty")
  add_out(tab)
  go_without_a_load(tab, "End the trip")
  tab.reload()
  expect tab.texts(css("#kept")).join("") == said
  expect tab.count(css(".ticket, .stamp, .route:not(.way-driven)")) == 0
  expect tab.texts(css(".town.named")) == ["Nagpur"]
  expect booked_and_hoped(tab) == ["−₹16,000", "₹0"]
}
