import json
import test_tabs { css, open_tab }

import ../rules/forecast { Forecast }
import ../rules/leg { Spot }
import ../rules/samples { plan_of }
import ./steps { change_setting, go_without_a_load, take_the_oranges }

test "a practice trip is compared with two others from the same start" with test_tabs {
  away = begin(plan_of(10), Spot { town: :hyderabad, hour: 3 }) else panic("it's in reach")
  (fresh, forecast) = (Desk(away, 7), Forecast(away.plan))
  advised = drive(:follows_advice, fresh, forecast).booked()
  chased = drive(:chases_rates, fresh, forecast).booked()
  expect advised != chased

  tab = open_tab("/")
  tab.store(:local, "desk", json.encode(fresh))
  tab.reload()
  go_without_a_load(tab, "Drive home empty")
  go_without_a_load(tab, "End the trip")
  expect tab.texts(css(".result .figure")) == [-15_850, advised, chased].map(words.rupees)
  expect tab.texts(css("#verdict p")) == ["0 km loaded, 500 km empty and 0 h waiting"]
}

test "costs that are entered for the next trip don't change the last one's comparison"
    with test_tabs {
  tab = open_tab("/")
  take_the_oranges(tab)
  go_without_a_load(tab, "Drive home empty")
  go_without_a_load(tab, "End the trip")
  before = tab.texts(css(".result .figure"))
  change_setting(tab, "Diesel, ₹ a litre", "200")
  expect before.size == 3 and tab.texts(css(".result .figure")) == before
}
