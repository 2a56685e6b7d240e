import test_tabs { css, open_tab }

import ./helpers { add_offer, go_without_a_load, start_new_trip }

test "the queue says that calls are made up just when they are, however the trip began"
    with test_tabs {
  set_time_limit(120s)
  kind = each("sample", "practice", "real")
  tab = open_tab("/")
  if kind != "sample" { start_new_trip(tab, is_practice: kind == "practice") }
  go_without_a_load(
    tab,
    if kind == "real" { "Drive empty to Raipur" } else { "Wait for the 2 pm calls" },
  )
  add_offer(tab, "Nagpur", "Hyderabad", "26000")
  tab.reload()
  expect tab.has_text(css(".queue"), "made-up calls") == (kind != "real")
}
