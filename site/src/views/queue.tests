import test_tabs { css, open_tab }

import ./steps { add_offer, go_without_a_load }

test "the queue says that calls are made up just when they are, however the trip began"
    with test_tabs {
  set_time_limit(120s)
  kind = each("sample", "practice", "real")
  tab = open_tab("/")
  if kind != "sample" {
    tab.click("New trip")
    if kind == "real" { tab.click("Make up calls for practice") }
    tab.click("Start")
  }

  go_without_a_load(
    tab,
    if kind == "real" { "Drive empty to Raipur" } else { "Wait for the 2 pm calls" },
  )
  add_offer(tab, "Nagpur", "Hyderabad", "26000")
  tab.reload()
  expect tab.has_text(css(".queue"), "made-up calls") == (kind != "real")
}
