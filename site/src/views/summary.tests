import test_tabs { css, open_tab }

import ./helpers {
  add_offer, booked_and_hoped, change_setting, go_without_a_load, open_real_trip,
  start_small_in_hyderabad,
}

test "an offer is only hoped for until it's taken, and is then only booked" with test_tabs {
  tab = open_tab("/")
  start_small_in_hyderabad(tab)
  expect booked_and_hoped(tab) == ["₹0", "−₹15,850"]

  // It costs ₹24,194 to fetch and carry, and the run home from Mumbai costs ₹25,920.
  add_offer(tab, "Pune", "Mumbai", "60000", tonnes: "5")
  expect booked_and_hoped(tab) == ["₹0", "₹9,886"]

  // The hour that he has stood since 8 am costs ₹150.
  tab.click("Take this load")
  expect booked_and_hoped(tab) == ["₹35,656", "−₹25,920"]
  tab.click("Drive home empty")
  expect booked_and_hoped(tab) == ["₹9,736", "₹0"]
}

test "the page says when no typical load fits the truck" with test_tabs {
  tab = if each(true, false) { open_real_trip() } else { open_tab("/") }
  change_setting(tab, "Capacity, tonnes", "6.9")
  expect tab.texts(css("#hoped .warning"))
    == ["No typical load fits your truck, so its offers are compared with running home empty."]
  change_setting(tab, "Capacity, tonnes", "7")
  expect tab.count(css("#hoped .warning")) == 0
}

test "a finished trip has no offers to warn about" with test_tabs {
  tab = open_tab("/")
  change_setting(tab, "Capacity, tonnes", "6.9")
  go_without_a_load(tab, "End the trip")
  expect tab.count(css("#hoped .warning")) == 0
}
