import test_tabs { css, open_tab, role }

import ./steps { add_offer, change_setting, go_without_a_load, take_the_oranges }

with test_tabs

test "an offer from another town is charged for the empty run and the tolls to reach it" {
  tab = open_tab("/")
  add_offer(tab, "Raipur", "Cuttack", each("30000", "30,000"))
  expect tab.is_visible("290 km empty to pickup")
  expect tab.texts(css("#ledger dd"))
    == ["₹30,000", "−₹6,496", "−₹14,580", "−₹3,100", "−₹4,800", "₹1,024"]
  expect tab.is_visible("Unloaded by Wed 3 Mar, 4 pm.")
  expect tab.attribute(css(".route.way-empty"), "points") == "250,209 306,204"
}

test "a counteroffer that's agreed is recommended, and is booked at that price" {
  tab = open_tab("/")
  take_the_oranges(tab)
  change_setting(tab, "Home by 8 pm on", "2027-03-04")
  for _ in 0..4 { go_without_a_load(tab, "Wait just an hour") }

  // No later call leaves time for a load, so this one is weighed against running home empty.
  add_offer(tab, "Hyderabad", "Nagpur", "3000")
  expect tab.texts(css("#verdict h2")) == ["Counter at ₹3,500"]
  expect tab.is_visible("Below ₹3,200, you have a better choice.")
  tab.click("He agreed")
  expect tab.texts(css("#verdict h2")) == ["Take it"]
  expect tab.has_text(
    css("#verdict p"),
    "It loses ₹15,550, but on average you'd get home ₹300 better off",
  )
  tab.click("Take this load")
  expect tab.texts(css("#booked dd")) == ["−₹7,600", "₹31,100 freight, less ₹38,700 costs"]
}

test "an offer that's corrected is weighed again" {
  tab = open_tab("/")
  add_offer(tab, "Nagpur", "Mumbai", "1,00,000")
  expect tab.texts(css(".tone-take .price")) == ["₹1,00,000"]
  tab.click("Edit offer")
  tab.type("Weight, tonnes", "16.1")
  tab.click("Weigh it up")
  expect tab.texts(css("#verdict h2")) == ["Too heavy for your truck"]
  expect tab.texts(css(".tone-take .price")) == ["₹27,600"]
  tab.click("Edit offer")
  tab.type("Weight, tonnes", "16")
  tab.click("Weigh it up")
  expect tab.texts(css("#verdict h2")) == ["Take it"]
}

test "an offer that goes nowhere, or has no price, isn't added" {
  tab = open_tab("/")
  add_offer(tab, "Nagpur", "Nagpur", "9000")
  expect tab.is_visible("Choose two different towns.")
  tab.click("Cancel")
  add_offer(tab, "Nagpur", "Pune", "")
  expect tab.is_visible(role(:dialog))
  tab.press("escape")
  expect tab.count(css("li .ticket")) == 5
}

test "correcting an offer's price keeps the rest of it, and books nothing" {
  tab = open_tab("/")
  add_offer(tab, "Raipur", "Cuttack", "30000", tonnes: "7.5")
  for (label, text) in [("Goods (optional)", "Rice"), ("Price to you, ₹", "32300")] {
    tab.click("Edit offer")
    tab.type(label, text)
    tab.click("Weigh it up")
  }

  // That's ₹59.81 for each of the 540 km.
  expect tab.texts(css(".ticket[aria-pressed=true] > :not(.verdict)"))
    == ["Raipur → Cuttack", "₹32,300", "Rice, 7.5 t", "₹60 a km"]
  expect tab.count(css("li .ticket")) == 6
  expect tab.texts(css("#now dd")) == ["Nagpur", "Mon 1 Mar, 8 am"]
  expect tab.texts(css("#booked dd")) == ["₹0", "₹0 freight, less ₹0 costs"]
}

test "the owner is told when his real offer is weighed against made-up calls" {
  tab = open_tab("/")
  change_setting(tab, "Diesel, ₹ a litre", "92.01")
  add_offer(tab, "Nagpur", "Hyderabad", "26000")
  expect tab.has_text(css("#verdict"), "Another offer does better still.")
  expect tab.has_text(css(".queue"), "made-up calls")
}
