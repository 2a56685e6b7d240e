import test_tabs { css, open_tab, role }

import ./helpers {
  add_offer, change_setting, go_without_a_load, open_real_trip, put_away_for, reopen_with_wait,
  start_small_in_hyderabad, take_the_oranges,
}

with test_tabs

test "the sheet lists every leg, joins the waits and adds them all up" {
  tab = open_tab("/")
  add_offer(tab, "Raipur", "Cuttack", "30000")
  tab.click("Take this load")
  go_without_a_load(tab, "Wait just an hour")
  go_without_a_load(tab, "Wait for the 8 am calls")
  tab.click(role(:tab, "Trip sheet"))
  expect tab.texts(css("#sheet tbody td")).chunks(8).map(cells => cells.join("|")) == [
    "Nagpur → Raipur Empty|Mon 1 Mar, 8 am to Mon 1 Mar, 5 pm|290 km|₹0|₹6,496|₹1,300|₹1,350|−₹9,146",
    "Raipur → Cuttack Goods, 15 t|Mon 1 Mar, 5 pm to Wed 3 Mar, 4 pm|540 km|₹30,000|₹14,580|₹1,800|₹3,450|₹10,170",
    "Cuttack Waiting|Wed 3 Mar, 4 pm to Wed 3 Mar, 8 pm|0 km|₹0|₹0|₹0|₹600|−₹600",
    "Total Booked only|Mon 1 Mar, 8 am to Wed 3 Mar, 8 pm|830 km|₹30,000|₹21,076|₹3,100|₹5,400|₹424",
  ]
  expect tab.texts(css("#booked .figure")) == ["₹424"]

  // 166 litres at ₹92, then ₹3,320 of wear, ₹3,100 of tolls and 25 hours at ₹150.
  expect tab.has_text(
    css("#sheet .alert"),
    "the 830 km home would cost ₹25,442, and the trip would end at −₹25,018.",
  )
}

test "the sheet can be copied once something is booked" {
  tab = open_tab("/")
  tab.click(role(:tab, "Trip sheet"))
  expect tab.is_visible("Nothing is booked yet. Take a load, and it shows here.")
  expect tab.is_disabled("Copy as a message")
  tab.click(role(:tab, "Offers"))
  take_the_oranges(tab)
  tab.click(role(:tab, "Trip sheet"))
  tab.click("Copy as a message")
  expect tab.copied() == """
    Trip sheet for a practice trip: home to Nagpur by Wed 10 Mar, 8 pm

    Nagpur → Hyderabad (Oranges, 14 t), 500 km
    Mon 1 Mar, 8 am to Tue 2 Mar, 5 pm
    Freight ₹27,600, diesel and wear ₹13,500, tolls ₹2,400, crew ₹3,150, net ₹8,550

    Total (Booked only), 500 km
    Mon 1 Mar, 8 am to Tue 2 Mar, 5 pm
    Freight ₹27,600, diesel and wear ₹13,500, tolls ₹2,400, crew ₹3,150, net ₹8,550

    You aren't home yet. With no more loads, the 500 km home would cost ₹15,850, and the trip would end at −₹7,300.
    """
}

test "a copied sheet has the heading, the figures and the warning of the one on screen" {
  set_time_limit(120s)
  (is_real, is_home) = (each(false, true), each(false, true))
  tab = open_tab("/")
  if is_real { start_small_in_hyderabad(tab) }
  add_offer(tab, "Raipur", "Cuttack", "30000", tonnes: "5")
  tab.click("Take this load")
  if is_home { go_without_a_load(tab, "Drive home empty") }
  tab.click(role(:tab, "Trip sheet"))
  tab.click("Copy as a message")

  text = tab.copied() else panic("it was copied")
  shown = tab.texts(css("#sheet :is(h2, td:not(:first-child), .leg > *, .alert)"))
  expect shown.filter(part => not text.contains(part)) == []
  expect text.contains("practice") != is_real and text.contains("aren't home") != is_home
}

test "what the trip would end at counts the unrecorded pay, and is what driving home then books" {
  set_time_limit(120s)

  // At ₹1,000 a day, the hours aren't all paid alike: the run home from hour 13 gets ₹1,250.
  (day_rate, run, end, counting) = each(
    ("1800", "₹15,850", "−₹17,800", ", counting ₹1,950 of unrecorded pay for the crew"),
    ("1000", "₹14,850", "−₹15,933", ", counting ₹1,083 of unrecorded pay for the crew"),
    ("0", "₹13,600", "−₹13,600", ""),
  )

  tab = open_real_trip()
  change_setting(tab, "Crew and food, ₹ a day", day_rate)
  put_away_for(tab, 24h)
  tab.click(role(:tab, "Trip sheet"))
  expect tab.texts(css("#sheet .alert")) == [
    "You aren't home yet. With no more loads, the 500 km home would cost {run}, and the trip would end at {end}{counting}.",
  ]

  tab.click(role(:tab, "Offers"))
  tab.click("Drive home empty")
  expect tab.texts(css("#booked .figure")) == [end]
}

test "a copied sheet counts the unrecorded pay too, and keeps it out of the total" {
  tab = open_real_trip()
  reopen_with_wait(tab, 2)
  put_away_for(tab, 24h)
  tab.click(role(:tab, "Trip sheet"))
  tab.click("Copy as a message")
  expect tab.copied() is some(text)
    and text.ends_with(
      "net −₹300\n\nYou aren't home yet. With no more loads, the 500 km home would cost ₹15,850, and the "
        + "trip would end at −₹17,800, counting ₹1,650 of unrecorded pay for the crew."
    )
}
