import test_tabs { css, open_tab }

import ../rules/forecast { Forecast }
import ../rules/samples { at_home, terms_of }
import ./helpers {
  add_offer, go_without_a_load, highlighted, open_real_trip, put_away_for, reopen_with_wait,
  sheet_rows, start_new_trip, start_small_in_hyderabad, take_the_oranges,
}

with test_tabs

test "waiting moves the clock, pays the crew and lets the offers lapse" {
  tab = open_tab("/")
  before = tab.texts(css(".ticket .price"))
  go_without_a_load(tab, "Wait for the 2 pm calls")
  expect tab.texts(css("#now dd")) == ["Nagpur", "Mon 1 Mar, 2 pm"]
  expect tab.texts(css("#booked .figure")) == ["−₹900"]
  expect tab.texts(css(".ticket .price")) != before
  go_without_a_load(tab, "Wait just an hour")
  expect tab.texts(css("#deadline dd")) == ["Wed 10 Mar", "9 days 5 h to spare"]
  expect tab.is_visible("Brokers ring at 8 am and 2 pm.")
}

test "each quick press of “Wait just an hour” counts" {
  tab = open_tab("/")
  go_without_a_load(tab, "Wait just an hour")
  tab.double_click("Wait just an hour")
  expect tab.texts(css("#now dd")) == ["Nagpur", "Mon 1 Mar, 11 am"]
}

test "when the time runs out, driving home is the only move left" {
  tab = open_tab("/")
  take_the_oranges(tab)

  // Of 120 hours, the load took 21 and the way home takes 15.
  for _ in 0..7 {
    go_without_a_load(tab, "Wait for the 8 am calls")
    go_without_a_load(tab, "Wait for the 2 pm calls")
  }

  for _ in 0..3 { go_without_a_load(tab, "Wait just an hour") }
  expect not tab.is_visible("Wait just an hour")
  expect tab.texts(css(".move button")) == ["Drive home empty"]
  expect tab.texts(css(".move small")) == ["500 km in 1 day 3 h, costing ₹15,850"]
  expect tab.texts(css(".move strong")) == ["−₹15,850"]
  expect tab.texts(css("#hoped .figure")) == ["−₹15,850"]
  expect tab.texts(css("#verdict p"))
    == ["Before you're home, expect about 0 h of waiting and 500 km empty."]
  tab.click("Drive home empty")
  go_without_a_load(tab, "End the trip")
  expect tab.is_visible("Home on time: Wed 10 Mar, 8 pm")
  expect tab.is_visible("This trip lost ₹19,900")
  expect tab.texts(css("#verdict p")) == ["500 km loaded, 500 km empty and 7 days waiting"]
  expect tab.texts(css("#hoped .figure")) == ["₹0"]
}

test "pressing what's advised each time earns what the comparison says the advice earns" {
  tab = open_tab("/")
  while tab.count(css(".result")) == 0 {
    if tab.count(css(".ticket.tone-take")) > 0 {
      tab.click(css(".ticket.tone-take"))
    } else if tab.is_visible("Pass on them all") {
      tab.click(css(".no-load"))
    }

    tab.click(css("#decision .primary"))
  }

  [mine, advised, chased] = tab.texts(css(".result .figure")) else panic("there are three ways")
  expect mine == advised and mine != chased
  expect tab.texts(css("#booked .figure")) == [mine]

  tab.click("Plan the next trip")
  tab.click("Start")
  expect tab.texts(css("#booked .figure")) == ["₹0"] and tab.is_visible("Offers on the line")
}

test "the owner can drive to a town that isn't on the shortlist" {
  tab = open_tab("/")
  go_without_a_load(tab, "Show every town in reach")
  tab.click("Drive empty to Patna")
  expect tab.texts(css("#booked dd")) == ["−₹30,052", "₹0 freight, less ₹30,052 costs"]
}

test "each move shows its own cost and what's hoped for after it" {
  tab = open_tab("/")
  start_small_in_hyderabad(tab)
  expect tab.texts(css(".move"))[..2] == [
    "Drive home empty 500 km in 1 day 3 h, costing ₹15,850 −₹15,850 hoped for",
    "Wait for the 2 pm calls 5 h, costing ₹750 There's nothing to press. Your standing is booked "
      + "with your next load or run. −₹16,600 hoped for",
  ]
}

test "the best move gives the forecast's likely wait and empty run" {
  best = Forecast(terms_of(10)).best_choice(at_home).outlook
  expect (best.likely_wait(), best.likely_empty_km()) == (24, 240)

  tab = open_tab("/")
  tab.click(css(".no-load"))
  expect tab.texts(css("#verdict p"))
    == ["Before you're home, expect about 2 days of waiting and 240 km empty."]
}

test "going home is listed even when it ranks low" {
  tab = open_tab("/")
  start_new_trip(tab, town: "Delhi", home: "Kochi", home_by: "2027-03-21", is_practice: false)
  expect tab.texts(css(".move > div > :first-child"))[3..] == ["Drive home empty"]
}

test "once the clock has moved, the first of the new offers is shown" {
  tab = open_tab("/")
  go_without_a_load(tab, "Wait for the 2 pm calls")
  expect tab.attribute(css("li:first-child .ticket"), "aria-pressed") == "true"
}

test "on a real trip the wait is advised with nothing to press, so a call meanwhile is weighed" {
  tab = open_real_trip()
  expect tab.texts(css("#verdict h2")) == ["Wait for the 2 pm calls"]
  expect tab.texts(css("#hoped .figure, .move:first-child .hoped strong")) == ["₹2,145", "₹2,145"]
  buttons = tab.texts(css("#decision button"))
  expect buttons.filter(label => label.contains("Wait")) == [] and buttons.has("Drive home empty")
  expect highlighted(tab) == []
  expect tab.has_text(css(".move:first-child"), "There's nothing to press.")

  put_away_for(tab, 1h)
  add_offer(tab, "Hyderabad", "Nagpur", "30000", tonnes: "14", held: "Mon 1 Mar, 1 pm")
  expect tab.texts(css(".ticket .verdict")) == ["Take +₹8,655 against passing"]
  tab.click("Take this load")
  expect tab.texts(css("#booked .figure")) == ["₹10,650"]
}

test "a wait that's already saved on a real trip stays booked" {
  tab = open_real_trip()
  reopen_with_wait(tab, 6)
  expect tab.texts(css("#now dd")) == ["Hyderabad", "Mon 1 Mar, 2 pm"]
  expect sheet_rows(tab)[0] == "Hyderabad Waiting|Mon 1 Mar, 8 am to Mon 1 Mar, 2 pm|−₹900"
}
