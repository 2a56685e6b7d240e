import json
import test_tabs { BrowserTab, css, open_tab, role, wait }

import ../rules/samples { rice }
import ./helpers {
  add_back, add_offer, add_out, change_setting, change_time, go_without_a_load, open_real_trip,
  reopen_with_wait, saved_desk, start_new_trip, take_the_oranges, type_time,
}

with test_tabs

test "an offer from another town is charged for the empty run and the tolls to reach it" {
  tab = open_tab("/")
  add_offer(tab, "Raipur", "Cuttack", each("30000", "30,000"))
  expect tab.is_visible("290 km empty to pickup")
  expect tab.texts(css("#ledger dd"))
    == ["₹30,000", "−₹6,496", "−₹14,580", "−₹3,100", "−₹4,800", "₹1,024"]
  expect tab.is_visible("Unloaded by Wed 3 Mar, 4 pm.")
  expect tab.attribute(css(".route.way-empty"), "points") == "250,209 306,204"
}

test "a counteroffer that's agreed is recommended, and is booked at that price" {
  tab = open_tab("/")
  take_the_oranges(tab)
  change_setting(tab, "Home by 8 pm on", "2027-03-04")
  for _ in 0..4 { go_without_a_load(tab, "Wait just an hour") }

  // No later call leaves time for a load, so this one is weighed against running home empty.
  add_offer(tab, "Hyderabad", "Nagpur", "3000")
  expect tab.texts(css("#verdict h2")) == ["Counter at ₹3,500"]
  expect tab.is_visible("Below ₹3,200, you have a better choice.")
  tab.click("He agreed")
  expect tab.texts(css("#verdict h2")) == ["Take it"]
  expect tab.has_text(
    css("#verdict p"),
    "It loses ₹15,550, but on average you'd get home ₹300 better off",
  )
  tab.click("Take this load")
  expect tab.texts(css("#booked dd")) == ["−₹7,600", "₹31,100 freight, less ₹38,700 costs"]
}

test "an offer that's corrected is weighed again" {
  tab = open_tab("/")
  add_offer(tab, "Nagpur", "Mumbai", "1,00,000")
  expect tab.texts(css(".tone-take .price")) == ["₹1,00,000"]
  tab.click("Edit offer")
  tab.type("Weight, tonnes", "16.1")
  tab.click("Weigh it up")
  expect tab.texts(css("#verdict h2")) == ["Too heavy for your truck"]
  expect tab.texts(css(".tone-take .price")) == ["₹27,600"]
  tab.click("Edit offer")
  tab.type("Weight, tonnes", "16")
  tab.click("Weigh it up")
  expect tab.texts(css("#verdict h2")) == ["Take it"]
}

test "an offer that goes nowhere, or has no price, isn't added" {
  tab = open_tab("/")
  add_offer(tab, "Nagpur", "Nagpur", "9000")
  expect tab.is_visible("Choose two different towns.")
  tab.click("Cancel")
  add_offer(tab, "Nagpur", "Pune", "")
  expect tab.is_visible(role(:dialog))
  tab.press("escape")
  expect tab.count(css("li .ticket")) == 5
}

test "correcting an offer's price keeps the rest of it, and books nothing" {
  tab = open_tab("/")
  add_offer(tab, "Raipur", "Cuttack", "30000", tonnes: "7.5")
  for (label, text) in [("Goods (optional)", "Rice"), ("Price to you, ₹", "32300")] {
    tab.click("Edit offer")
    tab.type(label, text)
    tab.click("Weigh it up")
  }

  // That's ₹59.81 for each of the 540 km.
  expect tab.texts(css(".ticket[aria-pressed=true] > :not(.verdict)"))
    == ["Raipur → Cuttack", "₹32,300", "Rice, 7.5 t", "₹60 a km"]
  expect tab.count(css("li .ticket")) == 6
  expect tab.texts(css("#now dd")) == ["Nagpur", "Mon 1 Mar, 8 am"]
  expect tab.texts(css("#booked dd")) == ["₹0", "₹0 freight, less ₹0 costs"]
}

test "the owner is told when his real offer is weighed against made-up calls" {
  tab = open_tab("/")
  change_setting(tab, "Diesel, ₹ a litre", "92.01")
  add_offer(tab, "Nagpur", "Hyderabad", "26000")
  expect tab.has_text(css("#verdict"), "Another offer does better still.")
  expect tab.has_text(css(".queue"), "made-up calls")
}

test "loading times show in the queue and on the card, outlast an edit, and can be cleared" {
  tab = open_real_trip()
  add_back(tab)
  tab.click("Edit offer")
  tab.type("Price to you, ₹", "34000")
  tab.click("Weigh it up")
  tab.reload()
  times: List<Text> = ["Ready from Wed 3 Mar, 8 am", "Held until Wed 3 Mar, 2 pm"]
  expect tab.texts(css(".ticket .time")) == times and tab.texts(css("#verdict .time")) == times

  // The deadline is 8 pm on Friday, which is the same working hour.
  change_time(tab, "Held until", "Sat 6 Mar, 8 am")
  change_time(tab, "Ready from", "Not given")
  expect tab.texts(css(".ticket .time")) == ["Held until Sat 6 Mar, 8 am"]
}

test "a loading time is one of 21 days and 12 hours, on a practice trip too" {
  tab = open_tab("/")
  add_offer(tab, "Nagpur", "Pune", "30000", ready: "Mon 1 Mar, 8 am", held: "Sun 21 Mar, 7 pm")
  expect tab.texts(css(".ticket .time"))
    == ["Ready from Mon 1 Mar, 8 am", "Held until Sun 21 Mar, 7 pm"]
  tab.click("Edit offer")
  expect tab.count(css("dialog option")) == 2 * 21 + 2 * (1 + 21 + 1 + 12)
}

test "the form refuses half a time, and a hold that ends too soon" {
  tab = open_real_trip()
  reopen_with_wait(tab, 2)
  add_back(tab)
  before = tab.stored(:local, "desk")
  tab.click("Edit offer")
  for (ready, held, problem) in [
    ("Wed 3 Mar, Not given", "Not given", "Give “Ready from” both a day and an hour, or neither."),
    ("Not given, 8 am", "Not given", "Give “Ready from” both a day and an hour, or neither."),
    ("Not given", "Wed 3 Mar, Not given", "Give “Held until” both a day and an hour, or neither."),
    ("Not given", "Not given, 8 am", "Give “Held until” both a day and an hour, or neither."),
    ("Wed 3 Mar, 4 pm", "Wed 3 Mar, 3 pm", "“Held until” can't be before “Ready from”."),
    (
      "Not given",
      "Mon 1 Mar, 9 am",
      "“Held until” can't be before the trip's clock, which says Mon 1 Mar, 10 am.",
    ),
  ] {
    type_time(tab, "Ready from", ready)
    type_time(tab, "Held until", held)
    tab.click("Weigh it up")
    expect tab.texts(css("dialog .alert")) == [problem] and tab.stored(:local, "desk") == before
  }

  for label in ["Ready from", "Held until"] { type_time(tab, label, "Mon 1 Mar, 10 am") }
  tab.click("Weigh it up")
  expect tab.texts(css(".ticket .time"))
    == ["Ready from Mon 1 Mar, 10 am", "Held until Mon 1 Mar, 10 am"]
}

test "the form says when an offer that isn't held will lapse, and it does" {
  tab = open_real_trip()
  add_offer(tab, "Pune", "Nagpur", "33000", ready: "Wed 3 Mar, 8 am")
  tab.click("Edit offer")
  expect tab.has_text(
    role(:dialog),
    "Without “Held until”, an offer leaves the queue at your next load, run or wait.",
  )
  tab.click("Cancel")
  go_without_a_load(tab, "Drive home empty")
  expect tab.count(css("li .ticket")) == 0
}

test "a time that's outside the trip's 21 days is shown, and outlasts an edit" {
  tab = open_real_trip()
  var desk = saved_desk(tab)
  desk.apply(:enter(Load { ..rice(:pune, :nagpur, 33_000), ready_from: -13, held_until: 266 }), 0)
  tab.store(:local, "desk", json.encode(desk))
  tab.reload()
  times: List<Text> = ["Ready from Sat 27 Feb, 7 pm", "Held until Tue 23 Mar, 10 am"]
  expect tab.texts(css(".ticket .time")) == times

  tab.click("Edit offer")
  expect tab.count(css("dialog option")) == 2 * 21 + 2 * (1 + 22 + 1 + 12)
  type_time(tab, "Ready from", "Tue 2 Mar, 8 am")
  type_time(tab, "Ready from", "Sat 27 Feb, 7 pm")
  tab.type("Price to you, ₹", "34000")
  tab.click("Weigh it up")
  expect tab.texts(css(".ticket .price")) == ["₹34,000"]
  expect tab.texts(css(".ticket .time")) == times
}

const wednesday: List<Text> = ["Ready from Wed 3 Mar, 8 am", "Held until Wed 3 Mar, 2 pm"]

fn choose_wednesday(tab: BrowserTab) {
  type_time(tab, "Ready from", "Wed 3 Mar, 8 am")
  type_time(tab, "Held until", "Wed 3 Mar, 2 pm")
}

fn fill_in_from_pune(tab: BrowserTab) {
  tab.click("Add an offer")
  tab.type("Pick up in", "Pune")
  tab.type("Weight, tonnes", "15")
  tab.type("Price to you, ₹", "60000")
}

test "an offer isn't saved once another tab has started a trip on another day" {
  (first, second) = (open_real_trip(), open_tab("/"))
  fill_in_from_pune(first)
  choose_wednesday(first)
  start_new_trip(second, town: "Pune", day: "2027-03-04", home_by: "2027-03-12")
  wait(1s)
  first.click("Weigh it up")
  expect first.texts(css(".ticket .time")) == [] and saved_desk(first).offers.is_empty()
  expect first.texts(css("dialog .alert"))
    == ["The trip was changed in another tab. Cancel, and open it again."]
}

test "an offer is saved with its dates if another tab has only taken a load" {
  (first, second) = (open_real_trip(), open_tab("/"))
  fill_in_from_pune(first)
  choose_wednesday(first)
  add_out(second)
  second.click("Take this load")
  wait(1s)
  first.click("Weigh it up")
  expect first.texts(css(".ticket .time")) == wednesday
}

test "whatever trip another tab starts, an offer gets the dates that he chose, or isn't saved" {
  set_time_limit(120s)
  (day, is_undone) =
    each(("2027-02-27", false), ("2027-03-01", false), ("2027-03-02", false), ("2027-03-02", true))
  chooses_first = each(true, false)

  (first, second) = (open_real_trip(), open_tab("/"))
  fill_in_from_pune(first)
  if chooses_first { choose_wednesday(first) }
  start_new_trip(second, town: "Pune", day: day, home_by: "2027-03-12")
  wait(1s)
  if not chooses_first { choose_wednesday(first) }
  if is_undone {
    second.click("Undo")
    wait(1s)
  }

  first.click("Weigh it up")
  is_saved = not saved_desk(first).offers.is_empty()
  expect first.texts(css(".ticket .time")) == if is_saved { wednesday[..] } else { [] }
  expect is_saved == (day == "2027-03-01" or is_undone)
}

test "an edit is saved after another tab starts a trip only if that has the same first day" {
  (day, problems, price): (Str, List<Text>, Str) = each(
    ("2027-03-02", ["This was changed in another tab. Cancel, and open it again."], "₹33,000"),
    ("2027-03-01", [], "₹34,000"),
  )

  (first, second) = (open_real_trip(), open_tab("/"))
  add_back(first)
  first.click("Edit offer")
  first.type("Price to you, ₹", "34000")
  wait(1s)
  start_new_trip(second, town: "Pune", day: day, home_by: "2027-03-06")
  wait(1s)
  first.click("Weigh it up")
  expect first.texts(css("dialog .alert")) == problems
  expect first.texts(css(".ticket .price")) == [price]
  expect first.texts(css(".ticket .time")) == wednesday
}
