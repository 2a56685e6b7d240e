// Where and when the next trip starts, and then what becomes of the held offers.
import test_tabs { BrowserTab, becomes_true, css, open_tab }

import ./helpers {
  add_back, add_direct, add_offer, add_out, booked_and_hoped, go_without_a_load,
  open_on_tuesday_at_3, open_real_trip, put_away_for, record_late, sheet_rows, start_new_trip,
  take_the_oranges,
}

with test_tabs

test "a new trip is offered with the last one's home, length and kind of calls" {
  tab = open_tab("/")
  start_new_trip(tab, home: "Raipur", home_by: "2027-03-04", is_practice: false)
  start_new_trip(tab)
  expect tab.texts(css("#now dd")) == ["Raipur", "Mon 1 Mar, 9 am"]
  expect tab.texts(css("#deadline dd")) == ["Thu 4 Mar", "3 days 11 h to spare"]
  expect tab.is_visible("When a broker rings, add his offer here.")
}

fn suggestion(tab: BrowserTab) -> Text {
  ["The truck is empty in", "Free on", "Free from", "Home by 8 pm on"]
    .map(label => tab.value(label))
    .join(" ")
}

fn warnings(tab: BrowserTab) -> List<Text> { tab.texts(css("dialog .warning")) }

// He's home on Tuesday at 6 pm, and holds a load that was too late for that trip.
fn plan_after_a_load_home() -> BrowserTab {
  tab = open_real_trip()
  add_direct(tab)
  tab.click("Take this load")
  add_offer(tab, "Nagpur", "Pune", "60000", tonnes: "14", held: "Wed 3 Mar, 2 pm")
  expect tab.texts(css(".ticket .verdict")) == ["Home late"]
  go_without_a_load(tab, "End the trip")
  tab.click("Plan the next trip")
  tab
}

test "the next trip is suggested from when the truck is free, and is as long as the last" {
  tab = plan_after_a_load_home()
  expect suggestion(tab) == "nagpur 2027-03-02 10 2027-03-06" and warnings(tab) == []
  tab.click("Start")
  expect tab.texts(css("#now dd")) == ["Nagpur", "Tue 2 Mar, 6 pm"]
  expect tab.texts(css(".ticket .verdict")) == ["Take +₹11,242 against passing"]
}

test "a load that was too late for the last trip is still too late by the same deadline" {
  tab = plan_after_a_load_home()
  tab.type("Home by 8 pm on", "2027-03-05")
  tab.click("Start")
  expect tab.texts(css(".ticket .verdict")) == ["Home late"]
  expect tab.has_text(css("#verdict"), "you'd miss your deadline by 1 day,")
}

test "he's warned of a start before the truck is free, and can still start then" {
  tab = plan_after_a_load_home()
  tab.type("Free on", "2027-03-01")
  tab.type("Free from", "8 am")
  expect warnings(tab).size == 1 and warnings(tab)[0].contains("booked until Tue 2 Mar, 6 pm")
  tab.click("Start")
  expect tab.texts(css("#now dd")) == ["Nagpur", "Mon 1 Mar, 9 am"]
}

test "a trip that's booked until 8 pm is followed the next morning, or today if that's later" {
  (away, suggested) =
    each((0h, "pune 2027-03-03 0 2027-03-07"), (74h, "pune 2027-03-04 0 2027-03-08"))
  tab = open_real_trip()
  add_out(tab)
  tab.click("Take this load")
  put_away_for(tab, away)
  tab.click("New trip")
  expect suggestion(tab) == suggested and warnings(tab) == []
  expect tab.value("Home is") == "nagpur"
}

test "the next trip is suggested from the end of a load that was recorded late" {
  tab = open_on_tuesday_at_3()
  add_out(tab)
  record_late(tab, "Mon 1 Mar, 6 pm")
  tab.click("New trip")
  expect suggestion(tab) == "pune 2027-03-03 9 2027-03-07" and warnings(tab) == []
  tab.type("Free from", "4 pm")
  expect warnings(tab).size == 1 and warnings(tab)[0].contains("booked until Wed 3 Mar, 5 pm")
}

test "the warning is for just those real trips that start before the booked end" {
  tab = open_real_trip()
  add_out(tab)
  tab.click("Take this load")
  tab.click("New trip")
  for (day, hour, count) in [
    ("2027-03-03", "8 am", 0),
    ("2027-04-01", "8 am", 0),
    ("2027-02-01", "7 pm", 1),
    ("2027-03-02", "7 pm", 1),
  ] {
    tab.type("Free on", day)
    tab.type("Free from", hour)
    expect warnings(tab).size == count
  }

  expect warnings(tab)[0].contains("booked until Tue 2 Mar, 8 pm")
  tab.click("Make up calls for practice")
  expect warnings(tab) == []
}

test "a practice trip, or a real one with nothing booked, is followed from home and today" {
  (is_real, suggested) =
    each((false, "nagpur 2027-03-02 0 2027-03-11"), (true, "nagpur 2027-03-02 0 2027-03-06"))
  tab = if is_real { open_real_trip() } else { open_tab("/") }
  if not is_real { take_the_oranges(tab) }
  put_away_for(tab, 24h)
  tab.click("New trip")
  if not is_real { tab.click("Make up calls for practice") }
  expect suggestion(tab) == suggested and warnings(tab) == []
}

test "a new trip is compared only with the one that it replaces" {
  tab = open_real_trip()
  add_direct(tab)
  tab.click("Take this load")
  go_without_a_load(tab, "End the trip")
  tab.click("Plan the next trip")
  tab.click("Start")
  tab.click("New trip")
  expect suggestion(tab) == "nagpur 2027-03-01 0 2027-03-05" and warnings(tab) == []
}

test "he's warned of a load that another tab booked while the form was open" {
  first = open_real_trip()
  add_out(first)
  second = open_tab("/")
  first.click("New trip")
  expect warnings(first) == []
  second.click("Take this load")
  expect becomes_true(1s, () => warnings(first).size == 1)
}

test "a tab that slept through a load being booked warns before it starts a trip" {
  tab = open_real_trip()
  add_out(tab)
  tab.click("Take this load")
  booked = tab.stored(:local, "desk")
  tab.click("Undo")
  tab.click("New trip")
  tab.store(:local, "desk", booked, is_heard: false)
  tab.click("Start")
  expect tab.stored(:local, "desk") == booked and warnings(tab).size == 1
}

test "a trip that's booked past the last day that one can start on suggests no day" {
  tab = open_real_trip()
  start_new_trip(tab, town: "Hyderabad", day: "9000-12-31", home_by: "9001-01-20")
  tab.click("Drive home empty")
  tab.click("New trip")
  expect tab.value("Free on") == ""
}

fn add_soon(tab: BrowserTab) {
  add_offer(tab, "Hyderabad", "Nagpur", "24000", tonnes: "14", held: "Mon 1 Mar, 2 pm")
}

fn queue(tab: BrowserTab) -> List<Text> {
  tab.texts(css("li .ticket > :is(.lane, .price, .verdict)")).chunks(3).map(row => row.join("|"))
}

test "a held offer comes along and is weighed afresh, and one Undo brings back the whole queue" {
  tab = open_real_trip()
  add_out(tab)
  add_back(tab)
  before = tab.stored(:local, "desk")
  start_new_trip(tab, town: "Pune")
  expect tab.is_visible("1 held offer came along, and none was left behind.")
  expect queue(tab) == ["Pune → Nagpur|₹33,000|Take +₹3,452 against passing"]
  expect booked_and_hoped(tab) == ["₹0", "₹3,280"]

  tab.click("Undo")
  expect tab.texts(css("#now .figure")) == ["Hyderabad"]
  expect tab.texts(css(".ticket .stamp")) == ["Take", "Next"]
  expect tab.stored(:local, "desk") == before
}

test "an offer that's held until the very hour of the start comes along, in its old place" {
  tab = open_real_trip()
  add_back(tab)
  add_soon(tab)
  start_new_trip(tab, town: "Hyderabad", hour: "2 pm")
  expect tab.is_visible("2 held offers came along, and none was left behind.")
  expect queue(tab) == [
    "Pune → Nagpur|₹33,000|Pass −₹12,173 against passing",
    "Hyderabad → Nagpur|₹24,000|Take +₹3,591 against passing",
  ]
}

test "an offer whose hold ends before the start is left behind" {
  tab = open_real_trip()
  add_back(tab)
  add_soon(tab)
  start_new_trip(tab, town: "Hyderabad", hour: "3 pm")
  expect tab.is_visible("1 held offer came along, and 1 was left behind.")
  expect tab.texts(css(".ticket .lane")) == ["Pune → Nagpur"]
  expect booked_and_hoped(tab) == ["₹0", "₹1,509"]
}

test "an offer that was too late for one trip is kept over a reload, and taken on the next" {
  tab = open_real_trip()
  start_new_trip(tab, town: "Nagpur", home_by: "2027-03-02")
  add_offer(
    tab,
    "Nagpur",
    "Pune",
    "48000",
    tonnes: "14",
    ready: "Wed 3 Mar, 8 am",
    held: "Wed 3 Mar, 2 pm",
  )
  expect tab.texts(css(".ticket .verdict")) == ["Home late"]
  go_without_a_load(tab, "End the trip")
  tab.reload()
  expect tab.is_visible("1 held offer is kept for the next trip.")
  expect booked_and_hoped(tab) == ["₹0", "₹0"]

  tab.click("Plan the next trip")
  tab.type("Home by 8 pm on", "2027-03-10")
  tab.click("Start")
  expect tab.is_visible("1 held offer came along, and none was left behind.")
  expect queue(tab) == ["Nagpur → Pune|₹48,000|Take +₹826 against passing"]
  tab.click("Take this load")
  expect tab.texts(css("#booked .figure")) == ["₹18,130"]
}

test "an offer comes along once and at its agreed price, however often he starts again" {
  tab = open_real_trip()
  add_back(tab)
  tab.click("He agreed")
  for _ in 0..2 { start_new_trip(tab, town: "Hyderabad") }
  expect queue(tab) == ["Pune → Nagpur|₹47,000|Take +₹291 against passing"]
}

test "an offer that he took or passed doesn't come back, and nothing is said of it" {
  tab = open_real_trip()
  add_out(tab)
  add_soon(tab)
  add_back(tab)
  tab.click("Pass")
  tab.click(css(".lane", text: "Hyderabad → Nagpur"))
  tab.click("Take this load")
  start_new_trip(tab, town: "Hyderabad", day: "2027-03-01", hour: "8 am", home_by: "2027-03-05")
  expect queue(tab) == [] and tab.texts(css("#booked .figure")) == ["₹0"]
  expect not tab.screen().lower_ascii().contains("held")
}

test "nothing comes to or from a practice trip" {
  tab = open_real_trip()
  add_back(tab)
  start_new_trip(tab, town: "Hyderabad", is_practice: true)
  expect tab.is_visible("No held offer came along, and 1 was left behind.")
  for i in 1..=queue(tab).size {
    tab.click(css("li:nth-child({i}) .ticket"))
    expect tab.has_text(css("#verdict"), "a practice call")
  }

  add_back(tab)
  tab.reload()
  start_new_trip(tab, town: "Hyderabad", is_practice: false)
  expect queue(tab) == [] and not tab.screen().contains("left behind")
}

test "an offer keeps its times when the new trip starts on another day" {
  set_time_limit(120s)
  (day, home_by, stamp) =
    each(("2027-03-04", "2027-03-08", "Take"), ("2027-02-01", "2027-02-05", "Home late"))

  tab = open_real_trip()
  add_offer(tab, "Pune", "Nagpur", "60000", ready: "Tue 2 Mar, 7 pm", held: "Thu 4 Mar, 2 pm")
  start_new_trip(tab, town: "Pune", day: day, home_by: home_by)
  tab.reload()
  expect tab.texts(css(".ticket .time"))
    == ["Ready from Tue 2 Mar, 7 pm", "Held until Thu 4 Mar, 2 pm"]
  expect tab.texts(css(".ticket .stamp")) == [stamp]

  // It's loaded at once. The 710 km cost ₹19,170, the tolls ₹2,900 and the 28 hours ₹4,200.
  if stamp == "Take" {
    tab.click("Take this load")
    tab.reload()
    expect sheet_rows(tab)[0]
      == "Pune → Nagpur Goods, 15 t|Thu 4 Mar, 8 am to Sat 6 Mar, 12 pm|₹33,730"
  }
}

test "a hold that has run out since the new trip's start comes along, out of reach" {
  tab = open_real_trip()
  add_soon(tab)
  put_away_for(tab, 8h)
  start_new_trip(tab, town: "Hyderabad")
  expect queue(tab) == ["Hyderabad → Nagpur|₹24,000|Can't reach"]
}

test "an offer that another tab passed while the form was open doesn't come back" {
  first = open_real_trip()
  add_soon(first)
  add_back(first)
  second = open_tab("/")
  first.click("New trip")
  second.click("Pass")
  expect becomes_true(1s, () => queue(first).size == 1)
  first.click("Start")
  expect first.texts(css(".ticket .lane")) == ["Pune → Nagpur"]
}

test "a tab that slept through an offer being passed doesn't bring it along" {
  tab = open_real_trip()
  add_back(tab)
  tab.click("Pass")
  passed = tab.stored(:local, "desk")
  tab.click("Undo")
  tab.store(:local, "desk", passed, is_heard: false)
  start_new_trip(tab, town: "Hyderabad")
  expect tab.stored(:local, "desk") == passed and not tab.screen().contains("came along")
  tab.click("Start")
  expect queue(tab) == []
}
