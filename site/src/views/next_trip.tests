// What becomes of held offers when a new trip starts.
import test_tabs { BrowserTab, becomes_true, css, open_tab }

import ./helpers {
  add_back, add_offer, add_out, booked_and_hoped, go_without_a_load, open_real_trip, put_away_for,
  sheet_rows, start_new_trip,
}

with test_tabs

fn add_soon(tab: BrowserTab) {
  add_offer(tab, "Hyderabad", "Nagpur", "24000", tonnes: "14", held: "Mon 1 Mar, 2 pm")
}

fn queue(tab: BrowserTab) -> List<Text> {
  tab.texts(css("li .ticket > :is(.lane, .price, .verdict)")).chunks(3).map(row => row.join("|"))
}

test "a held offer comes along and is weighed afresh, and one Undo brings back the whole queue" {
  tab = open_real_trip()
  add_out(tab)
  add_back(tab)
  before = tab.stored(:local, "desk")
  start_new_trip(tab, town: "Pune")
  expect tab.is_visible("1 held offer came along, and none was left behind.")
  expect queue(tab) == ["Pune → Nagpur|₹33,000|Take +₹3,452 against passing"]
  expect booked_and_hoped(tab) == ["₹0", "₹3,280"]

  tab.click("Undo")
  expect tab.texts(css("#now .figure")) == ["Hyderabad"]
  expect tab.texts(css(".ticket .stamp")) == ["Take", "Next"]
  expect tab.stored(:local, "desk") == before
}

test "an offer that's held until the very hour of the start comes along, in its old place" {
  tab = open_real_trip()
  add_back(tab)
  add_soon(tab)
  start_new_trip(tab, town: "Hyderabad", hour: "2 pm")
  expect tab.is_visible("2 held offers came along, and none was left behind.")
  expect queue(tab) == [
    "Pune → Nagpur|₹33,000|Pass −₹12,173 against passing",
    "Hyderabad → Nagpur|₹24,000|Take +₹3,591 against passing",
  ]
}

test "an offer whose hold ends before the start is left behind" {
  tab = open_real_trip()
  add_back(tab)
  add_soon(tab)
  start_new_trip(tab, town: "Hyderabad", hour: "3 pm")
  expect tab.is_visible("1 held offer came along, and 1 was left behind.")
  expect tab.texts(css(".ticket .lane")) == ["Pune → Nagpur"]
  expect booked_and_hoped(tab) == ["₹0", "₹1,509"]
}

test "an offer that was too late for one trip is kept over a reload, and taken on the next" {
  tab = open_real_trip()
  start_new_trip(tab, town: "Nagpur", home_by: "2027-03-02")
  add_offer(
    tab,
    "Nagpur",
    "Pune",
    "48000",
    tonnes: "14",
    ready: "Wed 3 Mar, 8 am",
    held: "Wed 3 Mar, 2 pm",
  )
  expect tab.texts(css(".ticket .verdict")) == ["Home late"]
  go_without_a_load(tab, "End the trip")
  tab.reload()
  expect tab.is_visible("1 held offer is kept for the next trip.")
  expect booked_and_hoped(tab) == ["₹0", "₹0"]

  tab.click("Plan the next trip")
  tab.type("Home by 8 pm on", "2027-03-10")
  tab.click("Start")
  expect tab.is_visible("1 held offer came along, and none was left behind.")
  expect queue(tab) == ["Nagpur → Pune|₹48,000|Take +₹826 against passing"]
  tab.click("Take this load")
  expect tab.texts(css("#booked .figure")) == ["₹18,130"]
}

test "an offer comes along once and at its agreed price, however often he starts again" {
  tab = open_real_trip()
  add_back(tab)
  tab.click("He agreed")
  for _ in 0..2 { start_new_trip(tab, town: "Hyderabad") }
  expect queue(tab) == ["Pune → Nagpur|₹47,000|Take +₹291 against passing"]
}

test "an offer that he took or passed doesn't come back, and nothing is said of it" {
  tab = open_real_trip()
  add_out(tab)
  add_soon(tab)
  add_back(tab)
  tab.click("Pass")
  tab.click(css(".lane", text: "Hyderabad → Nagpur"))
  tab.click("Take this load")
  start_new_trip(tab, town: "Hyderabad", day: "2027-03-01", hour: "8 am", home_by: "2027-03-05")
  expect queue(tab) == [] and tab.texts(css("#booked .figure")) == ["₹0"]
  expect not tab.screen().lower_ascii().contains("held")
}

test "nothing comes to or from a practice trip" {
  tab = open_real_trip()
  add_back(tab)
  start_new_trip(tab, town: "Hyderabad", is_practice: true)
  expect tab.is_visible("No held offer came along, and 1 was left behind.")
  for i in 1..=queue(tab).size {
    tab.click(css("li:nth-child({i}) .ticket"))
    expect tab.has_text(css("#verdict"), "a practice call")
  }

  add_back(tab)
  tab.reload()
  start_new_trip(tab, town: "Hyderabad", is_practice: false)
  expect queue(tab) == [] and not tab.screen().contains("left behind")
}

test "an offer keeps its times when the new trip starts on another day" {
  set_time_limit(120s)
  (day, home_by, stamp) =
    each(("2027-03-04", "2027-03-08", "Take"), ("2027-02-01", "2027-02-05", "Home late"))

  tab = open_real_trip()
  add_offer(tab, "Pune", "Nagpur", "60000", ready: "Tue 2 Mar, 7 pm", held: "Thu 4 Mar, 2 pm")
  start_new_trip(tab, town: "Pune", day: day, home_by: home_by)
  tab.reload()
  expect tab.texts(css(".ticket .time"))
    == ["Ready from Tue 2 Mar, 7 pm", "Held until Thu 4 Mar, 2 pm"]
  expect tab.texts(css(".ticket .stamp")) == [stamp]

  // It's loaded at once. The 710 km cost ₹19,170, the tolls ₹2,900 and the 28 hours ₹4,200.
  if stamp == "Take" {
    tab.click("Take this load")
    tab.reload()
    expect sheet_rows(tab)[0]
      == "Pune → Nagpur Goods, 15 t|Thu 4 Mar, 8 am to Sat 6 Mar, 12 pm|₹33,730"
  }
}

test "a hold that has run out since the new trip's start comes along, out of reach" {
  tab = open_real_trip()
  add_soon(tab)
  put_away_for(tab, 8h)
  start_new_trip(tab, town: "Hyderabad")
  expect queue(tab) == ["Hyderabad → Nagpur|₹24,000|Can't reach"]
}

test "an offer that another tab passed while the form was open doesn't come back" {
  first = open_real_trip()
  add_soon(first)
  add_back(first)
  second = open_tab("/")
  first.click("New trip")
  second.click("Pass")
  expect becomes_true(1s, () => queue(first).size == 1)
  first.click("Start")
  expect first.texts(css(".ticket .lane")) == ["Pune → Nagpur"]
}

test "a tab that slept through an offer being passed doesn't bring it along" {
  tab = open_real_trip()
  add_back(tab)
  tab.click("Pass")
  passed = tab.stored(:local, "desk")
  tab.click("Undo")
  tab.store(:local, "desk", passed, is_heard: false)
  start_new_trip(tab, town: "Hyderabad")
  expect tab.stored(:local, "desk") == passed and not tab.screen().contains("came along")
  tab.click("Start")
  expect queue(tab) == []
}
