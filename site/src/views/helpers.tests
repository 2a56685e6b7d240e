// What several page tests do or read. In a test, the sample trip starts on Monday 1 March 2027.
import json
import test_tabs { BrowserTab, css, open_tab, role, wait }

import ../rules/desk { Desk }

pub fn take_the_oranges(tab: BrowserTab) {
  tab.click(css(".lane", text: "Nagpur → Hyderabad"))
  tab.click("Take this load")
}

pub fn change_setting(tab: BrowserTab, label: Str, text: Str) {
  tab.click("Costs and deadline")
  tab.type(label, text)
  tab.click("Save")
}

pub fn add_offer(
  tab: BrowserTab,
  from: Str,
  to: Str,
  price: Str,
  tonnes: Str = "15",
  ready: Str = "",
  held: Str = "",
) {
  tab.click("Add an offer")
  tab.type("Pick up in", from)
  tab.type("Drop in", to)
  tab.type("Weight, tonnes", tonnes)
  tab.type("Price to you, ₹", price)
  if not ready.is_empty() { type_time(tab, "Ready from", ready) }
  if not held.is_empty() { type_time(tab, "Held until", held) }
  tab.click("Weigh it up")
}

// `time` is written as on the page: "Wed 3 Mar, 8 am", or "Not given".
pub fn type_time(tab: BrowserTab, label: Str, time: Str) {
  (day, hour) = time.cut_text(", ")
  tab.type("{label}, day", day)
  tab.type("{label}, hour", hour else day)
}

pub fn change_time(tab: BrowserTab, label: Str, time: Str) {
  tab.click("Edit offer")
  type_time(tab, label, time)
  tab.click("Weigh it up")
}

// These three offers are for the trip of `open_real_trip`.
pub fn add_out(tab: BrowserTab) { add_offer(tab, "Hyderabad", "Pune", "24000", tonnes: "14") }

pub fn add_back(tab: BrowserTab) {
  add_offer(tab, "Pune", "Nagpur", "33000", ready: "Wed 3 Mar, 8 am", held: "Wed 3 Mar, 2 pm")
}

pub fn add_direct(tab: BrowserTab, price: Str = "24000") {
  add_offer(tab, "Hyderabad", "Nagpur", price, tonnes: "14")
}

pub fn go_without_a_load(tab: BrowserTab, move: Str) {
  if tab.is_visible("Pass on them all") { tab.click(css(".no-load")) }
  tab.click(move)
}

// `time` is when he set out, as in "Mon 1 Mar, 6 pm".
pub fn record_late(tab: BrowserTab, time: Str) {
  tab.type("Set out on", time)
  tab.click("Record it")
}

// Fills in "New trip" and starts it. What isn't given stays as the form suggests.
pub fn start_new_trip(
  tab: BrowserTab,
  town: Str = "",
  home: Str = "",
  day: Str = "",
  hour: Str = "",
  home_by: Str = "",
  is_practice: Bool? = none,
) {
  tab.click("New trip")
  for (label, text) in [
    ("The truck is empty in", town),
    ("Home is", home),
    ("Free on", day),
    ("Free from", hour),
    ("Home by 8 pm on", home_by),
  ] {
    if not text.is_empty() { tab.type(label, text) }
  }

  switch = "Make up calls for practice"
  if is_practice is some(wanted) and tab.is_checked(switch) != wanted { tab.click(switch) }
  tab.click("Start")
}

// No typical load fits a 6-tonne truck, so all that it can hope for is the empty run home, and
// every figure can be worked out by hand. From Hyderabad to Nagpur, that run costs ₹15,850.
pub fn start_small_in_hyderabad(tab: BrowserTab) {
  change_setting(tab, "Capacity, tonnes", "6")
  start_new_trip(tab, town: "Hyderabad", is_practice: false)
}

// The sample's truck on a real trip. It's empty in Hyderabad from Monday at 8 am, and has to be
// home in Nagpur by Friday, which is 60 working hours. It's now 9 am.
pub fn open_real_trip() -> BrowserTab {
  tab = open_tab("/")
  start_new_trip(tab, town: "Hyderabad", home_by: "2027-03-05", is_practice: false)
  tab
}

pub fn open_on_tuesday_at_3() -> BrowserTab {
  tab = open_real_trip()
  put_away_for(tab, 30h)
  tab
}

pub fn saved_desk(tab: BrowserTab) -> Desk {
  json.decode_saved<Desk>(tab.stored(:local, "desk") else panic("it was saved"))
}

// Opens the same real trip and offers with a wait in its books, as an earlier version could save
// it.
pub fn reopen_with_wait(tab: BrowserTab, hours: Size) {
  before = saved_desk(tab)
  var trip = copy before.trip
  trip.wait(hours)
  var desk = Desk(trip, :real)
  for offer in before.offers { desk.apply(:enter(offer.load), 0) }
  tab.store(:local, "desk", json.encode(desk))
  tab.reload()
}

// The page is out of sight meanwhile, so that it isn't woken twice a minute.
pub fn put_away_for(tab: BrowserTab, time: Duration) {
  tab.hide()
  wait(time)
  tab.show()
}

pub fn booked_and_hoped(tab: BrowserTab) -> List<Text> {
  tab.texts(css("#booked .figure, #hoped .figure"))
}

// The labels of the buttons that the card urges him to press.
pub fn highlighted(tab: BrowserTab) -> List<Text> { tab.texts(css("#decision .primary")) }

// What each row of the trip sheet is, when it was, and what it netted.
pub fn sheet_rows(tab: BrowserTab) -> List<Text> {
  tab.click(role(:tab, "Trip sheet"))
  cells = tab.texts(css("#sheet tbody td:is(:has(.leg), :nth-child(2), :nth-child(8))"))
  tab.click(role(:tab, "Offers"))
  cells.chunks(3).map(row => row.join("|"))
}
