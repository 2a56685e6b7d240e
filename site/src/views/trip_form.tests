import test_tabs { BrowserTab, becomes_true, css, open_tab }

import ./helpers { add_offer, change_setting, go_without_a_load, start_new_trip, take_the_oranges }

with test_tabs

test "a new trip starts anywhere in reach of home, and Undo brings back the old one" {
  tab = open_tab("/")
  take_the_oranges(tab)
  tab.click("New trip")
  tab.type("The truck is empty in", "Delhi")
  tab.type("Home is", "Jaipur")
  tab.type("Free on", "2027-04-02")
  tab.type("Free from", "1 pm")
  tab.type("Home by 8 pm on", "2027-04-02")
  tab.click("Start")
  expect tab.is_visible("At 400 km a day, you'd be home 2 h late even if you left at once.")

  tab.type("Home by 8 pm on", "2027-04-03")
  tab.click("Make up calls for practice")
  tab.click("Start")
  expect tab.texts(css("#now dd")) == ["Delhi", "Fri 2 Apr, 1 pm"]
  expect tab.texts(css("#deadline dd")) == ["Sat 3 Apr", "10 h to spare"]
  expect tab.texts(css("#booked .figure")) == ["₹0"]
  expect tab.is_visible("When a broker rings, add his offer here.")

  tab.click("Undo")
  expect tab.texts(css("#booked .figure")) == ["₹8,550"]
}

// No figure here is the sample truck's, and no two are alike.
const small_truck = [
  ("Capacity, tonnes", "9.5"),
  ("Pace, km a day", "490"),
  ("Hours to load and unload", "3"),
  ("Km a litre, loaded", "3.5"),
  ("Km a litre, empty", "7.5"),
  ("Diesel, ₹ a litre", "100.55"),
  ("Tyres and wear, ₹ a km", "2.25"),
  ("Crew and food, ₹ a day", "1200"),
]

test "a new trip keeps the owner's truck, and refuses what it can't carry" {
  set_time_limit(120s)
  tab = open_tab("/")
  tab.click("Costs and deadline")
  for (label, figure) in small_truck { tab.type(label, figure) }
  tab.click("Save")
  button = each("New trip", "Plan the next trip")
  if button == "Plan the next trip" { go_without_a_load(tab, "End the trip") }
  tab.click(button)
  tab.click("Start")

  add_offer(tab, "Nagpur", "Mumbai", "90000")
  expect tab.is_visible("It weighs 15 t, and you can carry 9.5 t. No price changes that.")
  tab.click("Costs and deadline")
  for (label, figure) in small_truck { expect tab.value(label) == figure }
}

test "a truck that's changed after a trip has ended is the next trip's" {
  tab = open_tab("/")
  go_without_a_load(tab, "End the trip")
  change_setting(tab, "Pace, km a day", "200")
  tab.click("Plan the next trip")
  tab.type("The truck is empty in", "Hyderabad")
  tab.type("Home by 8 pm on", "2027-03-02")
  tab.click("Start")
  expect tab.is_visible("At 200 km a day, you'd be home 6 h late even if you left at once.")
}

test "a new trip starts with the truck that another tab entered while the form was open" {
  (first, second) = (open_tab("/"), open_tab("/"))
  first.click("New trip")
  change_setting(second, "Capacity, tonnes", "9")
  expect becomes_true(1s, () => first.count(css(".ticket.tone-ruled-out")) == 5)
  first.click("Start")
  add_offer(first, "Nagpur", "Mumbai", "90000")
  expect first.is_visible("It weighs 15 t, and you can carry 9 t. No price changes that.")
}

test "a trip may last 21 days and no more, however far ahead it starts" {
  tab = open_tab("/")
  tab.click("New trip")
  tab.type("Free on", "9000-12-31")
  for day in ["9000-12-30", "9001-01-21"] {
    tab.type("Home by 8 pm on", day)
    tab.click("Start")
    expect tab.is_visible(deadline_hint)
  }

  tab.type("Home by 8 pm on", "9001-01-20")
  tab.click("Start")
  expect tab.texts(css("#deadline dd")) == ["Tue 20 Jan", "21 days to spare"]
}

test "each practice trip has its own calls" {
  tab = open_tab("/")
  var queues = Set<List<Text>>()
  for _ in 0..3 {
    start_new_trip(tab)
    queues.add(tab.texts(css(".ticket .price")))
  }

  expect queues.size > 1
}
