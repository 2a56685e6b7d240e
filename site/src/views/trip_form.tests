import test_tabs { BrowserTab, becomes_true, css, open_tab }

import ./helpers {
  add_direct, add_offer, add_out, change_setting, go_without_a_load, open_real_trip, put_away_for,
  start_new_trip, take_the_oranges,
}

with test_tabs

test "a new trip starts anywhere in reach of home, and Undo brings back the old one" {
  tab = open_tab("/")
  take_the_oranges(tab)
  tab.click("New trip")
  tab.type("The truck is empty in", "Delhi")
  tab.type("Home is", "Jaipur")
  tab.type("Free on", "2027-04-02")
  tab.type("Free from", "1 pm")
  tab.type("Home by 8 pm on", "2027-04-02")
  tab.click("Start")
  expect tab.is_visible("At 400 km a day, you'd be home 2 h late even if you left at once.")

  tab.type("Home by 8 pm on", "2027-04-03")
  tab.click("Make up calls for practice")
  tab.click("Start")
  expect tab.texts(css("#now dd")) == ["Delhi", "Fri 2 Apr, 1 pm"]
  expect tab.texts(css("#deadline dd")) == ["Sat 3 Apr", "10 h to spare"]
  expect tab.texts(css("#booked .figure")) == ["₹0"]
  expect tab.is_visible("When a broker rings, add his offer here.")

  tab.click("Undo")
  expect tab.texts(css("#booked .figure")) == ["₹8,550"]
}

// No figure here is the sample truck's, and no two are alike.
const small_truck = [
  ("Capacity, tonnes", "9.5"),
  ("Pace, km a day", "490"),
  ("Hours to load and unload", "3"),
  ("Km a litre, loaded", "3.5"),
  ("Km a litre, empty", "7.5"),
  ("Diesel, ₹ a litre", "100.55"),
  ("Tyres and wear, ₹ a km", "2.25"),
  ("Crew and food, ₹ a day", "1200"),
]

test "a new trip keeps the owner's truck, and refuses what it can't carry" {
  set_time_limit(120s)
  tab = open_tab("/")
  tab.click("Costs and deadline")
  for (label, figure) in small_truck { tab.type(label, figure) }
  tab.click("Save")
  button = each("New trip", "Plan the next trip")
  if button == "Plan the next trip" { go_without_a_load(tab, "End the trip") }
  tab.click(button)
  tab.click("Start")

  add_offer(tab, "Nagpur", "Mumbai", "90000")
  expect tab.is_visible("It weighs 15 t, and you can carry 9.5 t. No price changes that.")
  tab.click("Costs and deadline")
  for (label, figure) in small_truck { expect tab.value(label) == figure }
}

test "a truck that's changed after a trip has ended is the next trip's" {
  tab = open_tab("/")
  go_without_a_load(tab, "End the trip")
  change_setting(tab, "Pace, km a day", "200")
  tab.click("Plan the next trip")
  tab.type("The truck is empty in", "Hyderabad")
  tab.type("Home by 8 pm on", "2027-03-02")
  tab.click("Start")
  expect tab.is_visible("At 200 km a day, you'd be home 6 h late even if you left at once.")
}

test "a new trip is offered with the last one's home, length and kind of calls" {
  tab = open_tab("/")
  start_new_trip(tab, home: "Raipur", home_by: "2027-03-04", is_practice: false)
  start_new_trip(tab)
  expect tab.texts(css("#now dd")) == ["Raipur", "Mon 1 Mar, 9 am"]
  expect tab.texts(css("#deadline dd")) == ["Thu 4 Mar", "3 days 11 h to spare"]
  expect tab.is_visible("When a broker rings, add his offer here.")
}

test "a new trip starts with the truck that another tab entered while the form was open" {
  (first, second) = (open_tab("/"), open_tab("/"))
  first.click("New trip")
  change_setting(second, "Capacity, tonnes", "9")
  expect becomes_true(1s, () => first.count(css(".ticket.tone-ruled-out")) == 5)
  first.click("Start")
  add_offer(first, "Nagpur", "Mumbai", "90000")
  expect first.is_visible("It weighs 15 t, and you can carry 9 t. No price changes that.")
}

test "a trip may last 21 days and no more, however far ahead it starts" {
  tab = open_tab("/")
  tab.click("New trip")
  tab.type("Free on", "9000-12-31")
  for day in ["9000-12-30", "9001-01-21"] {
    tab.type("Home by 8 pm on", day)
    tab.click("Start")
    expect tab.is_visible(deadline_hint)
  }

  tab.type("Home by 8 pm on", "9001-01-20")
  tab.click("Start")
  expect tab.texts(css("#deadline dd")) == ["Tue 20 Jan", "21 days to spare"]
}

test "each practice trip has its own calls" {
  tab = open_tab("/")
  var queues = Set<List<Text>>()
  for _ in 0..3 {
    start_new_trip(tab)
    queues.add(tab.texts(css(".ticket .price")))
  }

  expect queues.size > 1
}

fn suggestion(tab: BrowserTab) -> Text {
  ["The truck is empty in", "Free on", "Free from", "Home by 8 pm on"]
    .map(label => tab.value(label))
    .join(" ")
}

fn warnings(tab: BrowserTab) -> List<Text> { tab.texts(css("dialog .warning")) }

// He's home on Tuesday at 6 pm, and holds a load that was too late for that trip.
fn plan_after_a_load_home() -> BrowserTab {
  tab = open_real_trip()
  add_direct(tab)
  tab.click("Take this load")
  add_offer(tab, "Nagpur", "Pune", "60000", tonnes: "14", held: "Wed 3 Mar, 2 pm")
  expect tab.texts(css(".ticket .verdict")) == ["Home late"]
  go_without_a_load(tab, "End the trip")
  tab.click("Plan the next trip")
  tab
}

test "the next trip is suggested from when the truck is free, and is as long as the last" {
  tab = plan_after_a_load_home()
  expect suggestion(tab) == "nagpur 2027-03-02 10 2027-03-06" and warnings(tab) == []
  tab.click("Start")
  expect tab.texts(css("#now dd")) == ["Nagpur", "Tue 2 Mar, 6 pm"]
  expect tab.texts(css(".ticket .verdict")) == ["Take +₹11,242 against passing"]
}

test "a load that was too late for the last trip is still too late by the same deadline" {
  tab = plan_after_a_load_home()
  tab.type("Home by 8 pm on", "2027-03-05")
  tab.click("Start")
  expect tab.texts(css(".ticket .verdict")) == ["Home late"]
  expect tab.has_text(css("#verdict"), "you'd miss your deadline by 1 day,")
}

test "he's warned of a start before the truck is free, and can still start then" {
  tab = plan_after_a_load_home()
  tab.type("Free on", "2027-03-01")
  tab.type("Free from", "8 am")
  expect warnings(tab).size == 1 and warnings(tab)[0].contains("booked until Tue 2 Mar, 6 pm")
  tab.click("Start")
  expect tab.texts(css("#now dd")) == ["Nagpur", "Mon 1 Mar, 9 am"]
}

test "a trip that's booked until 8 pm is followed the next morning, or today if that's later" {
  (away, suggested) =
    each((0h, "pune 2027-03-03 0 2027-03-07"), (74h, "pune 2027-03-04 0 2027-03-08"))
  tab = open_real_trip()
  add_out(tab)
  tab.click("Take this load")
  put_away_for(tab, away)
  tab.click("New trip")
  expect suggestion(tab) == suggested and warnings(tab) == []
  expect tab.value("Home is") == "nagpur"
}

test "the warning is for just those real trips that start before the booked end" {
  tab = open_real_trip()
  add_out(tab)
  tab.click("Take this load")
  tab.click("New trip")
  for (day, hour, count) in [
    ("2027-03-03", "8 am", 0),
    ("2027-04-01", "8 am", 0),
    ("2027-02-01", "7 pm", 1),
    ("2027-03-02", "7 pm", 1),
  ] {
    tab.type("Free on", day)
    tab.type("Free from", hour)
    expect warnings(tab).size == count
  }

  expect warnings(tab)[0].contains("booked until Tue 2 Mar, 8 pm")
  tab.click("Make up calls for practice")
  expect warnings(tab) == []
}

test "a practice trip, or a real one with nothing booked, is followed from home and today" {
  (is_real, suggested) =
    each((false, "nagpur 2027-03-02 0 2027-03-11"), (true, "nagpur 2027-03-02 0 2027-03-06"))
  tab = if is_real { open_real_trip() } else { open_tab("/") }
  if not is_real { take_the_oranges(tab) }
  put_away_for(tab, 24h)
  tab.click("New trip")
  if not is_real { tab.click("Make up calls for practice") }
  expect suggestion(tab) == suggested and warnings(tab) == []
}

test "he's warned of a load that another tab booked while the form was open" {
  first = open_real_trip()
  add_out(first)
  second = open_tab("/")
  first.click("New trip")
  expect warnings(first) == []
  second.click("Take this load")
  expect becomes_true(1s, () => warnings(first).size == 1)
}

test "a tab that slept through a load being booked warns before it starts a trip" {
  tab = open_real_trip()
  add_out(tab)
  tab.click("Take this load")
  booked = tab.stored(:local, "desk")
  tab.click("Undo")
  tab.click("New trip")
  tab.store(:local, "desk", booked, is_heard: false)
  tab.click("Start")
  expect tab.stored(:local, "desk") == booked and warnings(tab).size == 1
}

test "a trip that's booked past the last day that one can start on suggests no day" {
  tab = open_real_trip()
  start_new_trip(tab, town: "Hyderabad", day: "9000-12-31", home_by: "9001-01-20")
  tab.click("Drive home empty")
  tab.click("New trip")
  expect tab.value("Free on") == ""
}
