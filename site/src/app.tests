import test_tabs { becomes_true, css, open_blank_tab, open_tab, role, wait }

import ./views/helpers {
  add_offer, change_setting, go_without_a_load, record_late, reopen_with_wait, sheet_rows,
  start_new_trip, start_small_in_hyderabad, take_the_oranges,
}

with test_tabs

test "the sample queue recommends a modest load over the highest rate" {
  tab = open_tab("/")
  expect tab.texts(css(".ticket .price")) == ["₹59,000", "₹39,100", "₹27,600", "₹50,150", "₹33,150"]
  expect tab.texts(css(".ticket .rate"))
    == ["₹60 a km", "₹55 a km", "₹55 a km", "₹51 a km", "₹41 a km"]
  expect tab.texts(css(".ticket .stamp")) == ["Pass", "Too heavy", "Take", "Pass", "Counter"]
  expect tab.texts(css("#booked dd")) == ["₹0", "₹0 freight, less ₹0 costs"]
}

test "README.md's example comes out as shown, on any date and at any hour" {
  set_time_limit(120s)

  // That's 1 March at 9 am and 11:59 pm, New Year's Eve at 7:30 pm, and a leap day at 3 am.
  wait(each(0h, 14h + 59m, 24h * 305 + 10h + 30m, 24h * 365 - 6h))
  tab = open_tab("/")
  start_small_in_hyderabad(tab)
  add_offer(tab, "Pune", "Mumbai", "30000", tonnes: "5")
  expect tab.texts(css("#verdict h2")) == ["Counter at ₹34,500"]
  expect tab.texts(css("#balance strong")) == ["+₹5,806", "−₹25,920", "−₹15,850"]
  expect tab.texts(css(".ticket .edge")) == ["−₹4,264 against passing"]
  expect tab.is_visible("Below ₹34,264, you have a better choice.")

  tab.click("He agreed")
  expect tab.texts(css("#verdict h2")) == ["Take it"]
  tab.click("Take this load")
  expect sheet_rows(tab).any(row => row.starts_with("Pune → Mumbai Goods, 5 t|"))
}

test "the dates are the owner's own, wherever he is" {
  // The test's clock says 9 am on 1 March in UTC.
  (zone_name, first, last) = each(
    ("Asia/Kolkata", "Mon 1 Mar, 8 am", "Wed 10 Mar"),
    ("Pacific/Honolulu", "Sun 28 Feb, 8 am", "Tue 9 Mar"),
  )
  tab = open_blank_tab()
  tab.set_time_zone(zone_name)
  tab.visit("/")
  expect tab.texts(css("#now dd")) == ["Nagpur", first]
  expect tab.texts(css("#deadline .figure")) == [last]
}

test "a real trip says how far its clock is behind the owner's own" {
  // It's 2:30 pm in India, and the way home takes 15 of the trip's 120 hours.
  tab = open_blank_tab()
  tab.set_time_zone("Asia/Kolkata")
  tab.visit("/")
  start_small_in_hyderabad(tab)
  expect tab.has_text(css("#behind"), "The trip's clock is 7 h behind the real one")
  expect tab.texts(css("#deadline dd")) == ["Wed 10 Mar", "8 days 2 h to spare"]
  reopen_with_wait(tab, 12)
  expect tab.count(css("#behind")) == 0

  tab.hide()
  wait(24h * 9)
  tab.show()
  expect tab.has_text(css("#behind"), "you'd be home 10 h late even if you left at once.")
  record_late(tab, "Tue 2 Mar, 8 am")
  go_without_a_load(tab, "End the trip")
  expect tab.count(css("#behind")) == 0
}

test "a practice trip takes no notice of the real clock" {
  tab = open_tab("/")
  before = tab.texts(css("main"))
  tab.hide()
  wait(24h * 30)
  tab.show()
  expect tab.texts(css("main")) == before
}

test "a trip outlasts a reload" {
  tab = open_tab("/")
  expect tab.is_visible("This is a sample trip.")
  change_setting(tab, "Crew and food, ₹ a day", "2400")
  take_the_oranges(tab)
  before = tab.texts(css("main"))
  tab.reload()
  expect tab.texts(css("main")) == before
  expect tab.texts(css("#booked .figure")) == ["₹7,500"]
  expect not tab.is_visible("This is a sample trip.")
}

test "two tabs share one trip, and neither can undo the other's step" {
  (first, second) = (open_tab("/"), open_tab("/"))
  first.click("Pass")
  take_the_oranges(second)
  expect becomes_true(1s, () => first.texts(css("#booked .figure")) == ["₹8,550"])
  expect first.is_disabled("Undo")
}

test "a tab that slept through another's step doesn't erase it" {
  tab = open_tab("/")
  take_the_oranges(tab)
  booked = tab.stored(:local, "desk")
  tab.click("Undo")

  tab.store(:local, "desk", booked, is_heard: false)
  tab.click("Pass")
  tab.reload()
  expect tab.texts(css("#booked .figure")) == ["₹8,550"]
}

test "nothing that a sleepy tab does is saved over a trip that it hasn't seen" {
  set_time_limit(120s)
  tab = open_tab("/")
  change_setting(tab, "Capacity, tonnes", "9")
  unseen = tab.stored(:local, "desk")
  change_setting(tab, "Capacity, tonnes", "16")

  tab.store(:local, "desk", unseen, is_heard: false)
  match each("step", "move", "offer", "costs", "trip", "undo") {
    "step" => tab.click("Take this load")
    "move" => go_without_a_load(tab, "Wait just an hour")
    "offer" => add_offer(tab, "Nagpur", "Pune", "30000")
    "costs" => change_setting(tab, "Pace, km a day", "500")
    "trip" => start_new_trip(tab)
    else => tab.click("Undo")
  }

  expect tab.stored(:local, "desk") == unseen and tab.is_disabled("Undo")
  expect tab.texts(css(".stamp")) == List.filled(5, "Too heavy")
  expect tab.is_visible("The trip has moved on, so that can't be done now.")
}

test "a tab shows the newest trip as it wakes, and keeps an offer that it had to refuse" {
  tab = open_tab("/")
  take_the_oranges(tab)
  booked = tab.stored(:local, "desk")
  tab.click("Undo")
  unbooked = tab.stored(:local, "desk")

  tab.hide()
  tab.store(:local, "desk", booked, is_heard: false)
  tab.show()
  expect tab.texts(css("#booked .figure")) == ["₹8,550"]

  tab.store(:local, "desk", unbooked, is_heard: false)
  add_offer(tab, "Nagpur", "Pune", "30000")
  tab.click("Weigh it up")
  expect tab.texts(css(".ticket .price")).last() == "₹30,000"
}

test "a saved trip that breaks the rules isn't believed" {
  tab = open_tab("/")
  take_the_oranges(tab)
  text = tab.stored(:local, "desk") else panic("it was saved")
  tab.store(:local, "desk", text.replace(`"days":10`, `"days":2`))
  tab.reload()
  expect tab.has_text(role(:alert), "couldn't be read")
  expect tab.texts(css("#booked .figure")) == ["₹0"]

  take_the_oranges(tab)
  expect tab.texts(css("#booked .figure")) == ["₹8,550"]
  expect tab.stored(:local, "desk.unread") == text.replace(`"days":10`, `"days":2`)
}

test "a saved queue in which two offers share an id isn't believed" {
  tab = open_tab("/")
  tab.click("Pass")
  text = tab.stored(:local, "desk") else panic("it was saved")
  tab.store(:local, "desk", text.replace(`"id":2`, `"id":1`))
  tab.reload()
  expect tab.has_text(role(:alert), "couldn't be read")
}

test "the page still works when nothing can be saved" {
  tab = open_tab("/")
  tab.set_storage_full(true)
  take_the_oranges(tab)
  expect tab.texts(css("#booked .figure")) == ["₹8,550"]
}

test "steps that couldn't be saved are kept, and saved once there's room" {
  tab = open_tab("/")
  tab.click("Pass")
  tab.set_storage_full(true)
  take_the_oranges(tab)
  tab.hide()
  tab.show()
  go_without_a_load(tab, "Wait just an hour")
  tab.set_storage_full(false)
  go_without_a_load(tab, "Wait just an hour")
  tab.reload()
  expect tab.texts(css("#booked .figure")) == ["₹8,250"]
}

test "every screen fits a phone" {
  tab = open_tab("/")
  tab.resize(360, 740)
  expect not tab.overflows_horizontally(css("html"))
  take_the_oranges(tab)
  for screen in Screen.all {
    tab.click(role(:tab, screen.label))
    expect not tab.overflows_horizontally(css("html"))
  }
}

test "no run of clicks and typing makes the page panic" {
  set_time_limit(120s)
  tab = open_tab("/")
  tab.run_random_steps(150)
}
