// How a real trip follows the real clock.
import test_tabs { BrowserTab, css, role, wait }

import ./views/helpers {
  add_offer, booked_and_hoped, change_setting, change_time, go_without_a_load, open_real_trip,
  put_away_for, record_late, reopen_with_wait, saved_desk, sheet_rows, start_new_trip,
}

with test_tabs

const trip_start = "Mon 1 Mar, 8 am"

// All that the page advises, which leaves out what's booked and the ways to record things late.
fn all_advice(tab: BrowserTab) -> List<Text> {
  var shown = List<Text>()
  for ticket in ["li:first-child .ticket", "li:last-child .ticket", ".no-load"] {
    tab.click(css(ticket))
    shown.append(tab.texts(css("#now, #deadline, #hoped, .queue, #decision > :not(#late)")))
    shown.push("{tab.count(css(".route"))} routes on the map")
  }

  shown
}

test "a load that's taken on Tuesday leaves no time for one that needed Monday" {
  tab = open_real_trip()
  put_away_for(tab, 24h)
  add_offer(tab, "Hyderabad", "Pune", "45000", tonnes: "14")
  tab.click("Take this load")
  expect sheet_rows(tab) == [
    "Hyderabad Waiting|Mon 1 Mar, 8 am to Tue 2 Mar, 9 am|−₹1,950",
    "Hyderabad → Pune Goods, 14 t|Tue 2 Mar, 9 am to Wed 3 Mar, 8 pm|₹24,130",
    "Total Booked only|Mon 1 Mar, 8 am to Wed 3 Mar, 8 pm|₹22,180",
  ]
  expect tab.texts(css("#booked .figure")) == ["₹22,180"]

  add_offer(tab, "Pune", "Nagpur", "33000")
  expect tab.texts(css(".ticket .verdict")) == ["Home late"]
  expect tab.has_text(css("#verdict"), "you'd miss your deadline by 4 h,")

  tab.click("Undo")
  tab.click("Undo")
  expect tab.texts(css("#booked .figure")) == ["₹0"] and sheet_rows(tab) == []
  expect tab.texts(css(".ticket .price")) == ["₹45,000"]
}

test "whatever he sets out on starts now, after a paid wait that the same Undo takes back" {
  set_time_limit(120s)

  // That's Monday at 9 am, Monday night, and Tuesday at 11:20 am.
  (away, start) = each((0h, 1), (14h, 12), (26h + 20m, 16))
  tab = open_real_trip()
  add_offer(tab, "Hyderabad", "Nagpur", "25000")
  put_away_for(tab, away)
  before = tab.stored(:local, "desk")
  for button in ["Take this load", "Drive home empty"] {
    if button == "Take this load" { tab.click(button) } else { go_without_a_load(tab, button) }
    legs = saved_desk(tab).trip.legs
    expect legs.map(stretch => stretch.start)
      == [0, start].map(hour => Spot { town: :hyderabad, hour })
    expect legs[0].cost() == start * 150
    tab.click("Undo")
    expect tab.stored(:local, "desk") == before
  }
}

test "with no time to spare, the only move is to drive home, and ending the trip books no wait" {
  tab = open_real_trip()
  put_away_for(tab, 80h)
  expect tab.texts(css(".move"))
    == ["Drive home empty 500 km in 1 day 3 h, costing ₹15,850 −₹15,850 hoped for"]
  expect tab.texts(css("#now dd")) == ["Hyderabad", "Thu 4 Mar, 5 pm"]
  expect tab.texts(css("#deadline dd")) == ["Fri 5 Mar", "0 h to spare"]
  expect booked_and_hoped(tab) == ["₹0", "−₹15,850"]

  tab.click("Drive home empty")
  expect sheet_rows(tab) == [
    "Hyderabad Waiting|Mon 1 Mar, 8 am to Thu 4 Mar, 5 pm|−₹6,750",
    "Hyderabad → Nagpur Empty|Thu 4 Mar, 5 pm to Fri 5 Mar, 8 pm|−₹15,850",
    "Total Booked only|Mon 1 Mar, 8 am to Fri 5 Mar, 8 pm|−₹22,600",
  ]

  put_away_for(tab, 72h)
  tab.click("End the trip")
  expect booked_and_hoped(tab) == ["−₹22,600", "₹0"]
  expect tab.texts(css("#now dd")) == ["Nagpur", "Fri 5 Mar, 8 pm"]
}

test "the page advises just what it would if he had recorded his wait until now" {
  set_time_limit(120s)

  // That's Monday at 9 am, Monday night, Tuesday at 11:20 am, and Thursday at 9 am and 5 pm.
  (away, hours) = each((0h, 1), (14h, 12), (26h + 20m, 16), (72h, 37), (80h, 45))
  tab = open_real_trip()
  add_offer(tab, "Hyderabad", "Nagpur", "24000")
  add_offer(tab, "Hyderabad", "Pune", "45000")
  put_away_for(tab, away)
  unrecorded = all_advice(tab)

  reopen_with_wait(tab, hours)
  expect tab.texts(css("#booked .figure")) != ["₹0"]
  expect unrecorded == all_advice(tab)
}

test "once home is out of reach, he's told to leave, and can only record things late" {
  tab = open_real_trip()
  put_away_for(tab, 96h)
  expect tab.has_text(css("#behind"), "you'd be home 4 h late even if you left at once.")
  expect tab.texts(css("#deadline dd")) == ["Fri 5 Mar", "4 h late at best"]
  expect tab.texts(css("#verdict h2")) == ["Leave for home at once"]
  expect tab.texts(css("#decision button")) == ["Record it"]
  expect tab.texts(css("#hoped .figure")) == ["−₹15,850"]

  add_offer(tab, "Hyderabad", "Nagpur", "12000", tonnes: "14")
  expect tab.texts(css(".ticket .verdict")) == ["Home late"]
  expect tab.has_text(css("#verdict"), "you'd miss your deadline by 10 h,")
  expect tab.texts(css("#decision button")) == ["Pass", "Edit offer", "Record it"]
  expect tab.texts(css("#hoped .figure")) == ["−₹15,850"]

  tab.click(css(".no-load"))
  record_late(tab, trip_start)
  expect tab.texts(css("#booked .figure")) == ["−₹15,850"]
  expect tab.texts(css("#now dd")) == ["Nagpur", "Fri 5 Mar, 9 am"]
}

test "a later deadline brings home back in reach, and an earlier one is missed by the real clock" {
  tab = open_real_trip()
  put_away_for(tab, 96h)
  change_setting(tab, "Home by 8 pm on", "2027-03-01")
  expect tab.is_visible("At 400 km a day, you'd be home 4 days 4 h late even if you left at once.")
  tab.type("Home by 8 pm on", "2027-03-06")
  tab.click("Save")
  expect tab.texts(css("#deadline dd")) == ["Sat 6 Mar", "8 h to spare"]
  expect tab.texts(css("#booked .figure")) == ["₹0"]

  // He has stood for 49 hours.
  tab.click("Drive home empty")
  expect tab.texts(css("#booked .figure")) == ["−₹23,200"]
}

test "a truck at home isn't late, however long ago the deadline was" {
  tab = open_real_trip()
  record_late(tab, trip_start)
  put_away_for(tab, each(24h * 6, 24h * 400))
  expect tab.texts(css("#deadline dd")) == ["Fri 5 Mar", "You're home"]
  expect not tab.has_text(css("#behind"), "late")
  expect tab.has_text(css("#behind"), "Ending the trip doesn't book it.")
  expect tab.texts(css(".move")) == ["End the trip You're home, and the costs stop. ₹0 hoped for"]
  tab.click("End the trip")
  expect tab.texts(css("#booked .figure")) == ["−₹15,850"]

  // A finished trip no longer follows the real clock.
  expect tab.texts(css("#deadline dd")) == ["Fri 5 Mar", "3 days 9 h to spare"]
}

test "on Tuesday, an offer is weighed from Tuesday" {
  tab = open_real_trip()
  put_away_for(tab, 24h)
  expect tab.texts(css("#deadline dd")) == ["Fri 5 Mar", "2 days 8 h to spare"]
  expect booked_and_hoped(tab) == ["₹0", "₹474"]

  add_offer(tab, "Hyderabad", "Pune", "36000", tonnes: "14")
  expect tab.texts(css(".ticket .verdict")) == ["Pass −₹7,448 against passing"]
  expect tab.is_visible("Below ₹43,448, you have a better choice.")
  expect tab.texts(css(".counteroffer .figure")) == ["₹43,500"]
  expect tab.is_visible("Unloaded by Wed 3 Mar, 8 pm.")
}

test "time that passes changes an open offer's verdict, and books nothing" {
  tab = open_real_trip()
  add_offer(tab, "Hyderabad", "Nagpur", "12000", tonnes: "14")
  expect tab.texts(css(".ticket .verdict")) == ["Pass −₹9,195 against passing"]
  before = tab.stored(:local, "desk")
  put_away_for(tab, 72h)
  expect tab.texts(css(".ticket .verdict")) == ["Take +₹8,800 against passing"]
  expect tab.texts(css("#booked .figure")) == ["₹0"] and tab.stored(:local, "desk") == before
}

test "the warning gives the crew's pay for the unrecorded hours, which the next step books" {
  (away, behind, pay, booked) =
    each((0h, "1 h", "₹150", "−₹16,000"), (24h, "1 day 1 h", "₹1,950", "−₹17,800"))
  tab = open_real_trip()
  put_away_for(tab, away)
  expect tab.texts(css("#behind")) == [
    "The trip's clock is {behind} behind the real one, so the truck is taken to have stood in "
      + "Hyderabad since Mon 1 Mar, 8 am. The crew's pay for that is {pay}, which is neither booked "
      + "nor hoped for. It's booked when you next take a load or drive.",
  ]
  tab.click("Drive home empty")
  expect tab.texts(css("#booked .figure")) == [booked] and tab.count(css("#behind")) == 0
}

test "a press isn't booked from an hour that has gone since the page last read the clock" {
  tab = open_real_trip()
  add_offer(tab, "Hyderabad", "Nagpur", "25000")

  // The page now reads the clock at 9:00:20, 9:00:50 and 9:01:20, and the hour turns at 9:01.
  put_away_for(tab, 20s)
  wait(45s)
  expect tab.texts(css("#now dd")) == ["Hyderabad", "Mon 1 Mar, 9 am"]
  tab.click("Take this load")
  expect tab.is_visible("The time has moved on, so check the advice and press again.")
  expect tab.texts(css("#now dd")) == ["Hyderabad", "Mon 1 Mar, 10 am"]
  expect tab.texts(css("#booked .figure")) == ["₹0"]

  // It costs ₹19,050 to haul, after two hours' wait.
  tab.click("Take this load")
  expect tab.texts(css("#booked .figure")) == ["₹5,650"]
}

test "the longest trip can be far behind the real clock, or far ahead of it" {
  set_time_limit(120s)
  (first, last, spare, count) = each(
    ("1970-01-01", "1970-01-21", "20,858 days 4 h late at best", 1),
    ("2027-02-10", "2027-03-02", "8 h to spare", 1),
    ("9000-01-01", "9000-01-21", "19 days 9 h to spare", 0),
  )

  tab = open_real_trip()
  start_new_trip(tab, town: "Hyderabad", day: first, home_by: last)
  expect tab.texts(css("#deadline dd"))[1] == spare
  expect tab.count(css("#late")) == count and tab.count(css("#behind")) == count
}

test "a held offer stays in the queue while he stands, even once it's out of reach" {
  tab = open_real_trip()
  add_offer(tab, "Pune", "Nagpur", "33000", held: "Tue 2 Mar, 1 pm")
  expect tab.texts(css(".ticket .verdict")) == ["Can't reach"]
  expect tab.has_text(css("#verdict"), "too late to load in Pune by 1 h.")
  expect tab.count(css(".counteroffer")) == 0 and not tab.is_visible("Take this load")

  change_time(tab, "Held until", "Tue 2 Mar, 2 pm")
  expect tab.texts(css(".ticket .verdict")) == ["Pass −₹12,809 against passing"]
  put_away_for(tab, 1h)
  expect tab.texts(css(".ticket .verdict")) == ["Can't reach"]
  expect tab.has_text(css("#verdict"), "too late to load in Pune by 1 h.")
}
