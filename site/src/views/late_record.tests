// Recording a load or an empty run after he has set out on it.
import test_tabs { BrowserTab, css, open_tab, wait }

import ./helpers {
  add_back, add_direct, add_offer, add_out, change_setting, highlighted, open_on_tuesday_at_3,
  open_real_trip, put_away_for, record_late, sheet_rows, start_new_trip,
}

with test_tabs

const late_town = "Left earlier, empty, for"
const trip_start = "Mon 1 Mar, 8 am"

test "a load that's recorded from the trip's clock has no wait before it" {
  tab = open_real_trip()
  put_away_for(tab, 24h)
  add_offer(tab, "Hyderabad", "Pune", "45000", tonnes: "14")
  expect tab.texts(css(".ticket .verdict")) == ["Take +₹1,552 against passing"]
  expect highlighted(tab) == ["Take this load"]
  record_late(tab, trip_start)
  expect sheet_rows(tab) == [
    "Hyderabad → Pune Goods, 14 t|Mon 1 Mar, 8 am to Tue 2 Mar, 7 pm|₹24,130",
    "Total Booked only|Mon 1 Mar, 8 am to Tue 2 Mar, 7 pm|₹24,130",
  ]

  // The trip's clock is now ahead of the real one, so there's nothing to record late.
  add_offer(tab, "Pune", "Nagpur", "33000")
  expect tab.texts(css(".ticket .verdict")) == ["Take +₹15,189 against passing"]
  expect tab.count(css("#late")) == 0
}

test "a load that's recorded from Monday evening leaves no time for a load back" {
  tab = open_on_tuesday_at_3()
  add_out(tab)
  record_late(tab, "Mon 1 Mar, 6 pm")
  expect sheet_rows(tab) == [
    "Hyderabad Waiting|Mon 1 Mar, 8 am to Mon 1 Mar, 6 pm|−₹1,500",
    "Hyderabad → Pune Goods, 14 t|Mon 1 Mar, 6 pm to Wed 3 Mar, 5 pm|₹3,130",
    "Total Booked only|Mon 1 Mar, 8 am to Wed 3 Mar, 5 pm|₹1,630",
  ]
  expect tab.texts(css("#booked .figure")) == ["₹1,630"]

  add_offer(tab, "Pune", "Nagpur", "33000")
  expect tab.texts(css(".ticket .verdict")) == ["Home late"]
  expect tab.has_text(css("#verdict"), "you'd miss your deadline by 1 h,")
}

test "a load that can't be reached now is recorded late within its loading times" {
  tab = open_real_trip()
  put_away_for(tab, 24h)
  add_offer(
    tab,
    "Hyderabad",
    "Pune",
    "45000",
    tonnes: "14",
    ready: "Mon 1 Mar, 2 pm",
    held: "Mon 1 Mar, 4 pm",
  )
  expect tab.texts(css(".ticket .verdict")) == ["Can't reach"]
  expect tab.has_text(css("#verdict"), "too late to load in Hyderabad by 5 h.")
  expect tab.texts(css("#decision button")) == ["Pass", "Edit offer", "Record it"]
  record_late(tab, trip_start)
  expect sheet_rows(tab) == [
    "Hyderabad Waiting|Mon 1 Mar, 8 am to Mon 1 Mar, 2 pm|−₹900",
    "Hyderabad → Pune Goods, 14 t|Mon 1 Mar, 2 pm to Wed 3 Mar, 1 pm|₹24,130",
    "Total Booked only|Mon 1 Mar, 8 am to Wed 3 Mar, 1 pm|₹23,230",
  ]
  expect tab.texts(css("#booked .figure")) == ["₹23,230"]
}

test "an empty run is recorded from the hour that he gives, and one Undo takes back its wait too" {
  tab = open_on_tuesday_at_3()
  record_late(tab, "Mon 1 Mar, 2 pm")
  expect sheet_rows(tab) == [
    "Hyderabad Waiting|Mon 1 Mar, 8 am to Mon 1 Mar, 2 pm|−₹900",
    "Hyderabad → Nagpur Empty|Mon 1 Mar, 2 pm to Tue 2 Mar, 5 pm|−₹15,850",
    "Total Booked only|Mon 1 Mar, 8 am to Tue 2 Mar, 5 pm|−₹16,750",
  ]
  expect tab.texts(css("#booked .figure")) == ["−₹16,750"]

  tab.click("Undo")
  expect tab.texts(css("#now .figure, #booked .figure")) == ["Hyderabad", "₹0"]
  expect sheet_rows(tab) == []
}

test "a load can't be recorded late if the trip's clock didn't allow it" {
  tab = open_real_trip()
  (to, tonnes, count) = each(("Pune", "16", 1), ("Pune", "17", 0), ("Delhi", "16", 0))
  add_offer(tab, "Hyderabad", to, "45000", tonnes: tonnes)
  expect tab.count(css("#late")) == count
}

test "a load can't be recorded late if it couldn't be reached by the trip's clock" {
  tab = open_real_trip()
  (held, count) = each(("Tue 2 Mar, 12 pm", 0), ("Tue 2 Mar, 1 pm", 1))
  add_offer(tab, "Pune", "Nagpur", "33000", held: held)
  expect tab.count(css("#late")) == count
}

test "an empty run can be recorded late to just those towns that the trip's clock allows" {
  tab = open_real_trip()
  put_away_for(tab, 96h)
  expect tab.value(late_town) == "nagpur"

  // Home by way of Cuttack takes 58 of the 60 hours, and by way of Kanpur it would take 63.
  expect tab.texts(css("#late label:first-child option")).join(" ")
    == "Bengaluru Chennai Cuttack Indore Jabalpur Jagdalpur Mumbai Nagpur Pune Raipur Vizag"
  tab.type(late_town, "Pune")
  record_late(tab, trip_start)

  // Home is offered again, and the next run begins where that one ended.
  expect tab.value(late_town) == "nagpur"
  record_late(tab, "Tue 2 Mar, 1 pm")
  expect sheet_rows(tab)[..2] == [
    "Hyderabad → Pune Empty|Mon 1 Mar, 8 am to Tue 2 Mar, 1 pm|−₹17,394",
    "Pune → Nagpur Empty|Tue 2 Mar, 1 pm to Thu 4 Mar, 11 am|−₹22,104",
  ]
}

test "a late record waits both before he set out and at the pickup, and one Undo takes it all back" {
  tab = open_on_tuesday_at_3()
  add_back(tab)
  expect tab.texts(css(".ticket .verdict")) == ["Can't reach"]
  record_late(tab, "Mon 1 Mar, 11 am")
  expect sheet_rows(tab) == [
    "Hyderabad Waiting|Mon 1 Mar, 8 am to Mon 1 Mar, 11 am|−₹450",
    "Hyderabad → Pune Empty|Mon 1 Mar, 11 am to Tue 2 Mar, 4 pm|−₹17,394",
    "Pune Waiting|Tue 2 Mar, 4 pm to Tue 2 Mar, 8 pm|−₹600",
    "Pune → Nagpur Goods, 15 t|Wed 3 Mar, 8 am to Fri 5 Mar, 12 pm|₹6,730",
    "Total Booked only|Mon 1 Mar, 8 am to Fri 5 Mar, 12 pm|−₹11,714",
  ]
  expect tab.texts(css("#booked .figure")) == ["−₹11,714"]

  tab.click("Undo")
  expect tab.texts(css("#booked .figure, .ticket .lane")) == ["₹0", "Pune → Nagpur"]
  tab.type("Set out on", "Tue 2 Mar, 9 am")
  expect tab.count(css("#late .alert")) == 0 and not tab.is_disabled("Record it")
  tab.type("Set out on", "Tue 2 Mar, 10 am")
  expect tab.texts(css("#late .alert"))
    == ["It can't be recorded from then, since you'd be too late to load in Pune by 1 h."]
  expect tab.is_disabled("Record it")
}

test "a late record leaves just the offers that are held until it ends" {
  tab = open_real_trip()
  add_out(tab)
  add_back(tab)
  add_direct(tab)
  put_away_for(tab, 30h)
  tab.click(css(".lane", text: "Hyderabad → Pune"))
  record_late(tab, "Mon 1 Mar, 4 pm")
  expect tab.texts(css("#booked .figure")) == ["₹1,930"] and tab.count(css("li .ticket")) == 0

  tab.click("Undo")
  tab.click(css(".lane", text: "Hyderabad → Pune"))
  record_late(tab, "Mon 1 Mar, 3 pm")
  expect tab.texts(css("#booked .figure")) == ["₹2,080"]
  expect tab.texts(css(".ticket :is(.lane, .verdict)"))
    == ["Pune → Nagpur", "Take +₹28,834 against passing"]
  tab.click("Take this load")
  expect tab.texts(css("#booked .figure")) == ["₹8,810"]
}

test "a new rate for the crew applies to the unrecorded hours, in the warning and when they're booked" {
  tab = open_on_tuesday_at_3()
  change_setting(tab, "Crew and food, ₹ a day", "2400")
  expect tab.has_text(css("#behind"), "The crew's pay for that is ₹3,800,")
  record_late(tab, "Tue 2 Mar, 8 am")
  expect sheet_rows(tab) == [
    "Hyderabad Waiting|Mon 1 Mar, 8 am to Mon 1 Mar, 8 pm|−₹2,400",
    "Hyderabad → Nagpur Empty|Tue 2 Mar, 8 am to Wed 3 Mar, 11 am|−₹16,600",
    "Total Booked only|Mon 1 Mar, 8 am to Wed 3 Mar, 11 am|−₹19,000",
  ]
  expect tab.texts(css("#booked .figure")) == ["−₹19,000"] and tab.count(css("#behind")) == 0
}

fn hours_listed(tab: BrowserTab) -> List<Text> { tab.texts(css("#late label:last-of-type option")) }

test "every working hour from the trip's clock to before now is listed, and none is chosen" {
  tab = open_on_tuesday_at_3()
  if each(false, true) { add_out(tab) }
  morning = ["8 am", "9 am", "10 am", "11 am", "12 pm", "1 pm", "2 pm"]
  monday = (morning[..] + ["3 pm", "4 pm", "5 pm", "6 pm", "7 pm"]).map(hour => "Mon 1 Mar, {hour}")
  expect hours_listed(tab)[1..] == monday + morning.map(hour => "Tue 2 Mar, {hour}")
  expect tab.value("Set out on") == "" and tab.is_disabled("Record it")

  // Choosing an hour books nothing by itself.
  tab.type("Set out on", "Mon 1 Mar, 6 pm")
  expect tab.texts(css("#booked .figure")) == ["₹0"] and not tab.is_disabled("Record it")
}

test "the hours go on past the deadline, to the end of the longest trip" {
  tab = open_real_trip()
  put_away_for(tab, 24h * 400)
  expect hours_listed(tab)[61] == "Sat 6 Mar, 8 am"
  expect hours_listed(tab).last() == "Sun 21 Mar, 7 pm"
}

test "a load is recorded from the last hour that gets him home on time, and no later" {
  tab = open_on_tuesday_at_3()
  add_out(tab)
  tab.type("Set out on", "Tue 2 Mar, 12 pm")
  expect tab.texts(css("#late .alert"))
    == ["It can't be recorded from then, since you'd be home 1 h late."]
  expect tab.is_disabled("Record it") and tab.texts(css("#booked .figure")) == ["₹0"]

  record_late(tab, "Tue 2 Mar, 11 am")
  expect tab.texts(css("#booked .figure")) == ["₹880"]
  expect tab.texts(css("#deadline dd")) == ["Fri 5 Mar", "0 h to spare"]
}

test "a load isn't recorded from after its hold, nor a run from too late to get home" {
  tab = open_on_tuesday_at_3()

  // Home by way of Cuttack takes 58 of the 60 hours.
  (is_loaded, reason) =
    each((true, "you'd be too late to load in Hyderabad by 1 h"), (false, "you'd be home 1 h late"))
  if is_loaded {
    add_offer(tab, "Hyderabad", "Pune", "24000", held: "Mon 1 Mar, 10 am")
  } else {
    tab.type(late_town, "Cuttack")
  }

  tab.type("Set out on", "Mon 1 Mar, 11 am")
  expect tab.texts(css("#late .alert")) == ["It can't be recorded from then, since {reason}."]
  expect tab.is_disabled("Record it")
  record_late(tab, "Mon 1 Mar, 10 am")
  expect sheet_rows(tab)[0] == "Hyderabad Waiting|Mon 1 Mar, 8 am to Mon 1 Mar, 10 am|−₹300"
}

test "an hour that he chose isn't kept for another offer, or for the next run" {
  tab = open_real_trip()
  put_away_for(tab, 96h)
  record_late(tab, "Mon 1 Mar, 2 pm")
  expect tab.value("Set out on") == "" and hours_listed(tab)[1] == "Tue 2 Mar, 5 pm"

  tab.click("Undo")
  add_out(tab)
  tab.type("Set out on", "Mon 1 Mar, 6 pm")
  add_offer(tab, "Hyderabad", "Nagpur", "24000")
  expect tab.value("Set out on") == ""
}

test "an hour that he chose doesn't become another day's when another tab starts a trip" {
  first = open_on_tuesday_at_3()
  first.type("Set out on", "Mon 1 Mar, 6 pm")
  second = open_tab("/")
  start_new_trip(second, town: "Hyderabad", day: "2027-02-28")
  wait(1s)
  expect hours_listed(first)[1] == "Sun 28 Feb, 8 am" and first.value("Set out on") == ""
}
