// Lining up a return load. Out, Back and Direct are the offers that helpers.tests adds.
import test_tabs { BrowserTab, css, open_tab }

import ./helpers {
  add_back, add_direct, add_offer, add_out, booked_and_hoped, highlighted, open_real_trip,
  put_away_for, type_time,
}

with test_tabs

fn open_out_and_back() -> BrowserTab {
  tab = open_real_trip()
  add_out(tab)
  add_back(tab)
  tab
}

fn pick(tab: BrowserTab, place: Int) { tab.click(css("li:nth-child({place}) .ticket")) }

fn verdicts(tab: BrowserTab) -> List<Text> {
  tab.texts(css(".ticket .verdict")).map(text => text.replace(" against passing", ""))
}

fn break_evens(tab: BrowserTab) -> List<Text> {
  var found = List<Text>()
  for place in 1..=tab.count(css("li .ticket")) {
    pick(tab, place)
    found.push(tab.texts(css(".floor"))[0].replace(", you have a better choice.", ""))
  }

  found
}

test "two loads that aren't worth taking alone are taken in turn, and booked one at a time" {
  tab = open_real_trip()
  add_out(tab)
  expect verdicts(tab) == ["Pass −₹7,324"] and tab.count(css("#pair")) == 0
  add_back(tab)
  expect verdicts(tab) == ["Take +₹7,715", "Next +₹7,715"]
  expect break_evens(tab) == ["Below ₹16,285", "Below ₹25,285"]
  expect booked_and_hoped(tab) == ["₹0", "₹9,860"]

  pick(tab, 1)
  tab.click("Take this load")
  tab.reload()
  expect booked_and_hoped(tab) == ["₹2,980", "₹6,730"] and verdicts(tab) == ["Take +₹22,552"]
  tab.click("Take this load")
  expect tab.texts(css("#booked .figure")) == ["₹9,710"] and verdicts(tab) == []
}

test "the first load's card shows the pair, and only that load as what's booked" {
  tab = open_out_and_back()
  pick(tab, 1)
  expect tab.texts(css("#verdict :is(h2, p)")) == [
    "Take it",
    "With Pune → Nagpur after it, the two would clear ₹9,860, and on average you'd get home ₹7,715 better off than by passing on every offer.",
  ]
  expect tab.texts(css("#pair :is(li, p)")) == [
    "First Hyderabad → Pune This offer: Goods, 14 t, for ₹24,000 Unloaded by Tue 2 Mar, 8 pm ₹3,130",
    "Then Pune → Nagpur Goods, 15 t, for ₹33,000 Unloaded by Fri 5 Mar, 12 pm ₹6,730",
    "Both, after costs ₹9,860",
    "Alone, this offer is −₹7,324 against passing. Each load is booked only when you take it.",
  ]
  expect tab.texts(css("#balance li:not(.hope) strong")) == ["+₹3,130"]
  expect tab.texts(css("#balance .hope strong")) == ["+₹6,730", "₹0", "+₹2,145"]
  expect tab.texts(css("#ledger h3, #ledger .total, #after h3"))
    == ["Booked if you take it", "This load ₹3,130", "Hoped for after Nagpur"]
  expect highlighted(tab) == ["Take this load"]
}

test "Next names the load to take first and highlights nothing, and taking it books it alone" {
  tab = open_out_and_back()
  expect tab.texts(css("#verdict :is(h2, p)")) == [
    "Keep it for next",
    "Take Hyderabad → Pune first (Goods, 14 t, for ₹24,000). The two would clear ₹9,860, and on average you'd get home ₹7,715 better off than by passing on every offer.",
  ]
  expect highlighted(tab) == [] and tab.count(css("#balance li:not(.hope)")) == 0
  expect tab.has_text(css("#alone"), "Alone, this offer is −₹13,709 against passing.")
  expect tab.texts(css("#ledger h3, #ledger .total"))
    == ["Booked if you take it now, alone", "This load −₹11,564"]
  tab.click("Take this load")
  expect tab.texts(css("#booked .figure")) == ["−₹11,714"] and verdicts(tab) == []
}

test "a pair and a direct load are rivals, and a held load keeps its times when he haggles" {
  tab = open_out_and_back()
  add_direct(tab)
  expect tab.texts(css(".stamp")) == ["Take", "Next", "Pass"]
  expect break_evens(tab) == ["Below ₹19,090", "Below ₹28,090", "Below ₹28,910"]

  tab.click("Pass")
  add_direct(tab, price: "30000")
  expect verdicts(tab) == ["Counter +₹7,715", "Counter +₹7,715", "Take +₹8,805"]
  pick(tab, 1)
  expect tab.texts(css("#verdict h2")) == ["Counter at ₹25,500"]
  pick(tab, 2)
  expect tab.texts(css("#verdict h2")) == ["Counter at ₹35,000"]
  expect tab.has_text(css("#verdict p"), "With Hyderabad → Pune before it, the two would clear")

  tab.click("He agreed")
  expect verdicts(tab)[..2] == ["Take +₹9,715", "Next +₹9,715"]
  expect tab.texts(css(".ticket .time"))
    == ["Ready from Wed 3 Mar, 8 am", "Held until Wed 3 Mar, 2 pm"]
}

test "a pair comes apart as time passes, and Undo brings back the load that lapsed" {
  tab = open_out_and_back()
  put_away_for(tab, 6h)
  expect verdicts(tab) == ["Take +₹8,351", "Next +₹8,351"]
  put_away_for(tab, 1h)
  expect verdicts(tab) == ["Pass −₹20,633", "Pass −₹12,323"]
  expect booked_and_hoped(tab) == ["₹0", "₹1,659"]

  pick(tab, 1)
  tab.click("Take this load")
  expect verdicts(tab) == []
  tab.click("Undo")
  expect verdicts(tab) == ["Pass −₹20,633", "Pass −₹12,323"]
}

test "a second load has to be held, fit the truck and bring it home on time" {
  set_time_limit(120s)
  (tonnes, ready, held, out, back) = each(
    ("15", "Wed 3 Mar, 8 am", "Not given", "Pass −₹7,324", "Pass −₹13,709"),
    ("16.1", "Wed 3 Mar, 8 am", "Wed 3 Mar, 2 pm", "Pass −₹7,324", "Too heavy"),
    ("15", "Wed 3 Mar, 5 pm", "Wed 3 Mar, 7 pm", "Pass −₹7,324", "Home late"),
    ("15", "Wed 3 Mar, 4 pm", "Wed 3 Mar, 7 pm", "Take +₹6,515", "Next +₹6,515"),
  )

  tab = open_out_and_back()
  tab.click("Edit offer")
  tab.type("Weight, tonnes", tonnes)
  type_time(tab, "Ready from", ready)
  type_time(tab, "Held until", held)
  tab.click("Weigh it up")
  expect verdicts(tab) == [out, back]
  expect tab.has_text(css("#verdict"), "miss your deadline by 1 h,") == (back == "Home late")
}

test "a made-up call can begin a pair, with an empty run and a wait before the second load" {
  tab = open_tab("/")
  add_offer(tab, "Pune", "Nagpur", "60000", ready: "Thu 4 Mar, 10 am", held: "Thu 4 Mar, 12 pm")
  expect tab.texts(css(".stamp")) == ["Pass", "Too heavy", "Pass", "Pass", "Take", "Next"]

  // The cotton is unloaded in Mumbai at hour 30, and Pune is five hours from there.
  expect tab.texts(css("#pair li")) == [
    "First Nagpur → Mumbai Cotton bales, 15 t, for ₹33,150 Unloaded by Wed 3 Mar, 2 pm ₹2,650",
    "Empty to Pune, 150 km −₹5,210",
    "Wait in Pune, 3 h −₹450",
    "Then Pune → Nagpur This offer: Goods, 15 t, for ₹60,000 Unloaded by Sat 6 Mar, 2 pm ₹33,730",
  ]
  expect tab.texts(css("#pair .total")) == ["Both, after costs ₹30,720"]

  tab.resize(360, 740)
  expect not tab.overflows_horizontally(css("html"))
  pick(tab, 5)
  tab.click("Take this load")
  tab.click("Take this load")
  expect tab.texts(css("#booked .figure")) == ["₹30,720"]
}
