import json
import test_tabs { BrowserTab, css, open_tab, wait }

import ../rules/desk { Desk }
import ../rules/forecast { Forecast }
import ../rules/leg { Spot }
import ../rules/samples { terms_of }
import ./helpers {
  add_back, add_direct, add_offer, change_setting, change_time, highlighted, open_real_trip,
  put_away_for, record_late, saved_desk, sheet_rows, start_small_in_hyderabad, take_the_oranges,
}

with test_tabs

test "the first offer shows what it books apart from what's hoped for" {
  tab = open_tab("/")
  expect tab.texts(css("#verdict h2")) == ["Let this one go"]

  // 980 km at ₹23 of diesel and ₹4 of wear, and 30 hours of driving and 6 of handling at ₹150.
  expect tab.texts(css("#ledger dd")) == ["₹59,000", "−₹26,460", "−₹3,600", "−₹5,400", "₹23,540"]

  // 196 litres at ₹92, then ₹3,920 of wear, ₹3,600 of tolls and ₹4,500 for the crew.
  expect tab.is_visible("If no load comes, it's 980 km home empty, for ₹30,052.")
}

test "the hoped-for figures are the forecast's, and the chart adds up to the verdict" {
  patna = Forecast(terms_of(10)).at(Spot { town: :patna, hour: 36 }) else panic("it's in reach")
  expect (patna.likely_wait(), patna.likely_empty_km(), patna.rupees()) == (14, 580, -12_550)

  tab = open_tab("/")
  expect tab.texts(css("#after dd")) == ["Scarce", "1 day 2 h", "580 km", "−₹12,550"]
  expect tab.texts(css("#balance strong")) == ["+₹23,540", "−₹12,550", "+₹19,895"]
  expect tab.has_text(
    css("#verdict p"),
    "It clears ₹23,540, but on average you'd get home ₹8,905 worse off",
  )
  expect tab.attribute(css(".bar.falls"), "style") == "left: 46%; width: 53%;"

  // The oranges are ₹1,980 better than the ₹19,895 that passing is worth.
  expect tab.texts(css(".tone-take .edge")) == ["+₹1,980 against passing"]
  expect tab.texts(css("#hoped .figure")) == ["₹21,875"]
}

test "taking a load books it, and Undo takes it back" {
  tab = open_tab("/")
  tab.click(css(".ticket.tone-take"))
  tab.click("Take this load")
  expect tab.texts(css("#booked dd")) == ["₹8,550", "₹27,600 freight, less ₹19,050 costs"]
  expect tab.texts(css("#now .figure")) == ["Hyderabad"]
  tab.click("Undo")
  expect tab.texts(css("#booked .figure")) == ["₹0"]
  expect tab.count(css("li .ticket")) == 5 and tab.is_disabled("Undo")
}

test "passing brings up the next offer, and one that's too heavy can't be taken or priced" {
  tab = open_tab("/")
  expect tab.is_visible("Take this load") and tab.is_visible("Ask for it")
  tab.click("Pass")
  expect tab.is_visible("It weighs 22 t, and you can carry 16 t. No price changes that.")
  expect not tab.is_visible("Take this load") and not tab.is_visible("Ask for it")
}

test "a double click passes only one offer" {
  tab = open_tab("/")
  tab.double_click("Pass")
  expect tab.count(css("li .ticket")) == 4
}

test "a broker who won't meet the counteroffer names his last price" {
  tab = open_tab("/")
  tab.click(css(".ticket.tone-counter"))
  expect tab.texts(css("#verdict h2")) == ["Counter at ₹37,500"]
  expect highlighted(tab) == ["Ask for it"]
  tab.click("Ask for it")
  expect tab.is_visible("Last price: ₹36,450") and not tab.is_visible("Ask for it")
  expect tab.texts(css("#verdict h2")) == ["Let this one go"]
  expect tab.texts(css("#booked .figure")) == ["₹0"]
}

test "the best offer keeps its Take when the broker won't pay more" {
  tab = open_tab("/")
  tab.click(css(".ticket.tone-take"))
  expect tab.texts(css(".counteroffer .figure")) == ["₹29,000"]
  tab.click("Ask for it")
  expect tab.is_visible("Last price: ₹27,600") and tab.count(css(".counteroffer .figure")) == 0
  expect tab.texts(css("#verdict h2")) == ["Take it"]
  expect tab.texts(css(".tone-take .price")) == ["₹27,600"]
}

test "a broker who meets the counteroffer gets a Take, and is booked at that price" {
  tab = open_tab("/")
  tab.click(css(".ticket.tone-take"))
  tab.click("Pass")
  tab.click(css(".lane", text: "Nagpur → Mumbai"))

  // The cotton is ₹2,152 worse than passing at ₹33,150.
  expect tab.is_visible("Below ₹35,302, you have a better choice.")
  expect tab.texts(css("#verdict h2")) == ["Counter at ₹35,500"]
  tab.click("Ask for it")
  expect tab.is_visible("Agreed at ₹35,500")
  expect tab.texts(css("#verdict h2")) == ["Take it"]
  expect tab.texts(css("#now dd")) == ["Nagpur", "Mon 1 Mar, 8 am"]
  expect tab.texts(css("#booked dd")) == ["₹0", "₹0 freight, less ₹0 costs"]

  // 800 km at ₹27, ₹4,400 of tolls and 30 hours at ₹150.
  tab.click("Take this load")
  expect tab.texts(css("#booked dd")) == ["₹5,000", "₹35,500 freight, less ₹30,500 costs"]
}

test "in the middle of a trip and at new costs, a load is booked just as its ledger showed" {
  tab = open_tab("/")
  take_the_oranges(tab)
  change_setting(tab, "Diesel, ₹ a litre", "100")
  add_offer(tab, "Pune", "Chennai", "70000")
  add_offer(tab, "Hyderabad", "Nagpur", "25000")
  tab.click(css(".price", text: "₹70,000"))

  // It's 560 km empty at ₹24 and 1,190 km loaded at ₹29, in 17, 36 and 6 hours. The tolls are
  // ₹2,300 to Pune, and ₹5,000 from there by Hyderabad.
  expect tab.texts(css("#ledger dd"))
    == ["₹70,000", "−₹13,440", "−₹34,510", "−₹7,300", "−₹8,850", "₹5,900"]
  expect tab.is_visible("Unloaded by Sun 7 Mar, 4 pm.")

  // The oranges had brought ₹27,600, and cost ₹19,050.
  tab.click("Take this load")
  expect tab.texts(css("#booked dd")) == ["₹14,450", "₹97,600 freight, less ₹83,150 costs"]
  expect tab.texts(css("#now dd")) == ["Chennai", "Sun 7 Mar, 4 pm"]
}

test "every figure on an offer counts the empty runs before and after it" {
  tab = open_tab("/")
  start_small_in_hyderabad(tab)
  add_offer(tab, "Pune", "Mumbai", "30000", tonnes: "5")
  expect tab.texts(css("#ledger div")) == [
    "Freight ₹30,000",
    "560 km empty to pickup −₹12,544",
    "Diesel and wear, loaded −₹4,050",
    "Tolls −₹3,400",
    "Crew, 2 days 4 h −₹4,200",
    "This load ₹5,806",
  ]
  expect tab.texts(css("#after dd")) == ["Busy", "0 h", "800 km", "−₹25,920"]
  expect tab.is_visible("If no load comes, it's 800 km home empty, for ₹25,920.")
  expect tab.texts(css("#balance strong")) == ["+₹5,806", "−₹25,920", "−₹15,850"]
  expect tab.texts(css(".ticket .verdict")) == ["Counter −₹4,264 against passing"]
  expect tab.texts(css("#verdict p")) == [
    "It clears ₹5,806, but on average you'd get home ₹4,264 worse off than by passing on every offer.",
  ]
  expect tab.is_visible("Below ₹34,264, you have a better choice.")
  expect tab.texts(css("#verdict h2")) == ["Counter at ₹34,500"]
  expect highlighted(tab) == ["He agreed"]
}

test "an offer that beats passing is still let go for a better one" {
  tab = open_tab("/")
  start_small_in_hyderabad(tab)
  add_offer(tab, "Pune", "Mumbai", "50000", tonnes: "5")
  expect highlighted(tab) == ["Take this load"]
  expect not tab.has_text(css("#verdict"), "Another offer does better still.")
  add_offer(tab, "Pune", "Mumbai", "40000", tonnes: "5")
  expect tab.texts(css(".stamp")) == ["Take", "Pass"]
  expect tab.has_text(css("#verdict"), "₹5,736 better off")
  expect tab.has_text(css("#verdict"), "Another offer does better still.")
  expect tab.is_visible("Below ₹50,000, you have a better choice.")
  expect highlighted(tab) == ["Pass"]
}

test "a load that would bring the truck home late is stamped so, whatever it pays" {
  tab = open_tab("/")
  start_small_in_hyderabad(tab)
  change_setting(tab, "Home by 8 pm on", "2027-03-04")

  // It takes 17 hours to fetch, 11 to carry and 24 to come home, and 47 are left.
  add_offer(tab, "Pune", "Mumbai", "1,00,00,000", tonnes: "5")
  expect tab.texts(css(".ticket .verdict")) == ["Home late"]
  expect tab.has_text(css("#verdict"), "you'd miss your deadline by 5 h,")
  expect tab.texts(css("#decision button")) == ["Pass", "Edit offer"]
  expect tab.texts(css("#hoped .figure")) == ["−₹15,850"]
}

test "a load that costs less to haul than running home empty has no break-even price" {
  tab = open_tab("/")
  start_small_in_hyderabad(tab)
  change_setting(tab, "Km a litre, loaded", "10")
  add_offer(tab, "Hyderabad", "Nagpur", "1", tonnes: "5")
  expect tab.is_visible("It's your best choice at any price.")
}

test "on a real trip, a load isn't recommended once the time for it has really gone" {
  monday = open_tab("/")
  start_small_in_hyderabad(monday)
  change_setting(monday, "Home by 8 pm on", "2027-03-05")
  monday.close()
  wait(72h)

  // Fetching it, carrying it and coming home take 52 hours, and under 23 are left.
  thursday = open_tab("/")
  add_offer(thursday, "Pune", "Mumbai", "60000", tonnes: "5")
  expect thursday.texts(css(".ticket .verdict")) == ["Home late"]
}

test "an open offer turns late as time passes, stops being a rival, and can still be recorded" {
  tab = open_tab("/")
  start_small_in_hyderabad(tab)
  change_setting(tab, "Home by 8 pm on", "2027-03-05")
  add_offer(tab, "Hyderabad", "Nagpur", "10000", tonnes: "5")
  add_offer(tab, "Pune", "Mumbai", "60000", tonnes: "5")

  // The second takes 52 of the 60 hours, so it has to be started by 4 pm. It's now 9 am.
  wait(6h + 58m)
  expect tab.texts(css(".stamp")) == ["Pass", "Take"]
  wait(4m)
  expect tab.texts(css(".stamp")) == ["Take", "Home late"]
  expect tab.texts(css("#verdict p")) == [
    "At 400 km a day, you'd miss your deadline by 1 h, even with no other load or wait. No price changes that.",
  ]
  expect tab.texts(css("#decision button")) == ["Pass", "Edit offer", "Record it"]

  // The first costs ₹19,050 to haul.
  expect tab.texts(css("#hoped .figure")) == ["−₹9,050"]
  record_late(tab, "Mon 1 Mar, 8 am")
  expect tab.texts(css("#booked .figure")) == ["₹35,806"]
}

test "the wait until a load is ready counts against the deadline, in the advice and on the sheet" {
  tab = open_real_trip()
  add_direct(tab)
  expect tab.texts(css(".ticket .verdict")) == ["Take +₹2,805 against passing"]

  change_time(tab, "Ready from", "Thu 4 Mar, 12 pm")
  expect tab.texts(css(".ticket .verdict")) == ["Home late"]
  expect tab.has_text(css("#verdict"), "deadline by 1 h, counting 3 days 3 h until it's ready,")
  change_time(tab, "Ready from", "Thu 4 Mar, 11 am")
  expect tab.texts(css("#verdict h2")) == ["Counter at ₹27,000"]

  change_time(tab, "Ready from", "Wed 3 Mar, 8 am")
  expect tab.texts(css(".ticket .verdict")) == ["Counter −₹645 against passing"]
  expect tab.texts(css("#verdict h2")) == ["Counter at ₹25,500"]
  expect tab.is_visible("Below ₹24,645, you have a better choice.")
  expect tab.texts(css("#ledger div")) == [
    "Freight ₹24,000",
    "Waiting to load, 1 day 11 h −₹3,450",
    "Diesel and wear, loaded −₹13,500",
    "Tolls −₹2,400",
    "Crew, 1 day 9 h −₹3,150",
    "This load ₹1,500",
  ]

  tab.click("Take this load")
  expect sheet_rows(tab) == [
    "Hyderabad Waiting|Mon 1 Mar, 8 am to Tue 2 Mar, 8 pm|−₹3,600",
    "Hyderabad → Nagpur Goods, 14 t|Wed 3 Mar, 8 am to Thu 4 Mar, 5 pm|₹4,950",
    "Total Booked only|Mon 1 Mar, 8 am to Thu 4 Mar, 5 pm|₹1,350",
  ]
  expect tab.texts(css("#booked .figure")) == ["₹1,350"]
}

test "a load in another town is waited for there, and one Undo takes it all back" {
  tab = open_real_trip()
  add_back(tab)
  expect tab.texts(css(".ticket .verdict")) == ["Pass −₹13,709 against passing"]
  before = tab.stored(:local, "desk")
  tab.click("Take this load")
  expect sheet_rows(tab) == [
    "Hyderabad Waiting|Mon 1 Mar, 8 am to Mon 1 Mar, 9 am|−₹150",
    "Hyderabad → Pune Empty|Mon 1 Mar, 9 am to Tue 2 Mar, 2 pm|−₹17,394",
    "Pune Waiting|Tue 2 Mar, 2 pm to Tue 2 Mar, 8 pm|−₹900",
    "Pune → Nagpur Goods, 15 t|Wed 3 Mar, 8 am to Fri 5 Mar, 12 pm|₹6,730",
    "Total Booked only|Mon 1 Mar, 8 am to Fri 5 Mar, 12 pm|−₹11,714",
  ]
  expect tab.texts(css("#booked .figure")) == ["−₹11,714"]
  tab.click("Undo")
  expect tab.stored(:local, "desk") == before and sheet_rows(tab) == []
}

const until_wednesday = "Wed 3 Mar, 2 pm"
const can_stay = "You can leave it in the queue until Wed 3 Mar, 2 pm. “Pass” removes it."

test "a held offer that isn't worth taking on Monday can stay, and is worth it on Wednesday" {
  tab = open_real_trip()
  add_offer(tab, "Hyderabad", "Nagpur", "17000", tonnes: "14", held: until_wednesday)
  expect tab.texts(css(".ticket .verdict")) == ["Pass −₹4,195 against passing"]
  expect highlighted(tab) == [] and tab.is_visible(can_stay)
  expect tab.texts(css("#verdict h2")) == ["Not worth taking now"]

  put_away_for(tab, 48h)
  expect tab.texts(css(".ticket .verdict")) == ["Take +₹1,906 against passing"]
  expect highlighted(tab) == ["Take this load"] and not tab.is_visible(can_stay)
}

test "a held offer that's too late for this trip can stay, and Pass still removes it" {
  tab = open_real_trip()
  add_direct(tab)
  tab.click("Take this load")
  add_offer(tab, "Nagpur", "Pune", "60000", tonnes: "14", held: until_wednesday)
  expect tab.texts(css(".stamp")) == ["Home late"]
  expect highlighted(tab) == [] and tab.is_visible(can_stay)
  tab.click("Pass")
  expect tab.count(css("li .ticket")) == 0

  add_offer(tab, "Nagpur", "Pune", "60000", tonnes: "20", held: until_wednesday)
  expect tab.texts(css(".stamp")) == ["Too heavy"]
  expect highlighted(tab) == ["Pass"] and not tab.is_visible(can_stay)
}

test "a hold that ends at the deadline's working hour is written as the next morning" {
  tab = open_real_trip()
  add_offer(tab, "Hyderabad", "Delhi", "90000", tonnes: "14", held: "Sat 6 Mar, 8 am")
  expect tab.texts(css(".stamp")) == ["Home late"]
  expect tab.has_text(css("#verdict"), "you'd miss your deadline by 3 days 4 h,")
  expect tab.texts(css(".stay"))
    == ["You can leave it in the queue until Sat 6 Mar, 8 am. “Pass” removes it."]
}

test "he's steered to Pass for just those offers that there's no use in keeping" {
  set_time_limit(120s)
  (is_real, is_held) = (each(true, false), each(true, false))
  tab = open_real_trip()
  if not is_real {
    tab.store(:local, "desk", json.encode(Desk(saved_desk(tab).trip, :practice(1))))
    tab.reload()
    while tab.count(css("li .ticket")) > 0 { tab.click("Pass") }
  }

  for (from, to, price, tonnes, stamp) in [
    ("Hyderabad", "Nagpur", "30000", "14", "Take"),
    ("Hyderabad", "Nagpur", "20000", "14", "Counter"),
    ("Hyderabad", "Nagpur", "17000", "14", "Pass"),
    ("Hyderabad", "Delhi", "90000", "14", "Home late"),
    ("Hyderabad", "Nagpur", "30000", "20", "Too heavy"),
    ("Delhi", "Nagpur", "90000", "14", if is_held { "Can't reach" } else { "Home late" }),
  ] {
    add_offer(
      tab,
      from,
      to,
      price,
      tonnes: tonnes,
      held: if is_held { until_wednesday } else { "" },
    )
    expect tab.texts(css(".stamp")) == [stamp]

    is_kept = is_real and is_held and stamp is "Pass" | "Home late"
    expect highlighted(tab).has("Pass") == (not is_kept and stamp is not "Take" | "Counter")
    expect tab.is_visible("Let this one go") == (not is_kept and stamp == "Pass")
    expect tab.is_visible(can_stay) == is_kept
    if is_kept { expect highlighted(tab) == [] }
    tab.click("Pass")
  }
}
