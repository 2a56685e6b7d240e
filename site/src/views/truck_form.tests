import test_tabs { becomes_true, css, open_tab, role }

import ./helpers { add_direct, change_setting, open_real_trip, put_away_for, take_the_oranges }

with test_tabs

test "every cost that's entered reaches the ledger" {
  tab = open_tab("/")
  tab.click("Costs and deadline")
  tab.type("Pace, km a day", "490")
  tab.type("Hours to load and unload", "3")
  tab.type("Km a litre, loaded", "3.5")
  tab.type("Km a litre, empty", "7")
  tab.type("Diesel, ₹ a litre", "100.50")
  tab.type("Tyres and wear, ₹ a km", "2.5")
  tab.type("Crew and food, ₹ a day", "1200")
  tab.click("Save")

  // The 980 km to Patna take 280 litres loaded or 140 empty, ₹2,450 of wear and 24 hours.
  expect tab.texts(css("#ledger dd")) == ["₹59,000", "−₹30,590", "−₹3,600", "−₹2,700", "₹22,110"]
  expect tab.is_visible("If no load comes, it's 980 km home empty, for ₹22,520.")
}

test "a smaller truck or an earlier deadline rules loads out" {
  tab = open_tab("/")
  change_setting(tab, "Home by 8 pm on", "2027-03-05")
  expect tab.has_text(css("#verdict"), "you'd miss your deadline by 6 h")
  expect not tab.is_visible("Take this load")
  change_setting(tab, "Capacity, tonnes", "13.9")
  expect tab.texts(css(".stamp")) == List.filled(5, "Too heavy")
}

test "a deadline that can't be met is refused, and Cancel changes nothing" {
  tab = open_tab("/")
  take_the_oranges(tab)
  change_setting(tab, "Home by 8 pm on", "2027-03-02")
  expect tab.is_visible("At 400 km a day, you'd be home 1 day late even if you left at once.")
  for day in ["2027-02-28", "2027-03-22", "9999-12-31"] {
    tab.type("Home by 8 pm on", day)
    tab.click("Save")
    expect tab.is_visible(deadline_hint)
  }

  tab.click("Cancel")
  expect tab.texts(css("#deadline .figure")) == ["Wed 10 Mar"]
}

test "a blank or impossible figure isn't saved" {
  tab = open_tab("/")
  change_setting(tab, "Km a litre, loaded", each("", "0", "four"))
  expect tab.is_visible(role(:dialog))
  tab.click("Cancel")
  expect tab.is_disabled("Undo")
}

test "dearer diesel leaves what's booked alone" {
  tab = open_tab("/")
  take_the_oranges(tab)
  hoped = tab.texts(css("#hoped .figure"))
  change_setting(tab, "Diesel, ₹ a litre", "120")
  expect tab.texts(css("#booked .figure")) == ["₹8,550"]
  expect tab.texts(css("#hoped .figure")) != hoped
}

test "a form that was left open doesn't bring back the capacity that another tab lowered" {
  (first, second) = (open_tab("/"), open_tab("/"))
  first.click("Costs and deadline")
  change_setting(second, "Capacity, tonnes", "9")
  expect becomes_true(1s, () => first.count(css(".ticket.tone-ruled-out")) == 5)
  first.type("Diesel, ₹ a litre", "93")
  first.click("Save")
  expect first.texts(css(".stamp")) == List.filled(5, "Too heavy")
}

test "a truck at home misses an earlier deadline only by when it got there" {
  tab = open_real_trip()
  add_direct(tab)
  tab.click("Take this load")

  // He got home on Tuesday at 6 pm, and it's now Thursday.
  put_away_for(tab, 72h)
  change_setting(tab, "Home by 8 pm on", "2027-03-01")
  expect tab.texts(css("dialog .alert"))
    == ["At 400 km a day, you'd be home 10 h late even if you left at once."]
  tab.type("Home by 8 pm on", "2027-03-02")
  tab.click("Save")
  expect tab.texts(css("#deadline dd")) == ["Tue 2 Mar", "You're home"]
}
