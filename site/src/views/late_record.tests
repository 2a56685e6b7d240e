// Recording a load or an empty run after he has set out on it.
import test_tabs { BrowserTab, css }

import ./steps { add_offer, add_out, open_real_trip, put_away_for, record_late, sheet_rows }

with test_tabs

fn open_on_tuesday_at_3() -> BrowserTab {
  tab = open_real_trip()
  put_away_for(tab, 30h)
  tab
}

test "a load that's recorded from Monday evening leaves no time for a load back" {
  tab = open_on_tuesday_at_3()
  add_out(tab)
  record_late(tab, "Mon 1 Mar, 6 pm")
  expect sheet_rows(tab) == [
    "Hyderabad Waiting|Mon 1 Mar, 8 am to Mon 1 Mar, 6 pm|−₹1,500",
    "Hyderabad → Pune Goods, 14 t|Mon 1 Mar, 6 pm to Wed 3 Mar, 5 pm|₹3,130",
    "Total Booked only|Mon 1 Mar, 8 am to Wed 3 Mar, 5 pm|₹1,630",
  ]
  expect tab.texts(css("#booked .figure")) == ["₹1,630"]

  add_offer(tab, "Pune", "Nagpur", "33000")
  expect tab.texts(css(".ticket .verdict")) == ["Home late"]
  expect tab.has_text(css("#verdict"), "you'd miss your deadline by 1 h,")
}

test "an empty run is recorded from the hour that he gives, and one Undo takes back its wait too" {
  tab = open_on_tuesday_at_3()
  record_late(tab, "Mon 1 Mar, 2 pm")
  expect sheet_rows(tab) == [
    "Hyderabad Waiting|Mon 1 Mar, 8 am to Mon 1 Mar, 2 pm|−₹900",
    "Hyderabad → Nagpur Empty|Mon 1 Mar, 2 pm to Tue 2 Mar, 5 pm|−₹15,850",
    "Total Booked only|Mon 1 Mar, 8 am to Tue 2 Mar, 5 pm|−₹16,750",
  ]
  expect tab.texts(css("#booked .figure")) == ["−₹16,750"]

  tab.click("Undo")
  expect tab.texts(css("#now .figure, #booked .figure")) == ["Hyderabad", "₹0"]
  expect sheet_rows(tab) == []
}
