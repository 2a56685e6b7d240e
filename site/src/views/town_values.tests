import test_tabs { css, open_tab, role }

import ./helpers { change_setting }

test "the table has a value for each morning that home is in reach" with test_tabs {
  tab = open_tab("/")
  change_setting(tab, "Home by 8 pm on", "2027-03-02")
  tab.click(role(:tab, "Town values"))
  expect tab.texts(css("#values th")) == ["Empty at 8 am in", "Mon 1", "Tue 2"]
  rows = tab.texts(css("#values tbody td")).chunks(3).map(cells => cells.join("|"))
  expect rows.size == 21

  // This is the average that forecast.tests works out by hand.
  expect rows.has("Hyderabad Busy|−₹7,674|–")
  expect rows.has("Delhi Busy|–|–")
  expect rows[0] == "Nagpur Busy|₹0|₹0"
}
