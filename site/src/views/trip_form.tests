import test_tabs { css, open_tab }

import ./steps { take_the_oranges }

with test_tabs

test "a new trip starts anywhere in reach of home, and Undo brings back the old one" {
  tab = open_tab("/")
  take_the_oranges(tab)
  tab.click("New trip")
  tab.type("The truck is empty in", "Delhi")
  tab.type("Home is", "Jaipur")
  tab.type("Free on", "2027-04-02")
  tab.type("Free from", "1 pm")
  tab.type("Home by 8 pm on", "2027-04-02")
  tab.click("Start")
  expect tab.is_visible("At 400 km a day, you'd be home 2 h late even if you left at once.")

  tab.type("Home by 8 pm on", "2027-04-03")
  tab.click("Make up calls for practice")
  tab.click("Start")
  expect tab.texts(css("#now dd")) == ["Delhi", "Fri 2 Apr, 1 pm"]
  expect tab.texts(css("#deadline dd")) == ["Sat 3 Apr", "10 h to spare"]
  expect tab.texts(css("#booked .figure")) == ["₹0"]
  expect tab.is_visible("When a broker rings, add his offer here.")

  tab.click("Undo")
  expect tab.texts(css("#booked .figure")) == ["₹8,550"]
}
