import test_tabs { css, open_tab }

with test_tabs

test "the sample queue recommends a modest load over the highest rate" {
  tab = open_tab("/")
  expect tab.texts(css(".ticket .price")) == ["₹59,000", "₹39,100", "₹27,600", "₹50,150", "₹33,150"]
  expect tab.texts(css(".ticket .rate"))
    == ["₹60 a km", "₹55 a km", "₹55 a km", "₹51 a km", "₹41 a km"]
  expect tab.texts(css(".ticket .stamp")) == ["Pass", "Too heavy", "Take", "Pass", "Counter"]
  expect tab.texts(css("#booked dd")) == ["₹0", "₹0 freight, less ₹0 costs"]
}
