import test_tabs { css, open_tab }

import ./steps { take_the_oranges }

with test_tabs

test "the map draws the selected load and the way home along the roads" {
  tab = open_tab("/")

  // These are Nagpur, Jabalpur and Patna.
  expect tab.attribute(css(".route.way-loaded"), "points") == "250,209 268,158 385,101"
  expect tab.attribute(css(".route.way-homeward"), "points") == "385,101 268,158 250,209"
  expect tab.count(css(".route")) == 2
  expect tab.texts(css(".town.named")) == ["Nagpur", "Patna"]

  take_the_oranges(tab)
  expect tab.attribute(css(".route.way-driven"), "points") == "250,209 236,298"
}
