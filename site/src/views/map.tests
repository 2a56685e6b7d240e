import test_tabs { css, open_tab }

import ./helpers { add_offer, take_the_oranges }

with test_tabs

test "the map draws the selected load and the way home along the roads" {
  tab = open_tab("/")

  // These are Nagpur, Jabalpur and Patna.
  expect tab.attribute(css(".route.way-loaded"), "points") == "250,209 268,158 385,101"
  expect tab.attribute(css(".route.way-homeward"), "points") == "385,101 268,158 250,209"
  expect tab.count(css(".route")) == 2
  expect tab.texts(css(".town.named")) == ["Nagpur", "Patna"]

  take_the_oranges(tab)
  expect tab.attribute(css(".route.way-driven"), "points") == "250,209 236,298"
}

test "the map draws both loads of a pair in their order, whichever is selected" {
  tab = open_tab("/")
  expect not tab.has_text(css("figcaption"), "Second load")
  add_offer(tab, "Pune", "Hyderabad", "60000", held: "Thu 4 Mar, 12 pm")
  tab.click(css(".lane", text: each("Nagpur → Mumbai", "Pune → Hyderabad")))

  // The way is from Nagpur to Mumbai, Pune, Hyderabad and Nagpur.
  expect tab.attribute(css(".route.way-loaded"), "points") == "250,209 110,257"
  expect tab.attribute(css(".route.way-empty"), "points") == "110,257 133,271"
  expect tab.attribute(css(".route.way-second"), "points") == "133,271 236,298"
  expect tab.attribute(css(".route.way-homeward"), "points") == "236,298 250,209"
  expect tab.count(css(".route")) == 4 and tab.has_text(css("figcaption"), "Second load")
  expect tab.texts(css(".town.named")) == ["Hyderabad", "Mumbai", "Nagpur"]
}
