// How a real trip follows the real clock.
import test_tabs { css }

import ./views/steps { add_offer, open_real_trip, put_away_for }

with test_tabs

test "a load that's taken on Tuesday leaves no time for one that needed Monday" {
  tab = open_real_trip()
  put_away_for(tab, 24h)
  add_offer(tab, "Hyderabad", "Pune", "45000", tonnes: "14")
  tab.click("Take this load")
  add_offer(tab, "Pune", "Nagpur", "33000")
  expect tab.texts(css(".ticket .verdict")) == ["Home late"]
  expect tab.has_text(css("#verdict"), "you'd miss your deadline by 4 h,")
}
