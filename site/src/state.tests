// How a real trip follows the real clock.
import json
import test_tabs { BrowserTab, css }

import ./views/steps { add_offer, go_without_a_load, open_real_trip, put_away_for }

with test_tabs

fn saved_trip(tab: BrowserTab) -> Trip {
  json.decode_saved<Desk>(tab.stored(:local, "desk") else panic("it was saved")).trip
}

test "a load that's taken on Tuesday leaves no time for one that needed Monday" {
  tab = open_real_trip()
  put_away_for(tab, 24h)
  add_offer(tab, "Hyderabad", "Pune", "45000", tonnes: "14")
  tab.click("Take this load")
  add_offer(tab, "Pune", "Nagpur", "33000")
  expect tab.texts(css(".ticket .verdict")) == ["Home late"]
  expect tab.has_text(css("#verdict"), "you'd miss your deadline by 4 h,")
}

test "whatever he sets out on starts now, after a paid wait that the same Undo takes back" {
  set_time_limit(120s)

  // That's Monday at 9 am, Monday night, and Tuesday at 11:20 am.
  (away, now) = each((0h, 1), (14h, 12), (26h + 20m, 16))
  button = each("Take this load", "Drive home empty", "Wait just an hour", "calls")
  tab = open_real_trip()
  add_offer(tab, "Hyderabad", "Pune", "45000")
  put_away_for(tab, away)
  before = tab.stored(:local, "desk")
  match button {
    "Take this load" => tab.click(button)
    "calls" => go_without_a_load(tab, css(".move button", showing: "calls"))
    else => go_without_a_load(tab, button)
  }

  legs = saved_trip(tab).legs
  expect legs.map(stretch => stretch.start) == [0, now].map(hour => Spot { town: :hyderabad, hour })
  expect legs[0].cost() == now * 150
  tab.click("Undo")
  expect tab.stored(:local, "desk") == before
}
