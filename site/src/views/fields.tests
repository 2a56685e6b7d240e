// What all the forms have to do alike.
import test_tabs { css, open_tab, role, wait }

import ./helpers { add_offer }

with test_tabs

test "a form never saves over what another tab changed while it was open" {
  set_time_limit(120s)
  (button, submit, theirs, mine) = each(
    ("Costs and deadline", "Save", ("Home by 8 pm on", "2027-03-05"), ("Pace, km a day", "450")),
    ("Costs and deadline", "Save", ("Pace, km a day", "300"), ("Home by 8 pm on", "2027-03-05")),
    ("Edit offer", "Weigh it up", ("Weight, tonnes", "19"), ("Price to you, ₹", "61000")),
    ("Edit offer", "Weigh it up", ("Drop in", "Kochi"), ("Goods (optional)", "Rice")),
  )

  (first, second) = (open_tab("/"), open_tab("/"))
  add_offer(first, "Nagpur", "Mumbai", "60000")
  first.click(button)
  second.click(css(".price", text: "₹60,000"))
  second.click(button)
  second.type(theirs.0, theirs.1)
  second.click(submit)
  saved = second.stored(:local, "desk")
  wait(1s)

  first.type(mine.0, mine.1)
  first.click(submit)
  expect first.stored(:local, "desk") == saved
  expect first.has_text(css("dialog .alert"), "another tab") and first.value(mine.0) == mine.1
}

test "a form isn't held up by another tab's change to something else" {
  (button, submit) = each(("Costs and deadline", "Save"), ("Edit offer", "Weigh it up"))
  (first, second) = (open_tab("/"), open_tab("/"))
  add_offer(first, "Nagpur", "Mumbai", "60000")
  first.click(button)
  second.click("Pass")
  wait(1s)
  expect first.is_visible(role(:dialog))
  first.click(submit)
  expect not first.is_visible(role(:dialog))
}

test "a press beside a form keeps what's been typed, and Escape still closes it" {
  set_time_limit(120s)
  (button, label, text) = each(
    ("Costs and deadline", "Pace, km a day", "450"),
    ("New trip", "Home by 8 pm on", "2027-03-05"),
    ("Add an offer", "Price to you, ₹", "61000"),
  )

  tab = open_tab("/")
  tab.click(button)
  tab.type(label, text)
  tab.point_at(css("dialog"), -30.0, 20.0)
  tab.pointer_down()
  tab.pointer_up()
  expect tab.count(css("dialog")) == 1 and tab.value(label) == text
  tab.press("escape")
  expect tab.count(css("dialog")) == 0
}
