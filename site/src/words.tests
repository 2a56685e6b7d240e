import ./rules/samples { terms_of }

expect [0, 999, 1000, -100_005, 10_000_000].map(rupees)
  == ["₹0", "₹999", "₹1,000", "−₹1,00,005", "₹1,00,00,000"]

expect [0, 11, 12, 27].map(span) == ["0 h", "11 h", "1 day", "2 days 3 h"]
expect tonnes(16.0) == "16 t" and tonnes(7.5) == "7.5 t"
expect handover(2, 3) == "2 held offers came along, and 3 were left behind."

test "the night falls between an arrival and the next start" {
  expect start_time_or_deadline(terms_of(3), 4) == "Mon 4 Jan, 12 pm"
  expect end_time(terms_of(3), 0) == "Mon 4 Jan, 8 am"
  expect end_time(terms_of(3), 12) == "Mon 4 Jan, 8 pm"
  expect start_time_or_deadline(terms_of(3), 12) == "Tue 5 Jan, 8 am"
  expect start_time_or_deadline(terms_of(3), 36) == "Wed 6 Jan, 8 pm"
  expect start_time(terms_of(3), 36) == "Thu 7 Jan, 8 am"
}
