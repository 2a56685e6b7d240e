// How figures and times are written on the page.
import zone

import ./rules/clock { Hour, day_starts_at, hours_a_day }
import ./rules/leg { Spot }
import ./rules/load { Load }
import ./rules/terms { Terms }
import ./rules/truck { Tonnes }

// Groups the digits as in India, so a lakh is 1,00,000.
fn grouped(number: Int) -> Text {
  if number < 1000 { return "{number}" }
  var text = (number % 1000).zero_pad(3), rest = number / 1000
  while rest >= 100 {
    text = "{(rest % 100).zero_pad(2)},{text}"
    rest /= 100
  }

  "{rest},{text}"
}

pub fn rupees(amount: Int) -> Text {
  if amount < 0 { "−₹{grouped(-amount)}" } else { "₹{grouped(amount)}" }
}

pub fn signed(amount: Int) -> Text {
  if amount > 0 { "+{rupees(amount)}" } else { rupees(amount) }
}

pub fn km(distance: Int) -> Text { "{grouped(distance)} km" }

pub fn tonnes(weight: Tonnes) -> Text {
  if weight.units % 10 == 0 { "{weight.units / 10} t" } else { "{weight} t" }
}

pub fn lane(load: Load) -> Text { "{load.from.label} → {load.to.label}" }

pub fn cargo_and_price(load: Load) -> Text {
  "{load.goods}, {tonnes(load.tonnes)}, for {rupees(load.price)}"
}

// A length of working time, in which twelve hours make a day.
pub fn span(hours: Int) -> Text {
  (days, rest) = (hours / hours_a_day, hours % hours_a_day)
  if days == 0 { return "{rest} h" }
  whole = days.with_noun("day", "days")
  if rest == 0 { whole } else { "{whole} {rest} h" }
}

pub fn too_far(terms: Terms, spot: Spot) -> Text {
  late_by = span(-terms.spare_hours(spot))
  "At {km(terms.truck.pace)} a day, you'd be home {late_by} late even if you left at once."
}

// `day` counts from zero.
pub fn date(terms: Terms, day: Int) -> Text {
  zone.format("%a %-d %b", terms.date(day).start_of_day())
}

pub fn short_date(terms: Terms, day: Int) -> Text {
  zone.format("%a %-d", terms.date(day).start_of_day())
}

// The hour between two days is the morning for something that starts then.
pub fn start_time(terms: Terms, hour: Int) -> Text {
  time_on(terms, hour.floor_div(hours_a_day), hour)
}

// The hour between two days is the evening for something that ends then.
pub fn end_time(terms: Terms, hour: Hour) -> Text {
  time_on(terms, max(hour - 1, 0) / hours_a_day, hour)
}

// This is for the trip's own hours. One that's at the deadline is written as the deadline is, since
// the next morning would look late.
pub fn start_time_or_deadline(terms: Terms, hour: Hour) -> Text {
  if hour == terms.deadline() { end_time(terms, hour) } else { start_time(terms, hour) }
}

// The broker's times for a load.
pub fn loading_times(terms: Terms, load: Load) -> List<Text> {
  [("Ready from", load.ready_from), ("Held until", load.held_until)].filter_map(((label, time)) => {
    time.map(hour => "{label} {start_time(terms, hour)}")
  })
}

pub fn handover(brought: Int, left_behind: Int) -> Text {
  came = if brought == 0 { "No held offer" } else { brought.with_noun("held offer") }
  left = if left_behind == 0 { "none was" } else { left_behind.with_noun("was", "were") }
  "{came} came along, and {left} left behind."
}

pub fn time_of_day(hours_worked: Int) -> Text {
  hour = day_starts_at + hours_worked
  "{(hour + 11) % 12 + 1} {if hour < 12 { "am" } else { "pm" }}"
}

fn time_on(terms: Terms, day: Int, hour: Int) -> Text {
  "{date(terms, day)}, {time_of_day(hour - day * hours_a_day)}"
}
