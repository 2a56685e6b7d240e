// A trip's time is counted in working hours, from 8 am on its first day. A day has twelve of them
// and the nights are left out, so hour 12 is both 8 pm on the first day and 8 am on the second.
import time

pub const hours_a_day = 12
pub const day_starts_at = 8

// Brokers ring twice a day, at 8 am and at 2 pm.
const hours_between_calls = 6

pub type Hour = Int where 0 <= it

pub fn is_calling_time(hour: Hour) -> Bool { hour % hours_between_calls == 0 }

pub fn hours_until_next_calls(hour: Hour) -> Size {
  hours_between_calls - hour % hours_between_calls
}

// The first working hour that hasn't yet gone by, at this minute of a trip's `day`, which counts
// from zero. It rounds up, so that no advice counts on time that's gone.
pub fn first_hour_from(day: Int, minute: Int) -> Hour {
  require 0 <= minute < 24 * 60
  claim minute_of(result) >= day * 24 * 60 + minute
  claim result == 0 or minute_of(result - 1) < day * 24 * 60 + minute

  worked = (minute.ceil_div(60) - day_starts_at).clamp(0, hours_a_day)
  max(0, day * hours_a_day + worked)
}

// Each trip counts its hours from its own first morning. This is where another trip's morning falls
// among the hours of one that began on `first_day`, which is below zero if it's earlier.
pub fn morning_of(day: time.Date, first_day: time.Date) -> Int {
  claim by_calendar(first_day, result) == by_calendar(day, 0)

  time.days_between(first_day, day) * hours_a_day
}

// A trip's working hour, counted from a day that's the same for every trip.
pub spec fn by_calendar(first_day: time.Date, hour: Int) -> Int {
  first_day.day_number() * 12 + hour
}

// When a working hour starts, in minutes from the midnight before the trip.
spec fn minute_of(hour: Int) -> Int { (hour / 12 * 24 + 8 + hour % 12) * 60 }

expect [0, 1, 5, 6, 11].map(hour => hours_until_next_calls(hour)) == [6, 5, 1, 6, 1]
