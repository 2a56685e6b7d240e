// A trip's time is counted in working hours, from 8 am on its first day. A day has twelve of them
// and the nights are left out, so hour 12 is both 8 pm on the first day and 8 am on the second.
pub const hours_a_day = 12
pub const day_starts_at = 8

// Brokers ring twice a day, at 8 am and at 2 pm.
const hours_between_calls = 6

pub type Hour = Int where 0 <= it

pub fn is_calling_time(hour: Hour) -> Bool { hour % hours_between_calls == 0 }

pub fn hours_until_next_calls(hour: Hour) -> Size {
  hours_between_calls - hour % hours_between_calls
}

expect [0, 1, 5, 6, 11].map(hour => hours_until_next_calls(hour)) == [6, 5, 1, 6, 1]
