// Where and when the next trip can start, given what's booked on this one.
import time

import ./clock { Hour, by_calendar, hours_a_day }
import ./desk { Desk }
import ./towns { Town }

// `hour` counts from 8 am on `day`.
pub data Outset { town: Town, day: time.Date, hour: Hour }

// What the form for a new trip opens with.
pub fn suggest(last: Desk, today: time.Date) -> Outset {
  // The truck is free by then, and it's a working hour that isn't before today.
  claim not is_booked_past(last, result.day, result.hour)
  claim result.hour < 12 and result.day.day_number() >= today.day_number()

  claim if last.mode() == :real and last.trip.legs.size > 0 {
    result.town == last.trip.now.town
      and by_calendar(result.day, result.hour)
        == max(by_calendar(last.trip.terms.first_day, last.trip.now.hour), by_calendar(today, 0))
  } else {
    result == Outset { town: last.trip.terms.home, day: today, hour: 0 }
  }

  (terms, end) = (last.trip.terms, last.trip.now)
  if not has_real_bookings(last) { return Outset { town: terms.home, day: today, hour: 0 } }
  if not is_too_soon(last, today, 0) { return Outset { town: end.town, day: today, hour: 0 } }

  // A trip that's booked until 8 pm leaves the truck free the next morning.
  Outset { town: end.town, day: terms.date(end.hour / hours_a_day), hour: end.hour % hours_a_day }
}

// Whether a real trip that starts then needs a warning.
pub fn is_too_soon(last: Desk, day: time.Date, hour: Hour) -> Bool {
  claim result == is_booked_past(last, day, hour)

  morning = clock.morning_of(day, last.trip.terms.first_day)
  has_real_bookings(last) and morning + hour < last.trip.now.hour
}

fn has_real_bookings(last: Desk) -> Bool { last.mode() == :real and not last.trip.legs.is_empty() }

// A trip that started then would count on hours for which the truck is really booked.
pub spec fn is_booked_past(last: Desk, day: time.Date, hour: Hour) -> Bool {
  last.mode() == :real
    and last.trip.legs.size > 0
    and by_calendar(last.trip.terms.first_day, last.trip.now.hour) > by_calendar(day, hour)
}
