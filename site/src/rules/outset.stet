// Where and when the next trip can start, given what's booked on this one.
import time

import ./clock { Hour }
import ./desk { Desk, by_calendar }
import ./towns { Town }

// `hour` counts from 8 am on `day`.
pub data Outset { town: Town, day: time.Date, hour: Hour }

// What the form for a new trip opens with.
pub fn suggest(last: Desk, today: time.Date) -> Outset {
  // The truck is free by then, and it's a working hour that isn't before today.
  claim not is_booked_past(last, result.day, result.hour)
  claim result.hour < 12 and result.day.day_number() >= today.day_number()

  claim if has_real_bookings(last) {
    result.town == last.trip.now.town
      and by_calendar(result.day, result.hour)
        == max(by_calendar(last.trip.plan.first_day, last.trip.now.hour), by_calendar(today, 0))
  } else {
    result == Outset { town: last.trip.plan.home, day: today, hour: 0 }
  }

  Outset { town: last.trip.plan.home, day: today, hour: 0 }
}

// A trip that started then would count on hours for which the truck is really booked.
pub spec fn is_booked_past(last: Desk, day: time.Date, hour: Hour) -> Bool {
  has_real_bookings(last)
    and by_calendar(last.trip.plan.first_day, last.trip.now.hour) > by_calendar(day, hour)
}

spec fn has_real_bookings(last: Desk) -> Bool { last.seed is none and last.trip.legs.size > 0 }
