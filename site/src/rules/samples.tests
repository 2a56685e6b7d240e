import time

import ./desk { Desk, Mode }
import ./leg { Spot }
import ./load { Load, Price }
import ./terms { Days, Terms }
import ./towns { Town }
import ./trip { Trip, begin }
import ./truck { Tonnes, Truck }

pub const at_home = Spot { town: :nagpur, hour: 0 }
pub const in_hyderabad = Spot { town: :hyderabad, hour: 0 }

pub fn terms_of(days: Days) -> Terms {
  Terms {
    truck: Truck {},
    home: :nagpur,
    first_day: time.Date { year: 2027, month: 1, day: 4 },
    days,
  }
}

pub fn fresh_trip(terms: Terms, from: Spot = at_home) -> Trip {
  begin(terms, from) else panic("a test starts in reach of home")
}

pub fn desk_with(mode: Mode) -> Desk { Desk(fresh_trip(terms_of(9)), mode) }

pub fn rice(from: Town, to: Town, price: Price, tonnes: Tonnes = 15.0) -> Load {
  Load { goods: "Rice", from, to, tonnes, price }
}
