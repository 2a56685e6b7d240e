import ./clock { Hour, hours_a_day }
import ./roads
import ./towns { Town }
import ./truck { Tonnes }

pub type Price = Int where 1 <= it <= 10_000_000, "Enter from ₹1 to ₹1 crore."

// No two dates are further apart than this.
const calendar_hours = 10_000 * 366 * hours_a_day

// A working hour, counted as the trip counts them. An offer that was heard on an earlier trip may
// name any day, even one before this trip's first.
pub type LoadingHour = Int where -calendar_hours <= it <= calendar_hours

// `price` is what the owner is paid for the whole load. Loading can begin no earlier than
// `ready_from`, and no later than `held_until`.
pub data Load {
  goods: Text,
  from: Town,
  to: Town,
  tonnes: Tonnes,
  price: Price,
  ready_from: LoadingHour? = none,
  held_until: LoadingHour? = none,
} where from != to and are_in_order(ready_from, held_until)

pub fn are_in_order(ready_from: LoadingHour?, held_until: LoadingHour?) -> Bool {
  held_until is not some(last) or (ready_from else 0) <= last
}

pub fn Load.is_held(self) -> Bool { @held_until is not none }

// The same load, for a trip that counts its hours from this trip's `hour`.
pub fn Load.counted_from(self, hour: Int) -> Load {
  Load {
    ..self,
    ready_from: @ready_from.map(first => first - hour),
    held_until: @held_until.map(last => last - hour),
  }
}

// How long after the broker's last hour a truck that comes at `hour` is, or else zero.
pub fn Load.missed_by(self, hour: Hour) -> Int { max(0, hour - (@held_until else hour)) }

pub fn Load.km(self) -> Int { roads.route(@from, @to).km }

// The figure that brokers quote, to the nearest rupee.
pub fn Load.rate_per_km(self) -> Int { (@price + @km() / 2) / @km() }
