import ./roads
import ./towns { Town }
import ./truck { Tonnes }

pub type Price = Int where 1 <= it <= 10_000_000, "Enter from ₹1 to ₹1 crore."

// `price` is what the owner is paid for the whole load.
pub data Load { goods: Text, from: Town, to: Town, tonnes: Tonnes, price: Price } where from != to

pub fn Load.km(self) -> Int { roads.route(@from, @to).km }

// The figure that brokers quote, to the nearest rupee.
pub fn Load.rate_per_km(self) -> Int { (@price + @km() / 2) / @km() }
