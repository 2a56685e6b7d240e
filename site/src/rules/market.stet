// Which calls a truck may get in each town. The forecast and the made-up calls both read this, so
// they follow the same odds.
import random

import ./clock
import ./lanes
import ./leg { Spot }
import ./load { Load, Price }
import ./roads
import ./towns { Town }
import ./truck { Truck }

// A broker offers a load at one of these percentages of its typical price.
const rate_levels = [85, 100, 115]

// Brokers also pass on loads from towns this near, but only a third as often.
const nearby_km = 300

// How many percent a made-up broker will add if he's pressed.
const haggling_room = [0, 0, 5, 10, 15]

// `chance` is the percent chance of this call in one round, whatever other calls come.
pub data Prospect { load: Load, chance: Int }

// `limit` is the most that the broker would pay.
pub data Call { load: Load, limit: Price }

pub fn prospects(town: Town) -> List<Prospect> {
  var found = List<Prospect>()
  for typical in lanes.all {
    if roads.route(town, typical.from).km > nearby_km { continue }
    chance = if typical.from == town { town.trade.chance } else { typical.from.trade.chance / 3 }
    for level in rate_levels {
      found.push(Prospect { load: Load { ..typical, price: typical.price * level / 100 }, chance })
    }
  }

  found
}

pub fn has_load_for(truck: Truck) -> Bool { lanes.all.any(load => load.tonnes <= truck.capacity) }

// The calls depend only on the seed, the town and the hour. So Undo can't fish for better ones, and
// two ways of driving a trip can be compared on the same luck.
pub fn calls(seed: u32, spot: Spot) -> List<Call> {
  // Asking for more never costs the owner the price that he was offered.
  claim every call in result { call.limit >= call.load.price }

  if not clock.is_calling_time(spot.hour) { return [] }

  var rng = random.stream(seed, spot.hour * Town.all.size + Int(spot.town))
  var heard = List<Call>()
  for prospect in prospects(spot.town) {
    if rng.below(100) >= prospect.chance { continue }
    room = haggling_room[rng.below(haggling_room.size)]
    extra_hundreds = prospect.load.price * room / 100 / 100
    heard.push(Call { load: prospect.load, limit: prospect.load.price + extra_hundreds * 100 })
  }

  rng.shuffle(edit heard)
  heard
}
