import ./samples { fresh_trip, in_hyderabad, rice, terms_of }

test "the books hold the freight, less every leg's cost" {
  var trip = fresh_trip(terms_of(9))
  trip.carry(rice(:raipur, :cuttack, 30_000))
  trip.wait(4)
  trip.drive_empty(:raipur)
  expect trip.legs.map(each => each.kind()) == [:empty, :loaded, :waiting, :empty]
  expect trip.freight() == 30_000
  expect trip.booked() == 1024 - 4 * 150 - (9936 + 2160 + 1800 + 17 * 150)
}

test "neither a wait nor an empty run may strand the truck" {
  var trip = fresh_trip(terms_of(3))
  trip.drive_empty(:hyderabad)
  expect trip.drive_empty(:chennai) fails Obstacle.too_late
  expect trip.wait(7) fails Obstacle.too_late
  trip.wait(6)
  trip.drive_empty(:nagpur)
  expect trip.now == Spot { town: :nagpur, hour: 36 }
}

test "new costs apply only to later legs" {
  var trip = fresh_trip(terms_of(3))
  trip.wait(2)
  trip.revise(Truck { crew_per_day: 2400 }, 3)
  trip.wait(2)
  expect trip.cost() == 300 + 400
}

test "a pace or a deadline that can't get the truck home is refused" {
  expect begin(terms_of(1), in_hyderabad) is none
  var trip = fresh_trip(terms_of(3))
  trip.drive_empty(:hyderabad)
  expect trip.revise(Truck {}, 2) fails Obstacle.too_late
  expect trip.revise(Truck { pace: 250 }, 3) fails Obstacle.too_late
  expect trip.terms == terms_of(3)
}

test "the truck drives to the pickup, and is paid to wait there until the load is ready" {
  // It stands for two hours, and is in Raipur nine hours later.
  (ready_from, hours) = each((0, 0), (11, 0), (12, 1), (30, 19))
  var trip = fresh_trip(terms_of(9))
  trip.carry(Load { ..rice(:raipur, :cuttack, 30_000), ready_from }, idle: 2)
  expect trip.legs.size == (if hours == 0 { 3 } else { 4 })
  expect trip.legs[2].start == Spot { town: :raipur, hour: 11 }
  expect trip.legs.last()?.start == Spot { town: :raipur, hour: 11 + hours }
  expect trip.booked() == 1024 - (2 + hours) * 150
}

test "a load that can't be reached in time books nothing" {
  var trip = fresh_trip(terms_of(9))
  load = Load { ..rice(:raipur, :cuttack, 30_000), held_until: 10 }
  expect trip.carry(load, idle: 2) fails Obstacle.cannot_reach
  expect trip == fresh_trip(terms_of(9))
}
