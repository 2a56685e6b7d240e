const nagpur = Spot { town: :nagpur, hour: 0 }

test "an empty run pays for diesel, wear, tolls and the crew" {
  run = empty_run(Truck {}, nagpur, :hyderabad)
  expect run.kind() == :empty and run.end == Spot { town: :hyderabad, hour: 15 }

  // 500 km takes 100 litres at ₹92, and 15 hours at ₹150.
  expect (run.diesel, run.wear, run.tolls(), run.crew) == (9200, 2000, 2400, 2250)
  expect run.profit() == -15_850
}

test "a haul counts the empty run to its pickup, and the time to load and unload" {
  steel = Load { goods: "Steel", from: :raipur, to: :cuttack, tonnes: 15.0, price: 30_000 }
  job = haul(Truck {}, nagpur, steel)

  // 290 km empty take 8.7 hours, and 540 km loaded take 16.2.
  expect job.approach.cost() == 5336 + 1160 + 1300 + 9 * 150
  expect job.carry.cost() == 12_420 + 2160 + 1800 + (17 + 6) * 150
  expect job.carry.end == Spot { town: :cuttack, hour: 32 }
  expect job.profit() == 1024
}

test "a pickup in the same town needs no empty run" {
  rice = Load { goods: "Rice", from: :nagpur, to: :pune, tonnes: 15.0, price: 30_000 }
  approach = haul(Truck {}, nagpur, rice).approach
  expect approach.hours() == 0 and approach.cost() == 0
}

test "a day's wait costs the day rate, even an hour at a time" (truck: Truck) {
  var total = 0
  for hour in 0..12 { total += wait(truck, Spot { town: :pune, hour }, 1).cost() }
  expect total == truck.crew_per_day
}

test "diesel and wear are rounded up to a rupee" {
  // 290 km at 4.7 km a litre and ₹91.37 come to ₹5,637.72, and at ₹3.33 a km to ₹965.70.
  run = empty_run(
    Truck { empty_mileage: 4.7, diesel_price: 91.37, wear_per_km: 3.33 },
    nagpur,
    :raipur,
  )
  expect (run.diesel, run.wear) == (5638, 966)
}
