test "a route adds up the distance and the tolls of its roads" {
  expect towns_along(:nagpur, :patna) == [:nagpur, :jabalpur, :patna]
  expect route(:nagpur, :patna) == Route { km: 280 + 700, tolls: 1200 + 2400, next: :jabalpur }
  expect towns_along(:pune, :pune) == [:pune]
}

test "a route is the same both ways, and no detour is shorter" {
  for from in Town.all {
    for to in Town.all {
      (there, back) = (route(from, to), route(to, from))
      expect (there.km, there.tolls) == (back.km, back.tolls)
      expect (there.km > 0 and there.tolls > 0) == (from != to)
      expect Town.all.all(via => there.km <= route(from, via).km + route(via, to).km)
    }
  }
}

test "every road is the shortest way between its ends" {
  for link in all {
    expect route(link.from, link.to) == Route { km: link.km, tolls: link.toll, next: link.to }
  }
}

test "of two routes that are as short, the one with the lower tolls is driven" {
  // By Bengaluru it's 1,190 km too, with tolls of ₹5,700.
  expect towns_along(:pune, :chennai) == [:pune, :hyderabad, :chennai]
  expect towns_along(:chennai, :pune) == [:chennai, :hyderabad, :pune]
  expect route(:pune, :chennai) == Route { km: 1190, tolls: 5000, next: :hyderabad }
}

test "a shorter route is driven even if its tolls are higher" {
  // By Pune it's 860 km, with tolls of ₹4,000.
  expect route(:nagpur, :mumbai) == Route { km: 800, tolls: 4400, next: :mumbai }
}

test "no detour that's as short has lower tolls" {
  for from in Town.all {
    for to in Town.all {
      for via in Town.all {
        (direct, first, second) = (route(from, to), route(from, via), route(via, to))
        if first.km + second.km == direct.km { expect direct.tolls <= first.tolls + second.tolls }
      }
    }
  }
}

// A saved leg keeps its towns, and reads its distance and tolls from the table. So editing a road
// would change what old trips have booked, and could leave one unreadable. Save those figures with
// each leg before you change this test.
test "the roads are those that saved trips were booked on" {
  routes_between = Town.all.flat_map(from => Town.all.map(to => route(from, to)))
  expect routes_between.sum(way => Int(way.km)) == 538760
  expect routes_between.sum(way => Int(way.tolls)) == 2234000
}
