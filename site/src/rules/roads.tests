test "a route adds up the distance and the tolls of its roads" {
  expect towns_along(:nagpur, :patna) == [:nagpur, :jabalpur, :patna]
  expect route(:nagpur, :patna) == Route { km: 280 + 700, tolls: 1200 + 2400, next: :jabalpur }
  expect towns_along(:pune, :pune) == [:pune]
}

test "a route is the same both ways, and no detour is shorter" {
  for from in Town.all {
    for to in Town.all {
      (there, back) = (route(from, to), route(to, from))
      expect (there.km, there.tolls) == (back.km, back.tolls)
      expect (there.km > 0 and there.tolls > 0) == (from != to)
      expect Town.all.all(via => there.km <= route(from, via).km + route(via, to).km)
    }
  }
}

test "every road is the shortest way between its ends" {
  for link in all {
    expect route(link.from, link.to) == Route { km: link.km, tolls: link.toll, next: link.to }
  }
}
