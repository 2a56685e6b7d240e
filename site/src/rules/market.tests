test "a town hears of its own loads at three rates, and less often of its neighbours'" {
  heard = prospects(:nagpur)
  oranges = heard.filter(each => each.load.goods == "Oranges")
  expect oranges.map(each => (each.load.price, each.chance))
    == [(20_400, 15), (24_000, 15), (27_600, 15)]
  expect heard.filter(each => each.load.from == :raipur).map(each => each.chance)
    == List.filled(12, 3)
  expect not heard.any(each => each.load.from == :hyderabad)
}

test "calls come only at calling time" (seed: u32, town: Town) {
  expect calls(seed, Spot { town, hour: 7 }).is_empty()
}

test "calls come as often as the table says" {
  var heard = 0
  for round in 0..1000 {
    heard += calls(1, Spot { town: :hyderabad, hour: round * 6 }).size
  }

  // Six loads at three rates, each with a chance of 15%, make 2.7 calls a round.
  expect 2550 <= heard <= 2850
}

test "a made-up broker adds at most 15% if he's pressed" (seed: u32, town: Town) {
  for call in calls(seed, Spot { town, hour: 0 }) {
    expect call.limit * 100 <= call.load.price * 115
  }
}
