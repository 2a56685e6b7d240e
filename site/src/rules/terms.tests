import ./samples { at_home, rice, terms_of }

test "a load may weigh just what the truck carries, and no more" {
  expect terms_of(9).obstacle(at_home, rice(:nagpur, :pune, 1, tonnes: 16.0)) is none
  expect terms_of(9).obstacle(at_home, rice(:nagpur, :pune, 1, tonnes: 16.1)) == :too_heavy
}

test "a load may bring the truck home in the last hour, and no later" {
  // Fifteen hours each way and six of handling fill three days exactly.
  load = rice(:nagpur, :hyderabad, 30_000)
  expect terms_of(3).obstacle(at_home, load) is none
  expect terms_of(3).obstacle(Spot { town: :nagpur, hour: 1 }, load) == :too_late
}

test "the empty run to a pickup counts toward the deadline" {
  load = rice(:raipur, :nagpur, 30_000)
  expect terms_of(2).obstacle(Spot { town: :raipur, hour: 1 }, load) is none
  expect terms_of(2).obstacle(Spot { town: :nagpur, hour: 1 }, load) == :too_late
}

test "a held load can be reached in its last hour, and no later" {
  // Raipur is nine hours away.
  load = Load { ..rice(:raipur, :nagpur, 30_000), held_until: 9 }
  expect terms_of(9).obstacle(at_home, load) is none
  expect terms_of(9).obstacle(Spot { town: :nagpur, hour: 1 }, load) == :cannot_reach
}

test "the wait for a load counts toward the deadline" {
  load = rice(:raipur, :nagpur, 30_000)
  expect terms_of(3).obstacle(at_home, Load { ..load, ready_from: 21 }) is none
  expect terms_of(3).obstacle(at_home, Load { ..load, ready_from: 22 }) == :too_late
}

test "being out of reach comes after being too heavy, and before being home late" {
  load = Load { ..rice(:raipur, :delhi, 30_000), held_until: 8 }
  expect terms_of(1).obstacle(at_home, load) == :cannot_reach
  expect terms_of(1).obstacle(at_home, Load { ..load, tonnes: 16.1 }) == :too_heavy
}

test "a load falls short by the hours that it's missed, or else by those that it's home late" {
  // It takes nine hours to fetch, six to load and unload, and nine to carry home.
  load = rice(:raipur, :nagpur, 30_000)
  expect terms_of(1).hours_short(at_home, Load { ..load, held_until: 7 }) == 2
  expect terms_of(1).hours_short(at_home, Load { ..load, held_until: 9 }) == 12
}
