test "left alone, the storm strikes its hill" {
  var world = World(1)
  for _ in 0..200 { _ = world.step(100) }
  expect world.storm.strikes.map(strike => (strike.place, strike.time))
    == [(hill, 3000), (hill, 20_000)]
}

test "touches that come at once strike in turn" {
  var world = World(1)
  for x in 1..=3 { world.call_bolt(Place { x, y: 0 }) }
  for _ in 0..50 { _ = world.step(100) }
  expect world.storm.strikes.map(strike => (strike.place.x, strike.time))
    == [(1, 100), (2, 500), (3, 900)]
}
