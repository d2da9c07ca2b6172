test "left alone, the storm strikes its hill" {
  var world = World(1)
  for _ in 0..200 { _ = world.step(100) }
  expect world.storm.strikes.map(strike => (strike.place, strike.time))
    == [(hill, 3000), (hill, 20_000)]
}

test "touches that come at once strike in turn" {
  var world = World(1)
  for x in 1..=3 { world.call_bolt(Place { x, y: 0 }) }
  for _ in 0..50 { _ = world.step(100) }
  expect world.storm.strikes.map(strike => (strike.place.x, strike.time))
    == [(1, 100), (2, 500), (3, 900)]
}

test "thunder that was overtaken is heard as an echo" {
  var world = World(1), heard = List<Rumble>()
  world.call_bolt(hill)
  world.call_bolt(porch)
  for _ in 0..100 { heard.append(world.step(100)) }
  expect heard == [Rumble { paces: 0, is_echo: false }, Rumble { paces: 900, is_echo: true }]
}
