test "left alone, the storm strikes its hill" {
  var world = World(1)
  for _ in 0..200 { _ = world.step(100) }
  expect world.storm.strikes.map(strike => (strike.place, strike.time))
    == [(hill, 3000), (hill, 20_000)]
}

test "touches that come at once strike in turn" {
  var world = World(1)
  for x in 1..=3 { world.call_bolt(Place { x, y: 0 }) }
  for _ in 0..50 { _ = world.step(100) }
  expect world.storm.strikes.map(strike => (strike.place.x, strike.time))
    == [(1, 100), (2, 500), (3, 900)]
}

test "thunder that was overtaken is heard as an echo" {
  var world = World(1), heard = List<Rumble>()
  world.call_bolt(hill)
  world.call_bolt(porch)
  for _ in 0..100 { heard.append(world.step(100)) }
  expect heard == [Rumble { paces: 0, is_echo: false }, Rumble { paces: 900, is_echo: true }]
}

// The second bolt falls 400 ms after the first, whose thunder takes 1,000 ms to come.
test "which rumble is the echo doesn't depend on where the frames fall" {
  (paces, expected) = each(
    (59, [(59, false), (100, true)]),
    (60, [(60, false), (100, true)]),
    (61, [(61, false), (100, false)]),
  )
  frame_ms = each(1, 16, 500)
  var world = World(1), heard = List<Rumble>()
  world.call_bolt(Place { x: porch.x - 100, y: porch.y })
  world.call_bolt(Place { x: porch.x + paces, y: porch.y })
  _ = world.step(0)
  _ = world.step(400)
  while world.storm.now < 2000 { heard.append(world.step(frame_ms)) }
  expect heard.map(rumble => (rumble.paces, rumble.is_echo)).sorted() == expected
}
