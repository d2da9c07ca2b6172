import ./looks { expect_same_look }

test "left alone, the storm strikes its hill" {
  var world = World(1)
  for _ in 0..200 { _ = world.step(100) }
  expect world.storm.strikes.map(strike => (strike.place, strike.time))
    == [(hill, 3000), (hill, 20_000)]
}

test "touches that come at once strike in turn" {
  var world = World(1)
  for x in 1..=3 { world.call_bolt(Place { x, y: 0 }) }
  for _ in 0..50 { _ = world.step(100) }
  expect world.storm.strikes.map(strike => (strike.place.x, strike.time))
    == [(1, 100), (2, 500), (3, 900)]
}

test "thunder that was overtaken is heard as an echo" {
  var world = World(1), heard = List<Rumble>()
  world.call_bolt(hill)
  world.call_bolt(porch)
  for _ in 0..100 { heard.append(world.step(100)) }
  expect heard == [Rumble { paces: 0, is_echo: false }, Rumble { paces: 900, is_echo: true }]
}

// The second bolt falls 400 ms after the first, whose thunder takes 1,000 ms to come.
test "which rumble is the echo doesn't depend on where the frames fall" {
  (paces, expected) = each(
    (59, [(59, false), (100, true)]),
    (60, [(60, false), (100, true)]),
    (61, [(61, false), (100, false)]),
  )
  frame_ms = each(1, 16, 500)
  var world = World(1), heard = List<Rumble>()
  world.call_bolt(Place { x: porch.x - 100, y: porch.y })
  world.call_bolt(Place { x: porch.x + paces, y: porch.y })
  _ = world.step(0)
  _ = world.step(400)
  while world.storm.now < 2000 { heard.append(world.step(frame_ms)) }
  expect heard.map(rumble => (rumble.paces, rumble.is_echo)).sorted() == expected
}

test "under a rain of bolts, the far corner gets each era just as its flash showed it" {
  set_time_limit(10m)
  far_corner = Place { x: 1600, y: 1000 }
  var world = World(1), delivered = List<Int>()
  var flashes: List<Valley> = [world.valley]
  while world.storm.now < 42_000 {
    if world.storm.now < 22_000 { world.call_bolt(Place { x: 0, y: 0 }) }
    _ = world.step(400)
    if world.valley.era == flashes.size { flashes.push(world.valley) }
    era = world.storm.era_at(far_corner)
    expect_same_look(world.valley, flashes[era], era)
    if delivered.last() != era { delivered.push(era) }
  }

  expect delivered == List.filled_by(56, era => era)
}

test "no more than six touches wait their turn" {
  var world = World(1)
  for x in 1..=8 { world.call_bolt(Place { x, y: 0 }) }
  for _ in 0..50 { _ = world.step(100) }
  expect world.storm.strikes.map(strike => strike.place.x) == [1, 2, 3, 4, 5, 6]
}
