import ./places { hill }

test "thunder from the hill reaches the porch after nine seconds" {
  var storm = Storm()
  expect storm.strike(hill)
  expect storm.roll(9000) == []
  expect (storm.era_at(hill), storm.era_at(porch)) == (1, 0)
  expect storm.roll(1) == [Strike { place: hill, time: 0, era: 1 }]
  expect storm.era_at(porch) == 1
}

test "quick strikes leave the land in bands" {
  var storm = Storm()
  for _ in 0..3 {
    expect storm.strike(hill)
    expect not storm.strike(hill)
    _ = storm.roll(1000)
  }

  expect [450, 550, 650, 750].map(x => storm.era_at(Place { x, y: 300 })) == [3, 2, 1, 0]
}

test "thunder that was overtaken still rumbles, but doesn't turn the years back" {
  var storm = Storm()
  expect storm.strike(hill)
  _ = storm.roll(1000)
  expect storm.strike(porch)
  expect storm.awaited()?.era == 2
  expect storm.roll(1).map(strike => strike.era) == [2]
  expect storm.awaited() is none
  expect storm.roll(8000).map(strike => strike.era) == [1]
  expect storm.era_at(porch) == 2
}

type Pause = Int where 0 <= it <= 12_000

test "matches a storm that forgets nothing" (steps: List<(Place, Pause)>, watched: Place) {
  var storm = Storm(), arrivals = List<Int>(), rumbles = 0
  for (place, pause) in steps {
    paces = F64(place.x - watched.x).hypot(F64(place.y - watched.y)).to_int_clamped()
    if storm.strike(place) { arrivals.push(storm.now + paces * 10) }
    rumbles += storm.roll(pause).size
    storm.settle()
    newest = arrivals.find_last_where(time => time < storm.now) else -1
    expect storm.era_at(watched) == newest + 1
  }

  expect rumbles + storm.roll(20_000).size == arrivals.size
}
