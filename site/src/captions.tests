fn names_after(edit world: World, ms: Size) -> List<Text> {
  _ = world.step(ms)
  town_names(world, View(960, 600)).map(name => name.text)
}

// Each bolt is over a second from any town, and its thunder has crossed them all before the next.
test "for its first second, a flash names the towns of its own year" {
  set_time_limit(120s)
  var world = World(5), present = names_after(edit world, 0), gained = 0, lost = 0
  for era in 1..=20 {
    world.call_bolt(Place { x: 800, y: 0 })
    flashed = names_after(edit world, 0)
    living = world.valley.towns.filter(town => town.is_lived_in(F32(year_of(era))))
    expect flashed == living.map(town => town.name)
    expect names_after(edit world, 999) == flashed
    expect names_after(edit world, 1) == present
    expect names_after(edit world, 14_000) == flashed
    gained += flashed.count(name => not present.has(name))
    lost += present.count(name => not flashed.has(name))
    present = flashed
  }

  expect gained > 0 and lost > 0
}

test "a line that follows a dated one has its year too" {
  lines = [(2, "Home."), (2, "Town."), (1, "Late."), (2, "Town."), (2, "Winter.")]
  expect dated(lines.map(((era, text)) => Line { text, era, subject: porch }), 2)
    == ["Home.", "Town.", "1650: Late.", "1700: Town.", "1700: Winter."]
}

// The second bolt falls 400 ms after the first and about 40 paces ahead of it, so the two rings
// come in within a few paces of each other.
test "of two rings that are neck and neck, the one that brings its year first has the label" {
  set_time_limit(120s)
  var storm = Storm()
  expect storm.strike(places.hill)
  _ = storm.roll(400)
  expect storm.strike(Place { x: each(432..=438), y: each(317..=322) })
  while storm.awaited() is some(next) {
    tags = ring_tags(storm, View(960, 600), vec2(960, 600))
    expect tags.map(tag => tag.text) == ["{year_of(next.era)}"]
    _ = storm.roll(17)
  }
}
