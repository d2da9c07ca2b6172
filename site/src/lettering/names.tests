import random
import shading { Vec2, vec2 }
import test_tabs { BoundingBox, wait }
import ../history/valley { Valley }
import ../visit { Visit }

fn expect_names_inside(visit: Visit) {
  // A browser lays things out in sixty-fourths of a pixel.
  (slack, window) = (1.0 / 64.0, visit.window())
  for box in visit.boxes_of(".town") {
    expect -slack <= box.x and box.x + box.width <= window.width + slack
    expect -slack <= box.y and box.y + box.height <= window.height + slack
  }
}

// Each name is whole and in the window, and clear of the others, the buttons and the caption.
fn expect_names_readable(visit: Visit) {
  expect_names_inside(visit)
  (names, covers) = (visit.boxes_of(".town"), visit.boxes_of("button, header"))
  for k, name in names {
    expect not (covers + names[..k]).any(other => other.overlaps(name))
  }
}

test "on a phone, a name at the edge is whole" with test_tabs {
  set_time_limit(20m)
  visit = Visit(seed: 12, width: 390, height: 800)
  wait(1s)
  expect visit.names().has("Hazelcote")
  expect_names_inside(visit)
}

test "in any window, just the towns whose middles are in it are named, and in full" with test_tabs {
  set_time_limit(20m)
  seed = each(3, 5, 12)
  (visit, towns) = (Visit(seed: seed, frame_rate: 30), Valley(u32(seed)).towns)
  var rng = random.new(seed)

  // All of this is over before the storm's first bolt can change the towns.
  for _ in 0..40 {
    visit.reshape(edit rng)
    wait(70ms)
    view = visit.view()
    in_window = towns.filter(town => {
      uv = view.uv_of(town.at)
      0 <= uv.x <= 1 and 0 <= uv.y <= 1
    })

    expect visit.names() == in_window.map(town => town.name)
    expect_names_inside(visit)
  }
}

test "two names that make way for the caption don't land on each other" with test_tabs {
  set_time_limit(20m)
  visit = Visit()
  wait(1s)
  for at in [vec2(200, 800), vec2(200, 960)] { visit.set_stake("Town", at) }
  for time in [2500ms, 10_500ms] {
    wait(time)
    expect visit.gold_names() == ["Yarrowbourne", "Heronstead"]
    expect_names_readable(visit)
  }
}

test "on an upright phone, your town's name doesn't hide a settlers' town's" with test_tabs {
  set_time_limit(20m)
  visit = Visit(width: 320, height: 454)
  wait(1s)
  for (x, y) in [(30.0, 130.0), (200.0, 150.0), (40.0, 330.0)] {
    visit.tab.click("Town")
    visit.touch_pixel(x, y)
  }

  wait(14s)
  expect ["Millcote", "Heronstead"].all(name => visit.names().has(name))
  expect_names_readable(visit)
}

fn middle_of(box: BoundingBox) -> Vec2 {
  vec2(F32(box.x + box.width / 2), F32(box.y + box.height / 2))
}

test "on a phone on its side, a name makes way for the buttons, and the others stay"
    with test_tabs {
  set_time_limit(20m)
  visit = Visit(width: 844, height: 390)
  wait(1s)
  expect visit.names() == ["Hazelfield", "Sallowmere", "Millcote"]
  expect_names_readable(visit)
  for k, expected in [vec2(507.5, 119), vec2(143.8, 188.8), vec2(739.1, 57.5)] {
    expect (middle_of(visit.boxes_of(".town")[k]) - expected).length() < 1
  }
}

// The towns are staked along the window's edges, where the buttons and the caption are. A key
// changes the caption without waiting for a frame.
test "in any window and storm, and whatever the caption says, every name can be read"
    with test_tabs {
  set_time_limit(20m)
  visit = Visit(seed: 3)
  var rng = random.new(3), most = 0
  for _ in 0..40 {
    (width, height) = (320 + rng.below(500), 320 + rng.below(300))
    visit.tab.resize(width, height)
    wait(200ms)
    expect_names_readable(visit)
    visit.tab.press("t")
    expect_names_readable(visit)
    visit.touch_pixel(F64(rng.below(width)), F64(if rng.chance(0.3) { 5 } else { height - 50 }))
    visit.tab.press("escape")
    visit.touch_pixel(F64(rng.below(width)), F64(height / 2))
    wait(300ms)
    expect_names_readable(visit)
    most = max(most, visit.names().size)
  }

  expect most >= 6
}

test "when the caption covers the whole window, names lie over it, whole and apart" with test_tabs {
  set_time_limit(20m)
  visit = Visit(width: 120, height: 120)
  visit.skip_to(1s)
  caption = visit.boxes_of("header")[0]
  expect caption.x <= 0 and caption.x + caption.width >= 120
  expect caption.y <= 0 and caption.y + caption.height >= 120
  expect visit.names() == ["Hazelfield", "Hazelley", "Sallowmere"]
  expect_names_inside(visit)
  names = visit.boxes_of(".town")
  for k, name in names { expect not names[..k].any(other => other.overlaps(name)) }
}

fn names_after(edit world: World, ms: Size) -> List<Text> {
  _ = world.step(ms)
  names_of(world, View(960, 600)).map(name => name.text)
}

// Each bolt is over a second from any town, and its thunder has crossed them all before the next.
test "for its first second, a flash names the towns of its own year" {
  set_time_limit(120s)
  var world = World(5), present = names_after(edit world, 0), gained = 0, lost = 0
  for era in 1..=20 {
    world.call_bolt(Place { x: 800, y: 0 })
    flashed = names_after(edit world, 0)
    living = world.valley.towns_at(era)
    expect flashed == living.map(town => town.name)
    expect names_after(edit world, 999) == flashed
    expect names_after(edit world, 1) == present
    expect names_after(edit world, 14_000) == flashed
    gained += flashed.count(name => not present.has(name))
    lost += present.count(name => not flashed.has(name))
    present = flashed
  }

  expect gained > 0 and lost > 0
}
