import random { Rng }
import test_tabs { BoundingBox, BrowserTab, css, wait }
import ./history/land { hilltop }
import ./history/valley { Valley }
import ./viewer { open_seed, pixel_of, set_stake, touch, touch_pixel }

fn year_and_news(tab: BrowserTab) -> List<Text> { tab.texts(css(".year, .news")) }

test "the news of the pear tree waits for the thunder to reach it" with test_tabs {
  set_time_limit(20m)
  tab = open_seed(1)
  wait(12500ms)
  expect year_and_news(tab) == ["1650", "The house has a new wing."]
  wait(1s)
  expect year_and_news(tab) == ["1650", "The pear tree is gone. The house has a new wing."]
}

test "a town's founding is told when the town is on the map" with test_tabs {
  set_time_limit(20m)
  tab = open_seed(5)
  wait(1s)
  touch(tab, doorstep)
  wait(10s)
  expect year_and_news(tab) == ["1650", "The pear tree is gone. The house has a new wing."]
  expect not tab.texts(css(".town")).has("Ashholt")
  wait(2s)
  expect tab.texts(css(".town")).has("Ashholt")
  expect year_and_news(tab)
    == ["1650", "The pear tree is gone. The house has a new wing. Ashholt is founded."]
}

test "a town's news that comes late has its year, and is told once" with test_tabs {
  set_time_limit(20m)
  tab = open_seed(5)
  wait(1s)
  touch(tab, doorstep)
  wait(2s)
  touch(tab, doorstep)
  wait(8s)
  expect tab.texts(css(".year")) == ["1700"]
  expect not tab.has_text(css(".lettering"), "Ashholt")
  wait(2s)
  expect tab.has_text(css(".news"), "1650: Ashholt is founded.")
  wait(3s)
  expect tab.has_text(css(".news"), "1650: Ashholt is founded.")
  touch(tab, doorstep)
  for _ in 0..60 {
    wait(500ms)
    expect not tab.has_text(css(".news"), "Ashholt is founded.")
  }
}

test "a town's news is told though its year went by in a ring's wake" with test_tabs {
  set_time_limit(20m)
  tab = open_seed(1)
  wait(1s)
  for _ in 0..4 {
    touch(tab, hilltop)
    wait(500ms)
  }

  touch(tab, doorstep)
  wait(800ms)
  expect year_and_news(tab) == ["1850", "Someone has added a tower."]
  wait(1200ms)
  expect year_and_news(tab) == ["1850", "Someone has added a tower. 1800: Hartham is founded."]
}

fn names_after(edit world: World, ms: Size) -> List<Text> {
  _ = world.step(ms)
  town_names(world, View(960, 600)).map(name => name.text)
}

// Each bolt is over a second from any town, and its thunder has crossed them all before the next.
test "for its first second, a flash names the towns of its own year" {
  set_time_limit(120s)
  var world = World(5), present = names_after(edit world, 0), gained = 0, lost = 0
  for era in 1..=20 {
    world.call_bolt(Place { x: 800, y: 0 })
    flashed = names_after(edit world, 0)
    living = world.valley.towns.filter(town => town.is_lived_in(F32(year_of(era))))
    expect flashed == living.map(town => town.name)
    expect names_after(edit world, 999) == flashed
    expect names_after(edit world, 1) == present
    expect names_after(edit world, 14_000) == flashed
    gained += flashed.count(name => not present.has(name))
    lost += present.count(name => not flashed.has(name))
    present = flashed
  }

  expect gained > 0 and lost > 0
}

test "a line that follows a dated one has its year too" {
  lines = [(2, "Home."), (2, "Town."), (1, "Late."), (2, "Town."), (2, "Winter.")]
  expect dated(lines.map(((era, text)) => Line { text, era, subject: porch }), 2)
    == ["Home.", "Town.", "1650: Late.", "1700: Town.", "1700: Winter."]
}

fn boxes_of(tab: BrowserTab, selector: Str) -> List<BoundingBox> {
  if tab.count(css(selector)) == 0 { [] } else { tab.bounding_boxes(css(selector)) }
}

fn expect_years_apart(tab: BrowserTab) {
  boxes = boxes_of(tab, ".ring")
  for k, a in boxes {
    for b in boxes[..k] {
      expect a.x + a.width <= b.x
        or b.x + b.width <= a.x
        or a.y + a.height <= b.y
        or b.y + b.height <= a.y
    }
  }
}

test "under six quick bolts no two years overlap, and the leading ring keeps its own"
    with test_tabs {
  set_time_limit(20m)
  (width, height) = each((960, 600), (390, 800))
  tab = open_seed(1, width: width, height: height)
  wait(1s)
  for _ in 0..6 { touch(tab, hilltop) }
  for _ in 0..115 {
    wait(100ms)
    expect_years_apart(tab)
    year = tab.texts(css(".year"))[0].to_int() else panic("the year is a number")
    if year < 1900 { expect tab.texts(css(".ring")).has("{year + 50}") }
  }

  expect tab.texts(css(".year, .ring")) == ["1900"]
}

fn expect_names_inside(tab: BrowserTab, width: Int, height: Int) {
  // A browser lays things out in sixty-fourths of a pixel.
  slack = 1.0 / 64.0
  for box in boxes_of(tab, ".town") {
    expect -slack <= box.x and box.x + box.width <= F64(width) + slack
    expect -slack <= box.y and box.y + box.height <= F64(height) + slack
  }
}

test "on a phone, a name at the edge is whole" with test_tabs {
  set_time_limit(20m)
  tab = open_seed(12, width: 390, height: 800)
  wait(1s)
  expect tab.texts(css(".town")).has("Hazelcote")
  expect_names_inside(tab, 390, 800)
}

// The box in which the house and the pear tree are drawn, when they're at their largest.
fn home_box(tab: BrowserTab, view: View) -> BoundingBox {
  (top_left, size) = if view.is_tall {
    (vec2(-170, -215), vec2(350, 240))
  } else {
    (vec2(-225, -215), vec2(405, 255))
  }

  (left, top) = pixel_of(tab, doorstep + view.turn(top_left))
  BoundingBox { x: left, y: top, width: F64(size.x / view.pixel), height: F64(size.y / view.pixel) }
}

test "on a phone, the buttons are clear of the house, and nothing is under the caption"
    with test_tabs {
  set_time_limit(20m)
  tab = open_seed(1)
  wait(200ms)
  set_stake(tab, "Town", vec2(1450, 600))
  set_stake(tab, "Town", vec2(530, 850))
  touch(tab, vec2(1000, 700))
  wait(5s)
  touch(tab, hilltop)
  tab.click("Oak")
  for (width, height) in [(320, 480), (320, 568), (390, 800), (480, 320), (568, 320), (960, 600)] {
    tab.resize(width, height)
    wait(200ms)
    (buttons, caption) = (boxes_of(tab, "button"), tab.bounding_box(css("header")))
    expect buttons.size == 3 and tab.count(css(".town.yours")) == 2
    for k, button in buttons {
      expect button.x >= 0 and button.x + button.width <= F64(width) and button.y >= 0
      expect not button.overlaps(caption)
        and not button.overlaps(home_box(tab, View(width, height)))
      expect not buttons[..k].any(other => other.overlaps(button))
    }

    if width > height {
      expect not caption.overlaps(home_box(tab, View(width, height)))
    }

    expect not boxes_of(tab, ".town").any(name => name.overlaps(caption))
  }
}

// Gives the window any shape, from a small phone's to a desk's.
fn reshape(tab: BrowserTab, edit rng: Rng) -> (Int, Int) {
  (width, height) = (300 + rng.below(1300), 300 + rng.below(1000))
  tab.resize(width, height)
  (width, height)
}

test "in any window, just the towns whose middles are in it are named, and in full" with test_tabs {
  set_time_limit(20m)
  seed = each(3, 5, 12)
  (tab, towns) = (open_seed(seed), Valley(u32(seed)).towns)
  var rng = random.new(seed)

  // All of this is over before the storm's first bolt can change the towns.
  tab.set_frame_rate(30)
  for _ in 0..40 {
    (width, height) = reshape(tab, edit rng)
    wait(70ms)
    in_window = towns.filter(town => {
      uv = View(width, height).uv_of(town.at)
      0 <= uv.x <= 1 and 0 <= uv.y <= 1
    })

    expect tab.texts(css(".town")) == in_window.map(town => town.name)
    expect_names_inside(tab, width, height)
  }
}

// In a small window a button may lie on the spot, and then this touches just below it.
fn touch_clear_of_buttons(tab: BrowserTab, at: Vec2) {
  (x, y) = pixel_of(tab, at)
  buttons = tab.bounding_box(css(".buttons"))
  is_covered = buttons.overlaps(BoundingBox { x: x - 1, y: y - 1, width: 2, height: 2 })
  tab.point_at(css("canvas"), x, if is_covered { buttons.y + buttons.height + 2 } else { y })
  tab.pointer_down()
  tab.pointer_up()
}

test "in any window and storm, no years overlap, and the awaited ring has its own" with test_tabs {
  set_time_limit(20m)
  tab = open_seed(1)
  var rng = random.new(1)
  for _ in 0..80 {
    // These are in sight in every window.
    touch_clear_of_buttons(tab, vec2(F32(250 + rng.below(300)), F32(250 + rng.below(300))))
    _ = reshape(tab, edit rng)
    wait(200ms)
    expect_years_apart(tab)
    expect tab.texts(css(".ring")).any(year => tab.has_text(css(".coming"), "brings {year} "))
  }
}

// The second bolt falls 400 ms after the first and about 40 paces ahead of it, so the two rings
// come in within a few paces of each other.
test "of two rings that are neck and neck, the one that brings its year first has the label" {
  set_time_limit(120s)
  var storm = Storm()
  expect storm.strike(places.hill)
  _ = storm.roll(400)
  expect storm.strike(Place { x: each(432..=438), y: each(317..=322) })
  while storm.awaited() is some(next) {
    tags = ring_tags(storm, View(960, 600), vec2(960, 600))
    expect tags.map(tag => tag.text) == ["{year_of(next.era)}"]
    _ = storm.roll(17)
  }
}

// Each name is whole and in the window, and clear of the others, the buttons and the caption.
fn expect_names_readable(tab: BrowserTab, width: Int, height: Int) {
  expect_names_inside(tab, width, height)
  (names, covers) = (boxes_of(tab, ".town"), boxes_of(tab, "button, header"))
  for k, name in names {
    expect not (covers + names[..k]).any(other => other.overlaps(name))
  }
}

test "two names that make way for the caption don't land on each other" with test_tabs {
  set_time_limit(20m)
  tab = open_seed(1)
  wait(1s)
  for at in [vec2(200, 800), vec2(200, 960)] { set_stake(tab, "Town", at) }
  for time in [2500ms, 10_500ms] {
    wait(time)
    expect tab.texts(css(".town.yours")) == ["Yarrowbourne", "Heronstead"]
    expect_names_readable(tab, 960, 600)
  }
}

test "on an upright phone, your town's name doesn't hide a settlers' town's" with test_tabs {
  set_time_limit(20m)
  tab = open_seed(1, width: 320, height: 454)
  wait(1s)
  for (x, y) in [(30.0, 130.0), (200.0, 150.0), (40.0, 330.0)] {
    tab.click("Town")
    touch_pixel(tab, x, y)
  }

  wait(14s)
  expect ["Millcote", "Heronstead"].all(name => tab.texts(css(".town")).has(name))
  expect_names_readable(tab, 320, 454)
}

fn middle_of(box: BoundingBox) -> Vec2 {
  vec2(F32(box.x + box.width / 2), F32(box.y + box.height / 2))
}

test "on a phone on its side, a name makes way for the buttons, and the others stay"
    with test_tabs {
  set_time_limit(20m)
  tab = open_seed(1, width: 844, height: 390)
  wait(1s)
  expect tab.texts(css(".town")) == ["Hazelfield", "Sallowmere", "Millcote"]
  expect_names_readable(tab, 844, 390)
  for k, expected in [vec2(507.5, 119), vec2(143.8, 188.8), vec2(739.1, 57.5)] {
    expect (middle_of(boxes_of(tab, ".town")[k]) - expected).length() < 1
  }
}

// The towns are staked along the window's edges, where the buttons and the caption are. A key
// changes the caption without waiting for a frame.
test "in any window and storm, and whatever the caption says, every name can be read"
    with test_tabs {
  set_time_limit(20m)
  tab = open_seed(3)
  var rng = random.new(3), most = 0
  for _ in 0..40 {
    (width, height) = (320 + rng.below(500), 320 + rng.below(300))
    tab.resize(width, height)
    wait(200ms)
    expect_names_readable(tab, width, height)
    tab.press("t")
    expect_names_readable(tab, width, height)
    touch_pixel(tab, F64(rng.below(width)), F64(if rng.chance(0.3) { 5 } else { height - 50 }))
    tab.press("escape")
    touch_pixel(tab, F64(rng.below(width)), F64(height / 2))
    wait(300ms)
    expect_names_readable(tab, width, height)
    most = max(most, tab.count(css(".town")))
  }

  expect most >= 6
}
