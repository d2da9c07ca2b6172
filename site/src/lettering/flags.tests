// A flag's shape and its place in the window, and the hint that goes with it.
import random
import shading { Vec2, vec2 }
import test_tabs { css, wait }
import ../history/land { doorstep, hilltop }
import ../planter { east_spot, north_spot }
import ../sights { shows_oak }
import ../visit { Visit }

with test_tabs

const hint = "Touch a flag to pull it up."

// The width and height of each flag's outline, which are the same in any color.
fn flag_shapes(visit: Visit) -> List<Vec2> {
  visit.boxes_of(".flag path").map(box => vec2(F32(box.width), F32(box.height)))
}

fn look_alike(shape: Vec2, other: Vec2) -> Bool { (shape - other).length() < 3 }

test "when its bolt falls, a flag changes its shape and the caption stops offering to pull it up" {
  set_time_limit(20m)
  visit = Visit(frame_rate: 5)
  visit.skip_to(1s)
  visit.set_stake("Oak", north_spot)
  visit.skip_to(2500ms)
  expect visit.advice() == hint
  fresh = flag_shapes(visit)[0]
  visit.skip_to(3500ms)
  expect visit.advice() == ""
  expect visit.has_only_flag_at(north_spot) and not look_alike(flag_shapes(visit)[0], fresh)
  visit.touch(north_spot)
  visit.watch(14s)
  expect visit.year() == "1700" and shows_oak(visit, north_spot)
}

test "a stake that's set after a bolt has its own hint, and a flag unlike the answered one" {
  set_time_limit(20m)
  visit = Visit(frame_rate: 5)
  visit.skip_to(1s)
  visit.set_stake("Oak", north_spot)
  visit.skip_to(3500ms)
  visit.set_stake("Oak", east_spot)
  visit.skip_to(4s)
  shapes = flag_shapes(visit)
  expect shapes.size == 2 and not look_alike(shapes[0], shapes[1])
  visit.skip_to(6400ms)
  expect visit.advice() == hint
  visit.skip_to(6600ms)
  expect visit.advice() == ""
  visit.skip_to(7s)
  visit.touch(east_spot)
  visit.skip_to(7600ms)
  expect visit.flags() == 0 and visit.ring_years() == ["1650"]
}

// The bolts fall on the porch, so that each flag is still standing when it's touched.
test "whenever the bolts fall, the hint and the flag offer just what a touch then does" {
  set_time_limit(20m)
  visit = Visit(frame_rate: 5)
  var rng = random.new(1), pulled = 0
  for k in 0..12 {
    wait(1s)
    foot = vec2(F32(100 + k * 60), 100)
    for _ in 0..rng.below(3) { visit.touch(doorstep) }
    wait(200ms * rng.below(3))
    visit.set_stake("Oak", foot)
    fresh = flag_shapes(visit)[0]
    wait(200ms * rng.below(6))
    if rng.chance(0.5) { visit.touch(doorstep) }
    wait(200ms * rng.below(6))

    offers = [visit.advice() == hint, look_alike(flag_shapes(visit)[0], fresh)]
    visit.touch(foot)
    is_pulled_up = visit.flags() == 0
    expect offers == [is_pulled_up, is_pulled_up]
    if is_pulled_up { pulled += 1 }
  }

  expect 3 <= pulled <= 9
}

fn stake_town_at_top(visit: Visit) {
  for _ in 0..12 { visit.tab.press("up") }
  visit.tab.press("t")
  visit.tab.press("space")
}

test "a town that's staked at the window's top has its whole flag in sight, and then its name" {
  set_time_limit(20m)
  (width, height) = each((1920, 969), (1366, 657), (844, 390), (960, 600))
  visit = Visit(width: width, height: height, frame_rate: 2)
  wait(1s)
  stake_town_at_top(visit)
  (x, _) = visit.pixel_of(hilltop)
  is_flagged = visit.has_only_flag_at_pixel(x, 0)
  wait(12s)
  expect (is_flagged, visit.gold_names()) == (true, ["Yarrowbourne"])
  expect visit.tab.bounding_box(css(".town.yours")).y >= 0
}

test "a stake at the window's top is pulled up by the press that set it" {
  set_time_limit(20m)
  visit = Visit(frame_rate: 5)
  visit.skip_to(1s)
  visit.tab.click("Oak")
  visit.touch_pixel(600, 1)
  expect visit.has_only_flag_at_pixel(600, 1)
  visit.touch_pixel(600, 1)
  expect visit.flags() == 0
  stake_town_at_top(visit)
  expect visit.flags() == 1
  visit.tab.press("space")
  visit.skip_to(2s)
  expect visit.flags() == 0 and visit.ring_years() == []
}

// Each of these windows is filled by the valley. One bolt answers each stake, and the next, on its
// spot, takes the flag away.
test "on any edge or corner of the window, a flag is whole, before its bolt and after" {
  set_time_limit(20m)
  (width, height) = each((1366, 700), (390, 700))
  visit = Visit(width: width, height: height, frame_rate: 2)
  wait(1s)
  (right, bottom) = (F64(width - 1), F64(height - 1))
  for x in [0, right * 0.6, right] {
    for y in [0, 80, bottom] {
      visit.tab.press("o")
      visit.touch_pixel(x, y)
      expect visit.has_only_flag_at_pixel(x, y)
      visit.touch(doorstep)
      wait(500ms)
      expect visit.has_only_flag_at_pixel(x, y)
      visit.touch_pixel(x, y)
      wait(1s)
    }
  }
}
