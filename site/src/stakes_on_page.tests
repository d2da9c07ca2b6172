// What comes of stakes, as the page shows it. Each test is a visit to seed 1 at 960 by 600, where
// the storm's own bolts fall at 3 s and 20 s.
import random
import shading { Vec2, vec2 }
import test_tabs { BrowserTab, TestColor, css, wait }
import ./history/land { doorstep, hilltop }
import ./picture/view { View }
import ./viewer { open_seed, pixel_of, set_stake, touch, touch_pixel }

with test_tabs

data Visit { tab: BrowserTab, opened: Moment }

fn Visit.new() -> Visit {
  tab = open_seed(1)
  tab.set_frame_rate(5)
  Visit { tab, opened: Clock.now() }
}

// Waits until this long after the page opened.
fn Visit.skip_to(self, time: Duration) {
  @tab.set_gpu_drawing(false)
  wait(@opened + time - Clock.now())
}

// The same, but it draws the end of the wait.
fn Visit.watch(self, time: Duration, drawn: Duration = 200ms) {
  @skip_to(time - drawn)
  @tab.set_gpu_drawing(true)
  wait(drawn)
}

fn Visit.look(self, at: Vec2) -> TestColor {
  (x, y) = pixel_of(@tab, at)
  @tab.color_at(css("canvas"), x, y)
}

fn Visit.flags(self) -> Int { @tab.count(css(".flag")) }
fn Visit.year(self) -> Text { @tab.texts(css(".year")).join("") }
fn Visit.news(self) -> Text { @tab.texts(css(".news")).join("") }
fn Visit.gold_names(self) -> List<Text> { @tab.texts(css(".town.yours")) }

// Whether the bright crown of a young oak is above this spot.
fn Visit.shows_oak(self, foot: Vec2) -> Bool {
  crown = List.filled_by(9, k => @look(foot + vec2(F32(k % 3 * 8 - 8), F32(k / 3 * 6 - 40))))
  crown.count(color => color.g > color.b + 45 and color.g > color.r + 15) >= 6
}

const oak_spot = vec2(600, 150)
const town_spot = vec2(1450, 600)

fn Visit.advice(self) -> Text { @tab.texts(css(".advice")).join("") }
fn Visit.rings(self) -> List<Text> { @tab.texts(css(".ring")) }

// Whether there's just one flag, with its foot on this spot.
fn Visit.has_only_flag_at(self, foot: Vec2) -> Bool {
  if @flags() != 1 { return false }
  (x, y) = pixel_of(@tab, foot)
  flag = @tab.bounding_box(css(".flag path"))
  (flag.x - x).abs() < 2 and (flag.y + flag.height - y).abs() < 2
}

const hint = "Touch a flag to pull it up."

// The width and height of each flag's outline, which are the same in any color.
fn Visit.flag_shapes(self) -> List<Vec2> {
  @tab.bounding_boxes(css(".flag path")).map(box => vec2(F32(box.width), F32(box.height)))
}

fn look_alike(shape: Vec2, other: Vec2) -> Bool { (shape - other).length() < 3 }

test "when its bolt falls, a flag changes its shape and the caption stops offering to pull it up" {
  set_time_limit(20m)
  visit = Visit()
  visit.skip_to(1s)
  set_stake(visit.tab, "Oak", oak_spot)
  visit.skip_to(2500ms)
  expect visit.advice() == hint
  fresh = visit.flag_shapes()[0]
  visit.skip_to(3500ms)
  expect visit.advice() == ""
  expect visit.has_only_flag_at(oak_spot) and not look_alike(visit.flag_shapes()[0], fresh)
  touch(visit.tab, oak_spot)
  visit.watch(14s)
  expect visit.year() == "1700" and visit.shows_oak(oak_spot)
}

test "a stake that's set after a bolt has its own hint, and a flag unlike the answered one" {
  set_time_limit(20m)
  visit = Visit()
  visit.skip_to(1s)
  set_stake(visit.tab, "Oak", oak_spot)
  visit.skip_to(3500ms)
  set_stake(visit.tab, "Oak", town_spot)
  visit.skip_to(4s)
  shapes = visit.flag_shapes()
  expect shapes.size == 2 and not look_alike(shapes[0], shapes[1])
  visit.skip_to(6400ms)
  expect visit.advice() == hint
  visit.skip_to(6600ms)
  expect visit.advice() == ""
  visit.skip_to(7s)
  touch(visit.tab, town_spot)
  visit.skip_to(7600ms)
  expect visit.flags() == 0 and visit.rings() == ["1650"]
}

// The bolts fall on the porch, so that each flag is still standing when it's touched.
test "whenever the bolts fall, the hint and the flag offer just what a touch then does" {
  set_time_limit(20m)
  visit = Visit()
  var rng = random.new(1), pulled = 0
  for k in 0..12 {
    wait(1s)
    foot = vec2(F32(100 + k * 60), 100)
    for _ in 0..rng.below(3) { touch(visit.tab, doorstep) }
    wait(200ms * rng.below(3))
    set_stake(visit.tab, "Oak", foot)
    fresh = visit.flag_shapes()[0]
    wait(200ms * rng.below(6))
    if rng.chance(0.5) { touch(visit.tab, doorstep) }
    wait(200ms * rng.below(6))

    offers = [visit.advice() == hint, look_alike(visit.flag_shapes()[0], fresh)]
    touch(visit.tab, foot)
    is_pulled_up = visit.flags() == 0
    expect offers == [is_pulled_up, is_pulled_up]
    if is_pulled_up { pulled += 1 }
  }

  expect 3 <= pulled <= 9
}

// Whether there's just one flag, wholly in the window, with an end of its pole on this pixel.
fn shows_flag_at(tab: BrowserTab, x: F64, y: F64) -> Bool {
  if tab.count(css(".flag")) != 1 { return false }
  (flag, window) = (tab.bounding_box(css(".flag path")), tab.bounding_box(css("canvas")))
  (right, bottom) = (flag.x + flag.width, flag.y + flag.height)

  // Its outline is drawn a pixel beyond that box.
  is_whole = min(flag.x, flag.y) >= 1 and right <= window.width - 1 and bottom <= window.height - 1
  is_whole
    and min((flag.x - x).abs(), (right - x).abs()) < 3
    and min((flag.y - y).abs(), (bottom - y).abs()) < 3
}

fn stake_town_at_top(tab: BrowserTab) {
  for _ in 0..12 { tab.press("up") }
  tab.press("t")
  tab.press("space")
}

test "a town that's staked at the window's top has its whole flag in sight, and then its name" {
  set_time_limit(20m)
  (width, height) = each((1920, 969), (1366, 657), (844, 390), (960, 600))
  tab = open_seed(1, width: width, height: height)
  tab.set_frame_rate(2)
  wait(1s)
  stake_town_at_top(tab)
  (x, _) = pixel_of(tab, hilltop)
  is_flagged = shows_flag_at(tab, x, 0)
  wait(12s)
  expect (is_flagged, tab.texts(css(".town.yours"))) == (true, ["Yarrowbourne"])
  expect tab.bounding_box(css(".town.yours")).y >= 0
}

test "a stake at the window's top is pulled up by the press that set it" {
  set_time_limit(20m)
  visit = Visit()
  visit.skip_to(1s)
  visit.tab.click("Oak")
  touch_pixel(visit.tab, 600, 1)
  expect shows_flag_at(visit.tab, 600, 1)
  touch_pixel(visit.tab, 600, 1)
  expect visit.flags() == 0
  stake_town_at_top(visit.tab)
  expect visit.flags() == 1
  visit.tab.press("space")
  visit.skip_to(2s)
  expect visit.flags() == 0 and visit.rings() == []
}

// Each of these windows is filled by the valley. One bolt answers each stake, and the next, on its
// spot, takes the flag away.
test "on any edge or corner of the window, a flag is whole, before its bolt and after" {
  set_time_limit(20m)
  (width, height) = each((1366, 700), (390, 700))
  tab = open_seed(1, width: width, height: height)
  tab.set_frame_rate(2)
  wait(1s)
  (right, bottom) = (F64(width - 1), F64(height - 1))
  for x in [0, right * 0.6, right] {
    for y in [0, 80, bottom] {
      tab.press("o")
      touch_pixel(tab, x, y)
      expect shows_flag_at(tab, x, y)
      touch(tab, doorstep)
      wait(500ms)
      expect shows_flag_at(tab, x, y)
      touch_pixel(tab, x, y)
      wait(1s)
    }
  }
}

// Whether most of the near side of an oak's ring of stones is to be seen. They're whiter than any
// leaf, and so have more blue.
fn Visit.shows_stones(self, foot: Vec2, view: View, least_blue: Int) -> Bool {
  stones = [vec2(-16, 2), vec2(-10, 6), vec2(0, 7), vec2(10, 6), vec2(16, 2)]
  stones.count(stone => @look(foot + view.turn(stone)).b >= least_blue) >= 4
}

// The afterimage has the outline of an oak that's to come, but none of its brown.
fn Visit.shows_trunk(self, foot: Vec2, view: View) -> Bool {
  color = @look(foot + view.turn(vec2(0, -5)))
  color.r > color.g + 10
}

test "a new oak behind an old one can be picked out from its first flash, and no sooner" {
  set_time_limit(20m)
  (width, height, young) = each((960, 600, vec2(800, 200)), (390, 844, vec2(750, 250)))
  (visit, view, older) = (Visit(), View(width, height), vec2(800, 250))
  visit.tab.resize(width, height)
  visit.tab.set_frame_rate(2)
  visit.skip_to(1s)
  set_stake(visit.tab, "Oak", older)
  visit.skip_to(82s)
  set_stake(visit.tab, "Oak", young)
  visit.watch(88_500ms, drawn: 1s)
  expect [older, young].all(foot => visit.shows_stones(foot, view, 220))
  visit.watch(91s, drawn: 500ms)
  expect visit.flags() == 1 and not visit.shows_trunk(young, view)
  for (time, year) in [(98s, "1900"), (115s, "1950")] {
    visit.watch(time, drawn: 500ms)
    expect visit.year() == year
    for foot in [older, young] {
      expect visit.shows_stones(foot, view, 140) and visit.shows_trunk(foot, view)
    }
  }
}
