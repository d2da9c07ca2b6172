// What comes of stakes, as the page shows it. Each test is a visit to seed 1 at 960 by 600, where
// the storm's own bolts fall at 3 s and 20 s.
import random
import shading { Vec2, vec2 }
import test_tabs { BoundingBox, BrowserTab, TestColor, css, wait }
import ./history/land { doorstep, hilltop }
import ./history/valley { Valley }
import ./picture/view { View }
import ./planter { oak_at, town_at }
import ./viewer { brightness, is_water, open_seed, pixel_of, set_stake, touch, touch_pixel }

with test_tabs

data Visit { tab: BrowserTab, opened: Moment }

fn Visit.new() -> Visit {
  tab = open_seed(1)
  tab.set_frame_rate(5)
  Visit { tab, opened: Clock.now() }
}

// Waits until this long after the page opened.
fn Visit.skip_to(self, time: Duration) {
  @tab.set_gpu_drawing(false)
  wait(@opened + time - Clock.now())
}

// The same, but it draws the end of the wait.
fn Visit.watch(self, time: Duration, drawn: Duration = 200ms) {
  @skip_to(time - drawn)
  @tab.set_gpu_drawing(true)
  wait(drawn)
}

fn Visit.look(self, at: Vec2) -> TestColor {
  (x, y) = pixel_of(@tab, at)
  @tab.color_at(css("canvas"), x, y)
}

fn Visit.flags(self) -> Int { @tab.count(css(".flag")) }
fn Visit.year(self) -> Text { @tab.texts(css(".year")).join("") }
fn Visit.news(self) -> Text { @tab.texts(css(".news")).join("") }
fn Visit.gold_names(self) -> List<Text> { @tab.texts(css(".town.yours")) }

// Whether the bright crown of a young oak is above this spot.
fn Visit.shows_oak(self, foot: Vec2) -> Bool {
  crown = List.filled_by(9, k => @look(foot + vec2(F32(k % 3 * 8 - 8), F32(k / 3 * 6 - 40))))
  crown.count(color => color.g > color.b + 45 and color.g > color.r + 15) >= 6
}

const oak_spot = vec2(600, 150)
const town_spot = vec2(1450, 600)

test "an oak is a flag, then is in the flash, then stands, and then is in the news" {
  set_time_limit(20m)
  visit = Visit()
  visit.skip_to(1s)
  set_stake(visit.tab, "Oak", oak_spot)
  expect visit.flags() == 1
  visit.skip_to(2800ms)
  expect visit.tab.count(css(".ring")) == 0

  // Its ring of stones shines in the flash.
  visit.watch(3400ms, drawn: 600ms)
  stones = [vec2(-16, 2), vec2(-10, 6), vec2(0, 7), vec2(10, 6), vec2(16, 2)]
  expect stones.all(stone => brightness(visit.look(oak_spot + stone)) > 190)

  visit.watch(5200ms)
  expect visit.flags() == 1 and not visit.shows_oak(oak_spot)
  visit.watch(7s)
  expect visit.flags() == 0 and visit.shows_oak(oak_spot) and not visit.news().contains("oak")
  visit.skip_to(13s)
  expect visit.news().contains("Your oak takes root.")
}

// The page's words, and its colors around the town's spot and all over the valley.
fn Visit.sight(self) -> (List<Text>, List<TestColor>) {
  near = List.filled_by(16, k => town_spot + vec2(F32(k % 4), F32(k / 4)) * 16 - 24)
  far = List.filled_by(12, k => vec2(F32(k % 4 * 400 + 200), F32(k / 4 * 300 + 200)))
  (@tab.texts(css(".town, header")), (near + far).map(at => @look(at)))
}

test "a town that's staked after a flash waits for the next, and is named in it" {
  set_time_limit(20m)
  unstaked = Visit()
  unstaked.watch(16s)
  expected = unstaked.sight()
  unstaked.tab.close()

  var valley = Valley(1)
  valley.grow()
  valley.grow(stakes: [town_at(1450, 600)])
  town = valley.towns.first_where(town => town.is_yours) else panic("it's on dry land")
  house = valley.houses.buildings().min_by(house => (house.at - town_spot).length())
    else panic("it has one")

  visit = Visit()
  visit.skip_to(4s)
  set_stake(visit.tab, "Town", town_spot)
  visit.watch(16s)
  expect visit.flags() == 1 and visit.sight() == expected

  visit.watch(20_600ms, drawn: 800ms)
  expect visit.gold_names() == [town.name] and (house.at - town_spot).length() < 30
  (wall, ground) = (visit.look(house.at - vec2(0, 11)), visit.look(house.at + vec2(0, 4)))
  expect brightness(wall) > 190 and brightness(ground) < 170
  visit.skip_to(25s)
  expect visit.flags() == 1 and not visit.tab.has_text(css(".lettering"), town.name)
  visit.skip_to(30s)
  expect visit.year() == "1700" and not visit.tab.has_text(css(".lettering"), town.name)
  visit.skip_to(32s)
  expect visit.flags() == 0 and visit.gold_names() == [town.name]
  expect visit.news().contains("Your town of {town.name} is founded.")
}

test "newer thunder may bring a stake's answer, which is then told once, with its year" {
  set_time_limit(20m)
  visit = Visit()
  visit.skip_to(1s)
  set_stake(visit.tab, "Town", town_spot)
  visit.skip_to(4s)
  touch(visit.tab, doorstep)
  visit.skip_to(6s)
  expect visit.year() == "1700" and visit.flags() == 1 and visit.gold_names() == []
  visit.skip_to(8s)
  (news, names) = (visit.news(), visit.gold_names())
  expect visit.flags() == 0 and news.contains("1650: Your town of {names[0]} is founded.")

  // The older ring passes the town at 14 s, and the next year reaches the porch at 30 s.
  for second in 9..=34 {
    visit.skip_to(1s * second)
    expect visit.flags() == 0 and visit.gold_names() == names
    if second < 30 { expect visit.news() == news }
    if second > 30 { expect not visit.news().contains(names[0]) }
  }
}

test "the river takes a stake, and then an oak" {
  set_time_limit(20m)
  (drowned, doomed) = (vec2(330, 595), vec2(1080, 435))
  visit = Visit()
  visit.skip_to(1s)
  for at in [drowned, doomed] { set_stake(visit.tab, "Oak", at) }
  expect visit.flags() == 2
  visit.watch(13s)
  expect visit.flags() == 0 and is_water(visit.look(drowned))
  expect not visit.shows_oak(drowned) and visit.shows_oak(doomed)
  expect visit.news().contains("Your oak takes root. The river takes your stake.")
  visit.watch(30s)
  expect not visit.shows_oak(doomed)
  expect visit.news().contains("The river takes your oak of 1650.")
}

test "two oaks take root in one line, and fall in one" {
  set_time_limit(20m)
  visit = Visit()
  visit.skip_to(1s)
  for at in [vec2(745, 880), oak_spot] { set_stake(visit.tab, "Oak", at) }
  visit.skip_to(13s)
  expect visit.news().split_text("Your oak takes root.").list().size == 2
  for _ in 0..16 {
    touch(visit.tab, hilltop)
    wait(400ms)
  }

  visit.skip_to(29s)
  expect visit.year() == "2450"
  expect visit.news().split_text("Your oak of 1650 falls.").list().size == 2
}

test "three towns are the most, and they keep their names when the window is turned" {
  set_time_limit(20m)
  visit = Visit()
  visit.skip_to(1s)
  set_stake(visit.tab, "Town", vec2(850, 900))
  expect visit.tab.texts(css(".advice")) == ["Too near another town."]
  touch(visit.tab, town_spot)
  for at in [oak_spot, vec2(1400, 800), vec2(100, 100)] { set_stake(visit.tab, "Town", at) }
  expect visit.tab.texts(css(".advice")) == ["You have three towns already."] and visit.flags() == 3
  visit.tab.resize(390, 800)
  visit.skip_to(15s)
  visit.tab.resize(960, 600)
  wait(200ms)
  names = visit.tab.texts(css(".town"))
  expect visit.year() == "1650"
    and visit.gold_names().size == 3
    and Set.of(names).size == names.size
  var valley = Valley(1)
  valley.grow(stakes: [town_at(600, 150), town_at(1400, 800), town_at(1450, 600)])
  expect names == valley.towns.map(town => town.name)
}

fn Visit.advice(self) -> Text { @tab.texts(css(".advice")).join("") }
fn Visit.rings(self) -> List<Text> { @tab.texts(css(".ring")) }

// Whether there's just one flag, with its foot on this spot.
fn Visit.has_only_flag_at(self, foot: Vec2) -> Bool {
  if @flags() != 1 { return false }
  (x, y) = pixel_of(@tab, foot)
  flag = @tab.bounding_box(css(".flag path"))
  (flag.x - x).abs() < 2 and (flag.y + flag.height - y).abs() < 2
}

const unstaked_news = "The pear tree is gone. The house has a new wing."

test "a touch pulls up a stake, calls no bolt, and leaves no oak and no news" {
  set_time_limit(20m)
  visit = Visit()
  visit.skip_to(1s)
  set_stake(visit.tab, "Oak", oak_spot)
  expect visit.advice() == "Touch a flag to pull it up."
  visit.skip_to(2s)
  touch(visit.tab, oak_spot)
  expect visit.flags() == 0 and visit.advice() == "You pull up the stake."
  expect visit.tab.count(css("[aria-pressed=true]")) == 0
  visit.skip_to(2900ms)
  expect visit.rings() == []
  visit.skip_to(3400ms)
  expect visit.rings() == ["1650"]
  visit.skip_to(4900ms)
  expect visit.advice() == "You pull up the stake."
  visit.skip_to(5100ms)
  expect visit.advice() == ""
  visit.watch(13s)
  expect not visit.shows_oak(oak_spot) and visit.news() == unstaked_news
}

test "a touch 35 paces off pulls a stake up, and one 40 paces off calls its bolt" {
  set_time_limit(20m)
  (x, is_pulled_up) = each((F32(635), true), (F32(640), false))
  visit = Visit()
  visit.skip_to(1s)
  set_stake(visit.tab, "Oak", oak_spot)
  visit.skip_to(2s)
  touch(visit.tab, vec2(x, 150))
  expect visit.flags() == if is_pulled_up { 0 } else { 1 }
  visit.skip_to(2400ms)
  expect visit.rings().is_empty() == is_pulled_up
  visit.watch(13s)
  expect visit.year() == "1650" and visit.shows_oak(oak_spot) == not is_pulled_up
}

test "a held touch pulls up just the nearer of two stakes, and in a tie the one set last" {
  set_time_limit(20m)
  (west, east) = (oak_spot, vec2(660, 150))
  (first, second, at, left) = each(
    (west, east, vec2(630, 150), west),
    (east, west, vec2(630, 150), east),
    (west, east, vec2(625, 150), east),
    (east, west, vec2(625, 150), east),
  )
  visit = Visit()
  visit.skip_to(1s)
  for foot in [first, second] { set_stake(visit.tab, "Oak", foot) }
  (x, y) = pixel_of(visit.tab, at)
  visit.tab.point_at(css("canvas"), x, y)
  visit.tab.pointer_down()
  visit.skip_to(2s)
  visit.tab.pointer_up()
  visit.skip_to(2800ms)
  expect visit.has_only_flag_at(left) and visit.rings() == []
}

// Calls a bolt every 400 ms from 15 s, and returns all that the page says on the way to 2600.
fn Visit.words_to_2600(self) -> List<List<Text>> {
  var words = List<List<Text>>()
  for k in 0..45 {
    @skip_to(15s + 400ms * k)
    words.push(@tab.texts(css(".town, header")))
    if k < 19 { touch(@tab, hilltop) }
  }

  expect @year() == "2600"
  words
}

test "a town that's pulled up gives back its place in the limit, and changes no history" {
  set_time_limit(20m)
  (south, north) = (vec2(1400, 800), vec2(100, 100))
  careful = Visit()
  careful.skip_to(1s)
  for at in [town_spot, south, north] { set_stake(careful.tab, "Town", at) }
  expected = careful.words_to_2600()
  careful.watch(34s)
  expected_sight = careful.sight()
  careful.tab.close()

  visit = Visit()
  visit.skip_to(1s)
  for at in [town_spot, oak_spot, south] { set_stake(visit.tab, "Town", at) }
  touch(visit.tab, oak_spot)
  set_stake(visit.tab, "Town", north)
  expect visit.flags() == 3 and visit.advice() == "Touch a flag to pull it up."
  visit.skip_to(15s)
  expect visit.year() == "1650" and visit.gold_names().size == 3
  expect visit.words_to_2600() == expected
  visit.watch(34s)
  expect visit.sight() == expected_sight
}

test "while Oak is chosen a touch on a flag is refused, and its ground is free once it's up" {
  set_time_limit(20m)
  visit = Visit()
  visit.skip_to(1s)
  for _ in 0..2 { set_stake(visit.tab, "Oak", oak_spot) }
  expect visit.advice() == "That ground is taken." and visit.flags() == 1
  visit.tab.press("escape")
  touch(visit.tab, oak_spot)
  expect visit.flags() == 0
  set_stake(visit.tab, "Oak", oak_spot)
  expect visit.has_only_flag_at(oak_spot)
  visit.watch(13s)
  expect visit.shows_oak(oak_spot) and visit.news() == "{unstaked_news} Your oak takes root."
}

test "Space sets a stake, a held Space pulls it up, and only the next calls a bolt" {
  set_time_limit(20m)
  (visit, aim) = (Visit(), vec2(600, 300))
  visit.skip_to(1s)
  for _ in 0..5 { visit.tab.press("right") }
  visit.tab.press("o")
  visit.tab.press("space")
  expect visit.has_only_flag_at(aim)
  visit.tab.key_down("space")
  for _ in 0..5 {
    wait(200ms)
    visit.tab.key_repeat("space")
  }

  visit.tab.key_up("space")
  visit.skip_to(2200ms)
  expect visit.flags() == 0 and visit.rings() == []

  // Thunder takes 7.3 seconds from the aim to the porch.
  visit.tab.press("space")
  visit.skip_to(2800ms)
  expect visit.tab.texts(css(".coming")) == ["Thunder brings 1650 in 7 seconds."]
  visit.watch(13s)
  expect not visit.shows_oak(aim) and visit.news() == unstaked_news
}

test "a town that's pulled up long after it was staked leaves 1700 as it would have been" {
  set_time_limit(20m)
  unstaked = Visit()
  unstaked.watch(32s)
  expected = unstaked.sight()
  unstaked.tab.close()

  visit = Visit()
  visit.skip_to(4s)
  set_stake(visit.tab, "Town", town_spot)
  visit.skip_to(15s)
  touch(visit.tab, town_spot)
  expect visit.flags() == 0
  visit.skip_to(19_800ms)
  expect visit.rings() == []
  visit.skip_to(20_600ms)
  expect visit.tab.texts(css(".coming")) == ["Thunder brings 1700 in 9 seconds."]
  expect visit.gold_names() == []
  visit.watch(32s)
  expect visit.year() == "1700" and visit.sight() == expected
}

test "once its bolt has fallen, a touch on a flag or on its oak calls a bolt, and the oak stands" {
  set_time_limit(20m)
  (time, flags) = each((4s, 1), (15s, 0))
  visit = Visit()
  visit.skip_to(1s)
  set_stake(visit.tab, "Oak", oak_spot)
  visit.skip_to(time)
  touch(visit.tab, oak_spot)
  expect visit.flags() == flags and visit.advice() != "You pull up the stake."
  visit.watch(time + 10s)
  expect visit.year() == "1700" and visit.shows_oak(oak_spot)
}

// This window shows 200 paces beyond each end of the valley, at 2.5 paces to a pixel.
test "a touch beyond the valley's edge is measured from where it lands" {
  set_time_limit(20m)
  (x, is_pulled_up) = each((F32(-35), true), (F32(-45), false))
  tab = open_seed(1, width: 800, height: 280)
  wait(500ms)
  set_stake(tab, "Oak", vec2(-45, 300))
  expect tab.count(css(".flag")) == 1
  touch(tab, vec2(x, 300))
  expect tab.count(css(".flag")) == if is_pulled_up { 0 } else { 1 }
  wait(200ms)
  expect tab.texts(css(".ring")).is_empty() == is_pulled_up
}

const hint = "Touch a flag to pull it up."

// The width and height of each flag's outline, which are the same in any color.
fn Visit.flag_shapes(self) -> List<Vec2> {
  @tab.bounding_boxes(css(".flag path")).map(box => vec2(F32(box.width), F32(box.height)))
}

fn look_alike(shape: Vec2, other: Vec2) -> Bool { (shape - other).length() < 3 }

test "when its bolt falls, a flag changes its shape and the caption stops offering to pull it up" {
  set_time_limit(20m)
  visit = Visit()
  visit.skip_to(1s)
  set_stake(visit.tab, "Oak", oak_spot)
  visit.skip_to(2500ms)
  expect visit.advice() == hint
  fresh = visit.flag_shapes()[0]
  visit.skip_to(3500ms)
  expect visit.advice() == ""
  expect visit.has_only_flag_at(oak_spot) and not look_alike(visit.flag_shapes()[0], fresh)
  touch(visit.tab, oak_spot)
  visit.watch(14s)
  expect visit.year() == "1700" and visit.shows_oak(oak_spot)
}

test "a stake that's set after a bolt has its own hint, and a flag unlike the answered one" {
  set_time_limit(20m)
  visit = Visit()
  visit.skip_to(1s)
  set_stake(visit.tab, "Oak", oak_spot)
  visit.skip_to(3500ms)
  set_stake(visit.tab, "Oak", town_spot)
  visit.skip_to(4s)
  shapes = visit.flag_shapes()
  expect shapes.size == 2 and not look_alike(shapes[0], shapes[1])
  visit.skip_to(6400ms)
  expect visit.advice() == hint
  visit.skip_to(6600ms)
  expect visit.advice() == ""
  visit.skip_to(7s)
  touch(visit.tab, town_spot)
  visit.skip_to(7600ms)
  expect visit.flags() == 0 and visit.rings() == ["1650"]
}

// The bolts fall on the porch, so that each flag is still standing when it's touched.
test "whenever the bolts fall, the hint and the flag offer just what a touch then does" {
  set_time_limit(20m)
  visit = Visit()
  var rng = random.new(1), pulled = 0
  for k in 0..12 {
    wait(1s)
    foot = vec2(F32(100 + k * 60), 100)
    for _ in 0..rng.below(3) { touch(visit.tab, doorstep) }
    wait(200ms * rng.below(3))
    set_stake(visit.tab, "Oak", foot)
    fresh = visit.flag_shapes()[0]
    wait(200ms * rng.below(6))
    if rng.chance(0.5) { touch(visit.tab, doorstep) }
    wait(200ms * rng.below(6))

    offers = [visit.advice() == hint, look_alike(visit.flag_shapes()[0], fresh)]
    touch(visit.tab, foot)
    is_pulled_up = visit.flags() == 0
    expect offers == [is_pulled_up, is_pulled_up]
    if is_pulled_up { pulled += 1 }
  }

  expect 3 <= pulled <= 9
}

// Whether there's just one flag, wholly in the window, with an end of its pole on this pixel.
fn shows_flag_at(tab: BrowserTab, x: F64, y: F64) -> Bool {
  if tab.count(css(".flag")) != 1 { return false }
  (flag, window) = (tab.bounding_box(css(".flag path")), tab.bounding_box(css("canvas")))
  (right, bottom) = (flag.x + flag.width, flag.y + flag.height)

  // Its outline is drawn a pixel beyond that box.
  is_whole = min(flag.x, flag.y) >= 1 and right <= window.width - 1 and bottom <= window.height - 1
  is_whole
    and min((flag.x - x).abs(), (right - x).abs()) < 3
    and min((flag.y - y).abs(), (bottom - y).abs()) < 3
}

fn stake_town_at_top(tab: BrowserTab) {
  for _ in 0..12 { tab.press("up") }
  tab.press("t")
  tab.press("space")
}

test "a town that's staked at the window's top has its whole flag in sight, and then its name" {
  set_time_limit(20m)
  (width, height) = each((1920, 969), (1366, 657), (844, 390), (960, 600))
  tab = open_seed(1, width: width, height: height)
  tab.set_frame_rate(2)
  wait(1s)
  stake_town_at_top(tab)
  (x, _) = pixel_of(tab, hilltop)
  is_flagged = shows_flag_at(tab, x, 0)
  wait(12s)
  expect (is_flagged, tab.texts(css(".town.yours"))) == (true, ["Yarrowbourne"])
  expect tab.bounding_box(css(".town.yours")).y >= 0
}

test "a stake at the window's top is pulled up by the press that set it" {
  set_time_limit(20m)
  visit = Visit()
  visit.skip_to(1s)
  visit.tab.click("Oak")
  touch_pixel(visit.tab, 600, 1)
  expect shows_flag_at(visit.tab, 600, 1)
  touch_pixel(visit.tab, 600, 1)
  expect visit.flags() == 0
  stake_town_at_top(visit.tab)
  expect visit.flags() == 1
  visit.tab.press("space")
  visit.skip_to(2s)
  expect visit.flags() == 0 and visit.rings() == []
}

// Each of these windows is filled by the valley. One bolt answers each stake, and the next, on its
// spot, takes the flag away.
test "on any edge or corner of the window, a flag is whole, before its bolt and after" {
  set_time_limit(20m)
  (width, height) = each((1366, 700), (390, 700))
  tab = open_seed(1, width: width, height: height)
  tab.set_frame_rate(2)
  wait(1s)
  (right, bottom) = (F64(width - 1), F64(height - 1))
  for x in [0, right * 0.6, right] {
    for y in [0, 80, bottom] {
      tab.press("o")
      touch_pixel(tab, x, y)
      expect shows_flag_at(tab, x, y)
      touch(tab, doorstep)
      wait(500ms)
      expect shows_flag_at(tab, x, y)
      touch_pixel(tab, x, y)
      wait(1s)
    }
  }
}

// Whether most of the near side of an oak's ring of stones is to be seen. They're whiter than any
// leaf, and so have more blue.
fn Visit.shows_stones(self, foot: Vec2, view: View, least_blue: Int) -> Bool {
  stones = [vec2(-16, 2), vec2(-10, 6), vec2(0, 7), vec2(10, 6), vec2(16, 2)]
  stones.count(stone => @look(foot + view.turn(stone)).b >= least_blue) >= 4
}

// The afterimage has the outline of an oak that's to come, but none of its brown.
fn Visit.shows_trunk(self, foot: Vec2, view: View) -> Bool {
  color = @look(foot + view.turn(vec2(0, -5)))
  color.r > color.g + 10
}

test "a new oak behind an old one can be picked out from its first flash, and no sooner" {
  set_time_limit(20m)
  (width, height, young) = each((960, 600, vec2(800, 200)), (390, 844, vec2(750, 250)))
  (visit, view, older) = (Visit(), View(width, height), vec2(800, 250))
  visit.tab.resize(width, height)
  visit.tab.set_frame_rate(2)
  visit.skip_to(1s)
  set_stake(visit.tab, "Oak", older)
  visit.skip_to(82s)
  set_stake(visit.tab, "Oak", young)
  visit.watch(88_500ms, drawn: 1s)
  expect [older, young].all(foot => visit.shows_stones(foot, view, 220))
  visit.watch(91s, drawn: 500ms)
  expect visit.flags() == 1 and not visit.shows_trunk(young, view)
  for (time, year) in [(98s, "1900"), (115s, "1950")] {
    visit.watch(time, drawn: 500ms)
    expect visit.year() == year
    for foot in [older, young] {
      expect visit.shows_stones(foot, view, 140) and visit.shows_trunk(foot, view)
    }
  }
}

test "a town on the ground that settlers wanted is on the map, in gold" {
  set_time_limit(20m)
  (seed, at, name) = each(
    (7, vec2(915, 115), "Sallowmere"),
    (2, vec2(177, 344), "Rainley"),
    (20, vec2(858, 129), "Kingsmere"),
  )
  tab = open_seed(seed)
  tab.set_frame_rate(2)
  wait(1s)
  set_stake(tab, "Town", at)
  wait(13s)
  (x, y) = pixel_of(tab, at)
  around = BoundingBox { x: x - 30, y: y - 30, width: 60, height: 60 }
  expect tab.texts(css(".town.yours")) == [name]
  expect tab.bounding_boxes(css(".town")).filter(box => box.overlaps(around))
    == [tab.bounding_box(css(".town.yours"))]
}
