// What comes of stakes, as the page shows it. Each test is a visit to seed 1 at 960 by 600, where
// the storm's own bolts fall at 3 s and 20 s.
import shading { Vec2, vec2 }
import test_tabs { BrowserTab, TestColor, css, wait }
import ./history/land { doorstep, hilltop }
import ./history/valley { Valley }
import ./planter { oak_at, town_at }
import ./viewer { brightness, is_water, open_seed, pixel_of, set_stake, touch }

with test_tabs

data Visit { tab: BrowserTab, opened: Moment }

fn Visit.new() -> Visit {
  tab = open_seed(1)
  tab.set_frame_rate(5)
  Visit { tab, opened: Clock.now() }
}

// Waits until this long after the page opened.
fn Visit.skip_to(self, time: Duration) {
  @tab.set_gpu_drawing(false)
  wait(@opened + time - Clock.now())
}

// The same, but it draws the end of the wait.
fn Visit.watch(self, time: Duration, drawn: Duration = 200ms) {
  @skip_to(time - drawn)
  @tab.set_gpu_drawing(true)
  wait(drawn)
}

fn Visit.look(self, at: Vec2) -> TestColor {
  (x, y) = pixel_of(@tab, at)
  @tab.color_at(css("canvas"), x, y)
}

fn Visit.flags(self) -> Int { @tab.count(css(".flag")) }
fn Visit.year(self) -> Text { @tab.texts(css(".year")).join("") }
fn Visit.news(self) -> Text { @tab.texts(css(".news")).join("") }
fn Visit.gold_names(self) -> List<Text> { @tab.texts(css(".town.yours")) }

// Whether the bright crown of a young oak is above this spot.
fn Visit.shows_oak(self, foot: Vec2) -> Bool {
  crown = List.filled_by(9, k => @look(foot + vec2(F32(k % 3 * 8 - 8), F32(k / 3 * 6 - 40))))
  crown.count(color => color.g > color.b + 45 and color.g > color.r + 15) >= 6
}

const oak_spot = vec2(600, 150)
const town_spot = vec2(1450, 600)

test "an oak is a flag, then is in the flash, then stands, and then is in the news" {
  set_time_limit(20m)
  visit = Visit()
  visit.skip_to(1s)
  set_stake(visit.tab, "Oak", oak_spot)
  expect visit.flags() == 1
  visit.skip_to(2800ms)
  expect visit.tab.count(css(".ring")) == 0

  // Its ring of stones shines in the flash.
  visit.watch(3400ms, drawn: 600ms)
  stones = [vec2(-16, 2), vec2(-10, 6), vec2(0, 7), vec2(10, 6), vec2(16, 2)]
  expect stones.all(stone => brightness(visit.look(oak_spot + stone)) > 190)

  visit.watch(5200ms)
  expect visit.flags() == 1 and not visit.shows_oak(oak_spot)
  visit.watch(7s)
  expect visit.flags() == 0 and visit.shows_oak(oak_spot) and not visit.news().contains("oak")
  visit.skip_to(13s)
  expect visit.news().contains("Your oak takes root.")
}

// The page's words, and its colors around the town's spot and all over the valley.
fn Visit.sight(self) -> (List<Text>, List<TestColor>) {
  near = List.filled_by(16, k => town_spot + vec2(F32(k % 4), F32(k / 4)) * 16 - 24)
  far = List.filled_by(12, k => vec2(F32(k % 4 * 400 + 200), F32(k / 4 * 300 + 200)))
  (@tab.texts(css(".town, header")), (near + far).map(at => @look(at)))
}

test "a town that's staked after a flash waits for the next, and is named in it" {
  set_time_limit(20m)
  unstaked = Visit()
  unstaked.watch(16s)
  expected = unstaked.sight()
  unstaked.tab.close()

  var valley = Valley(1)
  valley.grow()
  valley.grow(stakes: [town_at(1450, 600)])
  town = valley.towns.first_where(town => town.is_yours) else panic("it's on dry land")
  house = valley.houses.buildings().min_by(house => (house.at - town_spot).length())
    else panic("it has one")

  visit = Visit()
  visit.skip_to(4s)
  set_stake(visit.tab, "Town", town_spot)
  visit.watch(16s)
  expect visit.flags() == 1 and visit.sight() == expected

  visit.watch(20_600ms, drawn: 800ms)
  expect visit.gold_names() == [town.name] and (house.at - town_spot).length() < 30
  (wall, ground) = (visit.look(house.at - vec2(0, 11)), visit.look(house.at + vec2(0, 4)))
  expect brightness(wall) > 190 and brightness(ground) < 170
  visit.skip_to(25s)
  expect visit.flags() == 1 and not visit.tab.has_text(css(".lettering"), town.name)
  visit.skip_to(30s)
  expect visit.year() == "1700" and not visit.tab.has_text(css(".lettering"), town.name)
  visit.skip_to(32s)
  expect visit.flags() == 0 and visit.gold_names() == [town.name]
  expect visit.news().contains("Your town of {town.name} is founded.")
}

test "newer thunder may bring a stake's answer, which is then told once, with its year" {
  set_time_limit(20m)
  visit = Visit()
  visit.skip_to(1s)
  set_stake(visit.tab, "Town", town_spot)
  visit.skip_to(4s)
  touch(visit.tab, doorstep)
  visit.skip_to(6s)
  expect visit.year() == "1700" and visit.flags() == 1 and visit.gold_names() == []
  visit.skip_to(8s)
  (news, names) = (visit.news(), visit.gold_names())
  expect visit.flags() == 0 and news.contains("1650: Your town of {names[0]} is founded.")

  // The older ring passes the town at 14 s, and the next year reaches the porch at 30 s.
  for second in 9..=34 {
    visit.skip_to(1s * second)
    expect visit.flags() == 0 and visit.gold_names() == names
    if second < 30 { expect visit.news() == news }
    if second > 30 { expect not visit.news().contains(names[0]) }
  }
}

test "the river takes a stake, and then an oak" {
  set_time_limit(20m)
  (drowned, doomed) = (vec2(330, 595), vec2(1080, 435))
  visit = Visit()
  visit.skip_to(1s)
  for at in [drowned, doomed] { set_stake(visit.tab, "Oak", at) }
  expect visit.flags() == 2
  visit.watch(13s)
  expect visit.flags() == 0 and is_water(visit.look(drowned))
  expect not visit.shows_oak(drowned) and visit.shows_oak(doomed)
  expect visit.news().contains("Your oak takes root. The river takes your stake.")
  visit.watch(30s)
  expect not visit.shows_oak(doomed)
  expect visit.news().contains("The river takes your oak of 1650.")
}

test "two oaks take root in one line, and fall in one" {
  set_time_limit(20m)
  visit = Visit()
  visit.skip_to(1s)
  for at in [vec2(745, 880), oak_spot] { set_stake(visit.tab, "Oak", at) }
  visit.skip_to(13s)
  expect visit.news().split_text("Your oak takes root.").list().size == 2
  for _ in 0..16 {
    touch(visit.tab, hilltop)
    wait(400ms)
  }

  visit.skip_to(29s)
  expect visit.year() == "2450"
  expect visit.news().split_text("Your oak of 1650 falls.").list().size == 2
}

test "three towns are the most, and they keep their names when the window is turned" {
  set_time_limit(20m)
  visit = Visit()
  visit.skip_to(1s)
  set_stake(visit.tab, "Town", vec2(850, 900))
  expect visit.tab.texts(css(".advice")) == ["Too near another town."]
  touch(visit.tab, town_spot)
  for at in [oak_spot, vec2(1400, 800), vec2(100, 100)] { set_stake(visit.tab, "Town", at) }
  expect visit.tab.texts(css(".advice")) == ["You have three towns already."] and visit.flags() == 3
  visit.tab.resize(390, 800)
  visit.skip_to(15s)
  visit.tab.resize(960, 600)
  wait(200ms)
  names = visit.tab.texts(css(".town"))
  expect visit.year() == "1650"
    and visit.gold_names().size == 3
    and Set.of(names).size == names.size
  var valley = Valley(1)
  valley.grow(stakes: [town_at(600, 150), town_at(1400, 800), town_at(1450, 600)])
  expect names == valley.towns.map(town => town.name)
}
