// What grows from a stake, as the page shows it.
import shading { vec2 }
import test_tabs { BoundingBox, wait }
import ./history/land { doorstep, hilltop }
import ./history/valley { Valley }
import ./planter { east_spot, north_spot, town_at }
import ./sights { brightness, is_water, near_stones, shows_oak, sight_of }
import ./visit { Visit }

with test_tabs

test "an oak is a flag, then is in the flash, then stands, and then is in the news" {
  set_time_limit(20m)
  visit = Visit(frame_rate: 5)
  visit.skip_to(1s)
  visit.set_stake("Oak", north_spot)
  expect visit.flags() == 1
  visit.skip_to(2800ms)
  expect visit.ring_years() == []

  // Its ring of stones shines in the flash.
  visit.watch(3400ms, frames: 3)
  expect near_stones.all(stone => brightness(visit.look(north_spot + stone)) > 190)

  visit.watch(5200ms)
  expect visit.flags() == 1 and not shows_oak(visit, north_spot)
  visit.watch(7s)
  expect visit.flags() == 0 and shows_oak(visit, north_spot) and not visit.news().contains("oak")
  visit.skip_to(13s)
  expect visit.news().contains("Your oak takes root.")
}

test "a town that's staked after a flash waits for the next, and is named in it" {
  set_time_limit(20m)
  unstaked = Visit(frame_rate: 5)
  unstaked.watch(16s)
  expected = sight_of(unstaked)
  unstaked.tab.close()

  var valley = Valley(1)
  valley.grow()
  valley.grow(stakes: [town_at(1450, 600)])
  town = valley.towns.first_where(town => town.is_yours) else panic("it's on dry land")
  house = valley.houses.buildings().min_by(house => (house.at - east_spot).length())
    else panic("it has one")

  visit = Visit(frame_rate: 5)
  visit.skip_to(4s)
  visit.set_stake("Town", east_spot)
  visit.watch(16s)
  expect visit.flags() == 1 and sight_of(visit) == expected

  visit.watch(20_600ms, frames: 4)
  expect visit.gold_names() == [town.name] and (house.at - east_spot).length() < 30
  (wall, ground) = (visit.look(house.at - vec2(0, 11)), visit.look(house.at + vec2(0, 4)))
  expect brightness(wall) > 190 and brightness(ground) < 170
  visit.skip_to(25s)
  expect visit.flags() == 1 and not visit.words().contains(town.name)
  visit.skip_to(30s)
  expect visit.year() == "1700" and not visit.words().contains(town.name)
  visit.skip_to(32s)
  expect visit.flags() == 0 and visit.gold_names() == [town.name]
  expect visit.news().contains("Your town of {town.name} is founded.")
}

test "newer thunder may bring a stake's answer, which is then told once, with its year" {
  set_time_limit(20m)
  visit = Visit(frame_rate: 5)
  visit.skip_to(1s)
  visit.set_stake("Town", east_spot)
  visit.skip_to(4s)
  visit.touch(doorstep)
  visit.skip_to(6s)
  expect visit.year() == "1700" and visit.flags() == 1 and visit.gold_names() == []
  visit.skip_to(8s)
  (news, names) = (visit.news(), visit.gold_names())
  expect visit.flags() == 0 and news.contains("1650: Your town of {names[0]} is founded.")

  // The older ring passes the town at 14 s, and the next year reaches the porch at 30 s.
  for second in 9..=34 {
    visit.skip_to(1s * second)
    expect visit.flags() == 0 and visit.gold_names() == names
    if second < 30 { expect visit.news() == news }
    if second > 30 { expect not visit.news().contains(names[0]) }
  }
}

test "the river takes a stake, and then an oak" {
  set_time_limit(20m)
  (drowned, doomed) = (vec2(330, 595), vec2(1080, 435))
  visit = Visit(frame_rate: 5)
  visit.skip_to(1s)
  for at in [drowned, doomed] { visit.set_stake("Oak", at) }
  expect visit.flags() == 2
  visit.watch(13s)
  expect visit.flags() == 0 and is_water(visit.look(drowned))
  expect not shows_oak(visit, drowned) and shows_oak(visit, doomed)
  expect visit.news().contains("Your oak takes root. The river takes your stake.")
  visit.watch(30s)
  expect not shows_oak(visit, doomed)
  expect visit.news().contains("The river takes your oak of 1650.")
}

test "two oaks take root in one line, and fall in one" {
  set_time_limit(20m)
  visit = Visit(frame_rate: 5)
  visit.skip_to(1s)
  for at in [vec2(745, 880), north_spot] { visit.set_stake("Oak", at) }
  visit.skip_to(13s)
  expect visit.news().split_text("Your oak takes root.").list().size == 2
  for _ in 0..16 {
    visit.touch(hilltop)
    wait(400ms)
  }

  visit.skip_to(29s)
  expect visit.year() == "2450"
  expect visit.news().split_text("Your oak of 1650 falls.").list().size == 2
}

test "three towns are the most, and they keep their names when the window is turned" {
  set_time_limit(20m)
  visit = Visit(frame_rate: 5)
  visit.skip_to(1s)
  visit.set_stake("Town", vec2(850, 900))
  expect visit.advice() == "Too near another town."
  visit.touch(east_spot)
  for at in [north_spot, vec2(1400, 800), vec2(100, 100)] { visit.set_stake("Town", at) }
  expect visit.advice() == "You have three towns already." and visit.flags() == 3
  visit.tab.resize(390, 800)
  visit.skip_to(15s)
  visit.tab.resize(960, 600)
  wait(200ms)
  names = visit.names()
  expect visit.year() == "1650"
    and visit.gold_names().size == 3
    and Set.of(names).size == names.size
  var valley = Valley(1)
  valley.grow(stakes: [town_at(600, 150), town_at(1400, 800), town_at(1450, 600)])
  expect names == valley.towns.map(town => town.name)
}

test "a town on the ground that settlers wanted is on the map, in gold" {
  set_time_limit(20m)
  (seed, at, name) = each(
    (7, vec2(915, 115), "Sallowmere"),
    (2, vec2(177, 344), "Rainley"),
    (20, vec2(858, 129), "Kingsmere"),
  )
  visit = Visit(seed: seed, frame_rate: 2)
  wait(1s)
  visit.set_stake("Town", at)
  wait(13s)
  (x, y) = visit.pixel_of(at)
  around = BoundingBox { x: x - 30, y: y - 30, width: 60, height: 60 }
  expect visit.gold_names() == [name]
  expect visit.boxes_of(".town").filter(box => box.overlaps(around))
    == visit.boxes_of(".town.yours")
}
