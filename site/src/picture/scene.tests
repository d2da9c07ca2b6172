// The valley on the page, before, under and after its rings. Each test works out by hand where its
// rings have got to.
import shading { direction, vec2 }
import test_tabs { TestColor, css, wait }
import ../history/calendar { end_of, year_of }
import ../history/land { hilltop }
import ../sights { apart_from, brightness, is_golden, is_water, out_of_ten, valley_in }
import ../visit { Visit }

with test_tabs

test "the first screen shows what people have made" {
  set_time_limit(20m)
  valley = valley_in(0)
  visit = Visit.for_drawing()
  visit.watch(1500ms)
  streets = valley.lanes.all.filter(lane => lane.new_width > 6).map(lane => lane.from)
  expect out_of_ten(visit, streets, color => color.r > 90 and color.b > 110) >= 7
  houses = valley.houses.buildings().filter(building => building.life.goes_on())
  thatch = houses.map(house => house.at - vec2(0, (house.design.storeys + 0.5) * house.scale))
  expect out_of_ten(visit, thatch, is_golden) >= 8
  corn = valley.fields.all().filter(field => field.life.goes_on() and field.crop.r > 0.38)
  expect out_of_ten(
    visit,
    corn.map(field => field.plot.point(vec2(0.3, 0.6))),
    color => color.r > color.b,
  ) >= 8

  // The lawn is smooth, but for the rain that crosses it.
  lawn = List.filled_by(
    100,
    k => brightness(visit.look(vec2(1061 + F32(k % 25) * 2, 761 + F32(k / 25) * 20))),
  )
  expect List.filled_by(98, k => lawn[k + 1] - max(lawn[k], lawn[k + 2])).any(rise => rise > 8)
}

test "a touch sends out a ring at a hundred paces a second" {
  set_time_limit(20m)
  visit = Visit.for_drawing()
  visit.skip_to(1s)
  center = vec2(801, 501)
  visit.touch(center)
  visit.watch(4s)
  for way in [vec2(1, 0), vec2(0, -1), vec2(-1, 0)] {
    expect brightness(visit.look(center + way * 300)) > 190
    expect brightness(visit.look(center + way * 200)) < 170
  }
}

test "the river moves to its new course when the thunder passes, and not before" {
  set_time_limit(20m)
  (before, after) = (valley_in(0).river, valley_in(1).river)
  (left, taken) = (apart_from(before.course, after.course), apart_from(after.course, before.course))
  visit = Visit.for_drawing()
  visit.watch(8s)
  expect out_of_ten(visit, left.filter(at => at.x > 900), is_water) >= 8
  expect out_of_ten(visit, taken.filter(at => at.x > 900), is_water) <= 2
  visit.watch(19s)
  ponds = after.old_beds.filter(bed => bed.half_width_in(1650) > 0)
  expect out_of_ten(visit, apart_from(left, ponds.map(bed => bed.from)), is_water) == 0
  expect out_of_ten(visit, taken, is_water) >= 8
  wide_ponds = ponds.filter(bed => bed.half_width_in(1650) > 6)
  expect out_of_ten(visit, wide_ponds.map(bed => bed.from), is_water) >= 8
}

fn crown_of(tree: Tree) -> Vec2 { tree.at - vec2(1, tree.height * 0.45) }

test "thunder raises new trees" {
  set_time_limit(20m)
  birches = valley_in(1).woods.trees().filter(tree => tree.species == :birch)
  crowns = birches.filter(tree => 1600 < tree.life.born < 1615).map(crown_of)
  visit = Visit.for_drawing()
  visit.watch(1500ms)
  expect out_of_ten(visit, crowns, is_golden) <= 3
  visit.watch(19_500ms)
  expect out_of_ten(visit, crowns, is_golden) >= 7
}

fn is_snow(color: TestColor) -> Bool { color.r > 100 and color.b > color.g > color.r }

test "centuries on, the valley has ruins, and snow lies on the hill" {
  set_time_limit(20m)
  var valley = Valley(1)
  while valley.land.cold(end_of(valley.era)) < 0.9 { valley.grow() }
  visit = Visit.for_drawing()
  visit.skip_to(1s)
  visit.tab.resize(160, 100)
  for _ in 0..valley.era {
    visit.tab.press_in(css("canvas"), "space")
    wait(500ms)
  }

  visit.tab.resize(800, 500)
  visit.watch(16s + 500ms * valley.era)
  year = year_of(valley.era)
  expect visit.year() == "{year}"
  expect is_snow(visit.look(hilltop - 40))
  ruins = valley.houses.buildings()
    .filter(building => building.leaves_ruin and building.life.falls > F32(year - 50))
  expect out_of_ten(visit, ruins.map(ruin => ruin.at - vec2(0, 2)), color => color.b < color.g + 12)
    >= 6
}

// In the part of the valley that `is_inside` picks, the river has its course of `era`, and not that
// of any of the `rivals`.
fn expect_era(visit: Visit, era: Int, rivals: [Int], is_inside: fn(Vec2) -> Bool) {
  river = valley_in(era).river
  ponds = river.old_beds.filter(bed => bed.half_width_in(end_of(era)) > 0)
  wet = river.course + ponds.map(bed => bed.from)
  for rival in rivals {
    other = valley_in(rival).river.course
    (only_now, only_then) = (apart_from(river.course, other), apart_from(other, wet))
    expect out_of_ten(visit, only_now.filter(is_inside), is_water) >= 7
    expect out_of_ten(visit, only_then.filter(is_inside), is_water) == 0
  }
}

fn paces(from: Vec2, to: Vec2) -> F32 { (to - from).length() }

test "several strikes band the picture, and each band shows its own era" {
  set_time_limit(20m)
  visit = Visit.for_drawing()
  visit.skip_to(1s)
  center = vec2(101, 701)
  for _ in 0..4 {
    visit.touch(center)
    wait(500ms)
  }

  wait(3500ms)
  visit.touch(center)
  visit.watch(11_500ms)
  for radius in [500, 900, 950, 1000, 1050] {
    expect brightness(visit.look(center + vec2(0.96, -0.28) * F32(radius))) > 190
  }

  expect_era(visit, 0, [1, 4, 5], at => paces(center, at) > 1060)
  expect_era(visit, 4, [0, 3, 5], at => 510 < paces(center, at) < 780)
  expect_era(visit, 5, [0, 4, 6], at => paces(center, at) < 380)
}

// The mean brightness of a short arc of a ring.
fn glow_of(visit: Visit, center: Vec2, spoke: Vec2) -> Int {
  arc = [-2, -1, 0, 1, 2].map(k => center + spoke.rotate(direction(F32(k) * 0.05)))
  arc.sum(at => brightness(visit.look(at))) / arc.size
}

test "where rings cross, the newer one's era holds, and the older passes as a faint echo" {
  set_time_limit(20m)
  visit = Visit.for_drawing()
  visit.skip_to(1s)
  (older, newer) = (vec2(101, 601), vec2(701, 601))
  visit.touch(older)
  wait(2s)
  visit.touch(newer)
  visit.watch(7s)

  // The older ring is 600 paces out, and the newer one 400. These have met one, both and neither.
  expect_era(visit, 1, [0, 2], at => paces(older, at) < 480 and paces(newer, at) > 410)
  expect_era(visit, 2, [0, 1, 3], at => paces(older, at) > 610 and paces(newer, at) < 280)
  expect_era(visit, 2, [0, 1, 3], at => paces(older, at) < 590 and paces(newer, at) < 280)
  expect_era(visit, 0, [1, 2], at => paces(older, at) > 610 and paces(newer, at) > 410)

  expect glow_of(visit, older, vec2(360, -480)) > 200 and glow_of(visit, older, vec2(600, 0)) < 170
  expect glow_of(visit, newer, vec2(0, -400)) > 200 and glow_of(visit, newer, vec2(-400, 0)) > 200

  // The porch is 505 paces from the newer bolt, and no caption promises the echo.
  expect visit.ring_years() == ["1700"] and visit.year() == "1600"
  expect visit.coming() == "Thunder brings 1700 in 2 seconds."
}

test "a ring that brings a thousand years leaves the road ahead of it alone" {
  set_time_limit(20m)
  visit = Visit.for_drawing()
  visit.skip_to(1s)
  for _ in 0..20 {
    visit.touch(vec2(1591, 991))
    wait(500ms)
  }

  // The ring has crossed the start of this stretch of road, and is 10 paces short of these points.
  visit.touch(vec2(1, 115))
  visit.watch(14s)
  road = List.filled_by(10, k => vec2(218, 342) + vec2(0.69, 0.72) * F32(k))
  expect out_of_ten(visit, road, color => color.r > color.g) >= 7
}
