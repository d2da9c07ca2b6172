import shading { Vec2 }
import test_tabs { BrowserTab, TestColor, css, open_tab, wait }

import ./history/calendar { year_of }
import ./history/valley { Valley }
import ./history/woods { Tree }
import ./picture/passersby { bird_quad, boat_progress, has_bird, lantern_progress }
import ./picture/years { Ring }
import ./sights { brightness, is_water }
import ./viewer {
  apart_from, is_in_sight, look, open_seed, open_valley, out_of_ten, run, strike, valley_in,
}

with test_tabs

test "a browser with no GPU is told so" {
  expect open_tab("/").is_visible("This page needs WebGPU.")
}

test "a touch sends out a ring at a hundred paces a second" {
  set_time_limit(20m)
  tab = open_valley()
  center = vec2(801, 501)
  strike(tab, center)
  run(tab, 3s)
  for way in [vec2(1, 0), vec2(0, -1), vec2(-1, 0)] {
    expect brightness(look(tab, center + way * 300)) > 190
    expect brightness(look(tab, center + way * 200)) < 170
  }
}

test "the river moves to its new course when the thunder passes, and not before" {
  set_time_limit(20m)
  (before, after) = (valley_in(0).river, valley_in(1).river)
  (left, taken) = (apart_from(before.course, after.course), apart_from(after.course, before.course))
  tab = open_valley()
  run(tab, 7s)
  expect out_of_ten(tab, left.filter(at => at.x > 900), is_water) >= 8
  expect out_of_ten(tab, taken.filter(at => at.x > 900), is_water) <= 2
  run(tab, 11s)
  ponds = after.old_beds.filter(bed => bed.half_width_in(1650) > 0)
  expect out_of_ten(tab, apart_from(left, ponds.map(bed => bed.from)), is_water) == 0
  expect out_of_ten(tab, taken, is_water) >= 8
  wide_ponds = ponds.filter(bed => bed.half_width_in(1650) > 6)
  expect out_of_ten(tab, wide_ponds.map(bed => bed.from), is_water) >= 8
}

fn crown_of(tree: Tree) -> Vec2 { tree.at - vec2(1, tree.height * 0.45) }

fn is_golden(color: TestColor) -> Bool { color.r > color.g + 5 and color.r > color.b + 20 }

test "thunder raises new trees" {
  set_time_limit(20m)
  birches = valley_in(1).woods.trees().filter(tree => tree.species == :birch)
  crowns = birches.filter(tree => 1600 < tree.life.born < 1615).map(crown_of)
  tab = open_valley()
  run(tab, 500ms)
  expect out_of_ten(tab, crowns, is_golden) <= 3
  run(tab, 18s)
  expect out_of_ten(tab, crowns, is_golden) >= 7
}

test "the first screen shows what people have made" {
  set_time_limit(20m)
  valley = valley_in(0)
  tab = open_valley()
  run(tab, 500ms)
  streets = valley.lanes.all.filter(lane => lane.new_width > 6).map(lane => lane.from)
  expect out_of_ten(tab, streets, color => color.r > 90 and color.b > 110) >= 7
  houses = valley.houses.buildings().filter(building => building.life.goes_on())
  thatch = houses.map(house => house.at - vec2(0, (house.design.storeys + 0.5) * house.scale))
  expect out_of_ten(tab, thatch, is_golden) >= 8
  corn = valley.fields.all().filter(field => field.life.goes_on() and field.crop.r > 0.38)
  expect out_of_ten(
    tab,
    corn.map(field => field.plot.point(vec2(0.3, 0.6))),
    color => color.r > color.b,
  ) >= 8

  // The lawn is smooth, but for the rain that crosses it.
  lawn = List.filled_by(
    100,
    k => brightness(look(tab, vec2(1061 + F32(k % 25) * 2, 761 + F32(k / 25) * 20))),
  )
  expect List.filled_by(98, k => lawn[k + 1] - max(lawn[k], lawn[k + 2])).any(rise => rise > 8)
}

const pear_trunk = vec2(1286, 729)
const porch_lamp = vec2(1202, 702)
const wing_roof = vec2(1030, 688)

fn is_grass(color: TestColor) -> Bool { brightness(color) > 85 }

test "the pear tree stands until the thunder comes, and then the house gains a wing" {
  set_time_limit(20m)
  tab = open_valley()
  run(tab, 10s)
  expect look(tab, porch_lamp).r > 240
  expect not is_grass(look(tab, pear_trunk)) and not is_golden(look(tab, wing_roof))
  run(tab, 5s)
  expect is_grass(look(tab, pear_trunk)) and is_golden(look(tab, wing_roof))
}

test "thunder from the pear tree's side raises the wing only when it gets there" {
  set_time_limit(20m)
  tab = open_valley()
  strike(tab, vec2(1571, 735))

  // The ring is 117 paces past the porch, and has yet to touch the wing.
  run(tab, 5s)
  expect tab.texts(css(".year")) == ["1650"]
  expect not is_golden(look(tab, wing_roof))
  run(tab, 2s)
  expect is_golden(look(tab, wing_roof))
}

fn is_silver(color: TestColor) -> Bool {
  0 <= color.g - color.r <= 12 and 0 <= color.b - color.g <= 20
}

test "a flash shows in silver the valley that its thunder then delivers" {
  set_time_limit(20m)
  (before, after) = (valley_in(0).river.course, valley_in(1).river.course)
  only_then = apart_from(apart_from(after, before), valley_in(2).river.course)
  tab = open_valley()

  // The frame in which the bolt strikes has to be drawn, since the plate is exposed then.
  tab.set_gpu_drawing(true)
  strike(tab, vec2(800, 900))
  wait(500ms)
  expect brightness(look(tab, vec2(800, 900))) > 250
  expect out_of_ten(tab, before, is_silver) >= 9
  expect out_of_ten(tab, only_then, color => brightness(color) > 190) >= 8
  expect brightness(look(tab, pear_trunk)) > 100

  // The afterimage outlines a wing that the house hasn't got yet.
  run(tab, 2500ms)
  wall = List.filled_by(25, k => brightness(look(tab, vec2(995 + F32(k) * 2, 718))))
  expect wall.count(level => level > wall[0] + 60) >= 2

  run(tab, 10s)
  expect out_of_ten(tab, only_then, is_water) >= 8
}

test "the valley keeps its year when the GPU is taken away and comes back" {
  set_time_limit(20m)
  tab = open_valley()
  strike(tab, land.doorstep)
  wait(3s)
  tab.lose_gpu(missing_for: 1s)
  run(tab, 5s)
  expect tab.texts(css(".year")) == ["1650"]
  expect is_golden(look(tab, wing_roof))
}

// Whether most of these points have something small and bright on them, give or take a pixel.
fn mostly_gleam(tab: BrowserTab, points: [Vec2]) -> Bool {
  seen = points.filter(is_in_sight)
  gleaming = seen.count(at => {
    [vec2(0, 0), vec2(0, -2), vec2(2, 0)].any(step => brightness(look(tab, at + step)) > 135)
  })

  gleaming * 3 > seen.size * 2
}

test "boats sail, lanterns travel the lanes, and thunder puts up birds" {
  set_time_limit(20m)
  valley = valley_in(0)
  tab = open_valley()
  run(tab, 500ms)
  afloat = valley.river.reaches.filter(reach => boat_progress(reach, 1.5) < 1)
  sails = afloat.map(reach => {
    (reach.from + reach.from_drift).mix(reach.to + reach.to_drift, boat_progress(reach, 1.5))
      - vec2(1, 5)
  })

  expect mostly_gleam(tab, sails)
  walked = valley.lanes.all.filter(lane => 0.2 < lantern_progress(lane, 1.5) < 0.8)
  lanterns = walked.map(lane => lane.from.mix(lane.to, lantern_progress(lane, 1.5)))
  expect out_of_ten(tab, lanterns, color => color.r > 225) >= 5

  // The storm struck its hill three seconds before this ends.
  run(tab, 4500ms)
  rings = [Ring { center: land.hilltop, radius: 300 }]
  birds =
    valley.woods.trees().filter(has_bird).map(tree => bird_quad(tree, rings, View(800, 500), 1600))
  expect mostly_gleam(tab, birds.filter(bird => bird.across.x > 6).map(bird => bird.center))
}

test "a tall window turns the valley, and the house stays upright" {
  set_time_limit(20m)
  tab = open_valley()
  tab.resize(500, 800)
  run(tab, 500ms)
  expect look(tab, vec2(749, 1155)).r > 240
  turned = valley_in(0).river.course.map(at => vec2(at.y, at.x))
  expect out_of_ten(tab, turned, is_water) >= 8
}

fn is_snow(color: TestColor) -> Bool { color.r > 100 and color.b > color.g > color.r }

test "centuries on, the valley has ruins, and snow lies on the hill" {
  set_time_limit(20m)
  var valley = Valley(1)
  while valley.land.cold(F32(year_of(valley.era))) < 0.9 { valley.grow() }
  tab = open_valley()
  tab.resize(160, 100)
  for _ in 0..valley.era {
    tab.press_in(css("canvas"), "space")
    wait(500ms)
  }

  tab.resize(800, 500)
  run(tab, 15s)
  year = year_of(valley.era)
  expect tab.texts(css(".year")) == ["{year}"]
  expect is_snow(look(tab, land.hilltop - 40))
  ruins = valley.houses.buildings()
    .filter(building => building.leaves_ruin and building.life.falls > F32(year - 50))
  expect out_of_ten(tab, ruins.map(ruin => ruin.at - vec2(0, 2)), color => color.b < color.g + 12)
    >= 6
}
