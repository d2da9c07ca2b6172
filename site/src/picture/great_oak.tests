import random
import test_tabs
import ../history/calendar { end_of }
import ../history/valley { Valley }
import ../looks { still_in }
import ../planter { oak_at }
import ../rules/places { Place, paces_between }
import ../sights { near_stones }
import ../visit { Visit }
import ./pear

// How many paces above its foot the highest paint is. Nothing is painted outside a figure's quad.
fn top_of(quad: Quad, color_at: fn(Vec2) -> Rgba) -> Int {
  for up in reverse 0..160 {
    for across in -80..=80 {
      at = vec2(F32(across), F32(-up))
      is_inside = abs(at.x) < quad.across.x and abs(at.y - quad.center.y) < quad.down.y
      if is_inside and color_at(at).a > 0.5 { return up }
    }
  }

  0
}

test "an oak tops any wild tree in its first flash, and is the pear tree's size 200 years on" {
  set_time_limit(120s)
  var valley = Valley(1)
  valley.grow(stakes: [oak_at(600, 150)])
  coat = coats_of(valley.oaks, View(960, 600))[0]
  tops = List.filled_by(7, era => {
    setting = still_in(end_of(era))
    top_of(coat.oak.quad(setting), at => coat.color_at(setting, at))
  })

  expect tops[0] == 0 and valley.woods.trees().all(tree => tree.height + 10 < F32(tops[1]))
  expect tops[1] < tops[2] < tops[3] < tops[4] < tops[5] == tops[6]
  (grown, setting) = (Life { born: 1400 }, still_in(1600))
  pear_top = top_of(pear.quad(grown, setting), at => pear.color_at(grown, setting, at))
  expect (tops[5] - pear_top).abs() <= 6
}

// These points of the sheet, with the oaks laid on them as the scene does it.
fn painted(planted: Oaks, view: View, year: F32, points: [Vec2]) -> List<Rgba> {
  var colors = List.filled(points.size, shading.transparent)
  for coat in coats_of(planted, view) {
    setting = still_in(year, foot: view.turn(coat.oak.at))
    quad = coat.oak.quad(setting)
    for k, at in points {
      if abs(at.x - quad.center.x) >= quad.across.x or abs(at.y - quad.center.y) >= quad.down.y {
        continue
      }

      paint = coat.color_at(setting, at)
      colors[k] = paint + colors[k] * (1 - paint.a)
    }
  }

  colors
}

// Of the points where an oak that stood alone would have a color that passes, the percentage that
// still have it.
fn percent_seen(planted: Oaks, k: Int, view: View, year: F32, passes: fn(Rgba) -> Bool) -> Int {
  var alone = Oaks()
  alone.plant(planted.all[k].place, planted.all[k].era)
  foot = view.turn(alone.all[0].at())
  grid = List.filled_by(60 * 54, n => foot + vec2(F32(n % 60 * 3 - 90), F32(12 - n / 60 * 3)))
  own = painted(alone, view, year, grid)
  marked = List.filled_by(grid.size, n => n).filter(n => passes(own[n]))
  seen = painted(planted, view, year, marked.map(n => grid[n]))
  List
      .filled_by(marked.size, n => seen[n] - own[marked[n]])
      .count(change => abs(change.r) + abs(change.g) + abs(change.b) < 0.2)
    * 100 / marked.size
}

fn is_chalk(color: Rgba) -> Bool { color.b > 0.6 }

// Twelve oaks of drawn ages, as close together as they may be.
fn thicket(seed: Int, eras: Int) -> Oaks {
  var rng = random.new(seed), planted = Oaks()
  while planted.all.size < 12 {
    place = Place { x: 700 + rng.below(160), y: 150 + rng.below(160) }
    if planted.all.all(oak => paces_between(oak.place, place) >= 40) {
      planted.plant(place, 8 - rng.below(eras))
    }
  }

  planted
}

test "however oaks crowd one another, each shows its stones and the rim of its crown" {
  set_time_limit(10m)
  planted = thicket(each(0..4), each(1, 3, 8))
  (view, year) = (each(View(960, 600), View(390, 844)), each(F32(2000), F32(2200)))
  for k in 0..12 { expect percent_seen(planted, k, view, year, is_chalk) >= 40 }
}

test "an oak in its first flash is nearly all to be seen, on any side of a grown one" {
  set_time_limit(10m)
  var planted = Oaks()
  planted.plant(Place { x: 800, y: 250 }, 1)
  planted.plant(Place { x: each(750, 800, 840), y: each(130, 170, 210, 290) }, 6)
  expect percent_seen(planted, 1, View(960, 600), 1900, color => color.a > 0.95) >= 80
}

// Whether most of the near side of an oak's ring of stones is to be seen. They're whiter than any
// leaf, and so have more blue.
fn shows_stones(visit: Visit, foot: Vec2, view: View, least_blue: Int) -> Bool {
  near_stones.count(stone => visit.look(foot + view.turn(stone)).b >= least_blue) >= 4
}

// The afterimage has the outline of an oak that's to come, but none of its brown.
fn shows_trunk(visit: Visit, foot: Vec2, view: View) -> Bool {
  color = visit.look(foot + view.turn(vec2(0, -5)))
  color.r > color.g + 10
}

test "a new oak behind an old one can be picked out from its first flash, and no sooner"
    with test_tabs {
  set_time_limit(20m)
  (width, height, young) = each((960, 600, vec2(800, 200)), (390, 844, vec2(750, 250)))
  (view, older) = (View(width, height), vec2(800, 250))
  visit = Visit(width: width, height: height, frame_rate: 2)
  visit.skip_to(1s)
  visit.set_stake("Oak", older)
  visit.skip_to(82s)
  visit.set_stake("Oak", young)
  visit.watch(88_500ms, frames: 2)
  expect [older, young].all(foot => shows_stones(visit, foot, view, 220))
  visit.watch(91s)
  expect visit.flags() == 1 and not shows_trunk(visit, young, view)
  for (time, year) in [(98s, "1900"), (115s, "1950")] {
    visit.watch(time)
    expect visit.year() == year
    for foot in [older, young] {
      expect shows_stones(visit, foot, view, 140) and shows_trunk(visit, foot, view)
    }
  }
}
