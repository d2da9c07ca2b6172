// How a valley looks in one era, for tests that have no page. Whatever can be painted without a GPU
// is painted by the picture's own code, so this misses nothing that the painter reads.
import shading { Quad, Rgba, Vec2, vec2 }
import ./history/calendar { end_of, era_years }
import ./history/lanes { Lane }
import ./history/river { OldBed, Reach }
import ./history/valley { Valley }
import ./news
import ./picture/farmland
import ./picture/figures { figures_of }
import ./picture/great_oak
import ./picture/home { pieces_of }
import ./picture/setting { Setting }
import ./picture/view { View }
import ./picture/years { Period }

// A moment of a year in which nothing stirs, at a pace to a pixel.
pub fn still_in(year: F32, foot: Vec2 = vec2(0, 0), cold: F32 = 0) -> Setting {
  Setting { foot, pixel: 1, time: 0, year, cold, tremor: 0 }
}

// One thing's outline, and its colors at a grid of points.
data Sketch { quad: Quad, colors: List<Rgba> }

// Returns none for a thing that leaves no mark.
fn sketch(quad: Quad, side: Int, color_at: fn(Vec2) -> Rgba) -> Sketch? {
  if quad.across.x == 0 { return none }
  colors = List.filled_by(side * side, k => {
    spot = (vec2(F32(k % side), F32(k / side)) + 0.5) / F32(side) * 2 - 1
    color_at(quad.center + quad.across * spot.x + quad.down * spot.y)
  })

  if colors.all(color => color.a == 0) { return none }
  Sketch { quad, colors }
}

// These are in the order that they're painted, since that shows wherever two overlap.
fn sketches_of(valley: Valley, year: F32) -> List<Sketch> {
  (view, cold) = (View(1600, 1000), valley.land.cold(year))
  still = still_in(year, cold: cold)
  fields = farmland.in_order(valley.fields).filter_map(field => {
    sketch(
      farmland.quad(field, view, _ => Period { first: year, last: year }),
      5,
      at => farmland.color_at(field, view, at, year, cold),
    )
  })

  standing = figures_of(valley, view).filter_map(figure => {
    setting = still_in(year, foot: figure.at(), cold: cold)
    sketch(figure.quad(setting), 5, at => figure.color_at(setting, at))
  })

  oaks = great_oak.coats_of(valley.oaks, view)
    .filter_map(coat => sketch(coat.oak.quad(still), 10, at => coat.color_at(still, at)))

  pieces = pieces_of(valley.homestead).filter_map(piece => {
    sketch(piece.quad(still), 40, at => piece.color_at(still, at))
  })

  fields + standing + oaks + pieces
}

fn reaches_of(valley: Valley, year: F32) -> List<Reach> {
  valley.river.reaches.filter(reach => reach.year == year - river.step_years)
}

fn beds_of(valley: Valley, year: F32) -> List<OldBed> {
  valley.river.old_beds.filter(bed => 0 < year - bed.year < river.scar_years)
}

fn lanes_of(valley: Valley, year: F32) -> List<Lane> {
  valley.lanes.all.filter(lane => lane.year == year - era_years)
}

pub fn expect_same_look(valley: Valley, shown: Valley, era: Int) {
  year = end_of(era)
  (sketches, expected) = (sketches_of(valley, year), sketches_of(shown, year))
  expect expected.size > 500
  expect sketches.size == expected.size
  for k, sketched in sketches { expect sketched == expected[k] }

  expect not reaches_of(shown, year).is_empty() and not lanes_of(shown, year).is_empty()
  expect reaches_of(valley, year) == reaches_of(shown, year)
  expect beds_of(valley, year) == beds_of(shown, year)
  expect lanes_of(valley, year) == lanes_of(shown, year)
  expect valley.towns_at(era) == shown.towns_at(era)
  expect news.of_home(valley, era, View(1600, 1000)) == news.of_home(shown, era, View(1600, 1000))
  expect news.of_valley(valley, era) == news.of_valley(shown, era)
  expect news.of_winter(valley, era) == news.of_winter(shown, era)
}
