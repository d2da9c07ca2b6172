import test_tabs { TestColor, wait }
import ../history/calendar { end_of, start_of }
import ../history/river { River, half_width, step_years }
import ../history/land { Land }
import ../history/valley { Valley }
import ../looks { still_in }
import ../shapes { segment }
import ../sights { brightness, is_golden, is_water, pear_trunk, wing_roof }
import ../visit { Visit }
import ./architecture

// Points all over the floor of a room or the porch, which is taken to be one storey deep.
fn floor_of(piece: Piece, view: View) -> List<Vec2> {
  size = match piece {
    :room(room) => vec2(architecture.half_width(room.building.design) * 2, 1) * room.building.scale
    :porch => vec2(64, 38)
    :pear(_) => return []
  }

  List.filled_by(33, k => {
    piece.at(view) + view.turn(size * vec2(F32(k % 11) / 10 - 0.5, F32(k / 11) / -2))
  })
}

test "on a phone, seeds 12 and 5 have no water under the wing" {
  set_time_limit(120s)
  (seed, era) = each((12, 4), (5, 10), (5, 11), (5, 13))
  var valley = Valley(u32(seed))
  while valley.era < era { valley.grow() }
  year = end_of(era)
  for room in valley.homestead.rooms.filter(room => room.building.life.goes_on()) {
    for at in floor_of(:room(room), View(390, 800)) {
      expect valley.river.course.all(point => (point - at).length() > half_width)
      expect valley.river.old_beds.all(
        bed => segment(at, bed.from, bed.to) >= bed.half_width_in(year)
      )
    }
  }

  expect valley.homestead.rooms.any(room => room.part == :wing and room.building.life.goes_on())
}

// A hall, a wing, a tower, the porch and pear trees. No age makes a room's floor any wider.
fn whole_home() -> List<Piece> {
  var valley = Valley(1)
  while valley.era < 2 { valley.grow() }
  expect Set.of(valley.homestead.rooms.map(room => room.part)).size == 3
  pieces_of(valley.homestead)
}

// Every course that the river takes in its first 5,700 years. A pond lies where one of them ran,
// and is no wider.
fn courses_of(seed: u32, visit: fn(Vec2, Vec2)) {
  land = Land(seed)
  var river = River(land)
  for era in -13..=100 {
    river.flow(land, era)
    river.forget_before(start_of(era) + step_years)
    for reach in river.reaches {
      visit(reach.from, reach.to)
      visit(reach.from + reach.from_drift, reach.to + reach.to_drift)
    }
  }
}

test "no river or pond comes under any floor, in a tall window or a wide one" {
  set_time_limit(10m)
  pieces = whole_home()
  floors = [View(390, 800), View(960, 600)].flat_map(
    view => pieces.flat_map(piece => floor_of(piece, view))
  )
  for seed in 0..30 {
    courses_of(u32(seed), (from, to) => {
      if (from - doorstep).length() < 250 {
        expect floors.all(at => segment(at, from, to) > half_width)
      }
    })
  }
}

test "windows of every shape show the whole of the house and the pear tree" {
  set_time_limit(120s)
  pieces = whole_home()
  for (width, height) in [
    (1, 8000), (320, 900), (390, 800), (799, 800), (800, 800), (960, 600), (800, 390), (8000, 1),
  ] {
    view = View(width, height)
    for piece in pieces {
      quad = piece.quad(still_in(1700, foot: view.turn(piece.at(view))))
      for corner in [quad.center - quad.across - quad.down, quad.center + quad.across + quad.down] {
        uv = view.uv_of(view.turn(corner))
        expect 0 <= uv.x <= 1 and 0 <= uv.y <= 1
      }
    }
  }
}

const porch_lamp = vec2(1202, 702)

fn is_grass(color: TestColor) -> Bool { brightness(color) > 85 }

test "the pear tree stands until the thunder comes, and then the house gains a wing"
    with test_tabs {
  set_time_limit(20m)
  visit = Visit.for_drawing()
  visit.watch(11s)
  expect visit.look(porch_lamp).r > 240
  expect not is_grass(visit.look(pear_trunk)) and not is_golden(visit.look(wing_roof))
  visit.watch(16s)
  expect is_grass(visit.look(pear_trunk)) and is_golden(visit.look(wing_roof))
}

test "thunder from the pear tree's side raises the wing only when it gets there" with test_tabs {
  set_time_limit(20m)
  visit = Visit.for_drawing()
  visit.skip_to(1s)
  visit.touch(vec2(1571, 735))

  // The ring is 117 paces past the porch, and has yet to touch the wing.
  visit.watch(6s)
  expect visit.year() == "1650"
  expect not is_golden(visit.look(wing_roof))
  visit.watch(8s)
  expect is_golden(visit.look(wing_roof))
}

test "on a phone, the wing is drawn right of the porch, across the house from the river"
    with test_tabs {
  set_time_limit(20m)
  visit = Visit(seed: 12, width: 390, height: 800, frame_rate: 2)
  wait(1s)
  for _ in 0..4 { visit.touch(doorstep) }
  visit.watch(18s)
  expect visit.year() == "1800"

  // These are the wing's two lit windows, and the bend of the river that lies left of the hall.
  for x in [308.0, 320.0] { expect visit.look_at_pixel(x, 586.0).r > 230 }
  expect is_water(visit.look_at_pixel(199.0, 600.0))
}
