import random { Rng }
import shading { Quad }
import ../history/life { falling_years }
import ../history/river { scar_years, step_years }
import ../history/valley { Valley }
import ../rules/places { Place }
import ./farmland
import ./roads
import ./view { View }
import ./water

type Pause = Int where 0 <= it <= 6000

test "the picture is never ahead of the rules, and catches up within a wake" (
  steps: List<(Place, Pause)>,
  watched: Place,
) {
  var storm = Storm()
  for (place, pause) in steps {
    _ = storm.strike(place)
    _ = storm.roll(pause)
    earlier = storm.era_at(watched)
    _ = storm.roll(1220)
    storm.settle()
    drawn = F32(storm.settled_era) + passage_at(rings_of(storm), point_of(watched)).eras
    expect F32(earlier) <= drawn <= F32(storm.era_at(watched))
  }
}

test "a ring is drawn within a pace of the porch as it rumbles" (place: Place, pause: Pause) {
  var storm = Storm()
  _ = storm.roll(pause)
  expect storm.strike(place)
  expect storm.roll(places.travel_ms(place, places.porch)).is_empty()
  expect storm.roll(1).size == 1
  expect rings_of(storm)[0].past(land.doorstep).abs() < 1
}

// Runs of quick bolts from three places, so that one ring may overtake dozens.
fn wild_storm(edit rng: Rng) -> Storm {
  var storm = Storm()
  for bolts in [1 + rng.below(36), 1 + rng.below(3), 1] {
    place = Place { x: rng.below(1601), y: rng.below(1001) }
    for _ in 0..bolts {
      expect storm.strike(place)
      _ = storm.roll(400)
    }
  }

  _ = storm.roll(rng.below(4000))
  storm
}

// Counts the spots of one piece that are in its years, and expects its quad to be drawn if any is.
fn spots_due(quad: Quad, spots: [Vec2], years: (F32, F32), rings: [Ring]) -> Int {
  due = spots.count(at => years.0 < 1600 + passage_at(rings, at).eras * 50 <= years.1)
  if due > 0 { expect quad.across.length() > 0 }
  due
}

// The ends of a stroke, and points this far off each.
fn spots_along(from: Vec2, to: Vec2, radius: F32) -> [Vec2; 4] {
  along = (to - from).normalize_or_zero() * radius
  [from - along, from + along.perpendicular(), to - along.perpendicular(), to + along]
}

test "no river, pond, lane or field is skipped while any of it is in its own years" {
  set_time_limit(10m)
  seed = u32(each(1, 2))
  var valley = Valley(seed), rng = random.new(seed), due = 0
  while valley.era < 40 { valley.grow() }
  view = View(1600, 1000)
  for _ in 0..12 {
    rings = rings_of(wild_storm(edit rng))
    for lane in valley.lanes.all {
      quad = roads.quad(lane, view, at => passage_at(rings, at).period(1600))
      due += spots_due(quad, spots_along(lane.from, lane.to, 7), (lane.year, lane.year + 50), rings)
    }

    for field in valley.fields.all() {
      quad = farmland.quad(field, view, at => passage_at(rings, at).period(1600))
      corners = [field.plot.a, field.plot.b, field.plot.c, field.plot.d]
      due += spots_due(quad, corners, (field.life.born, field.life.falls + falling_years), rings)
    }

    for reach in valley.river.reaches {
      quad = water.reach_quad(reach, view, at => passage_at(rings, at).period(1600))
      spots = spots_along(reach.from + reach.from_drift, reach.to + reach.to_drift, 9)
      due += spots_due(quad, spots, (reach.year, reach.year + step_years), rings)
    }

    for bed in valley.river.old_beds {
      quad = water.bed_quad(bed, view, at => passage_at(rings, at).period(1600))
      due += spots_due(
        quad,
        spots_along(bed.from, bed.to, 9),
        (bed.year, bed.year + scar_years),
        rings,
      )
    }
  }

  expect due > 100_000
}
