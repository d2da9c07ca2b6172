import ../rules/places { Place }

type Pause = Int where 0 <= it <= 6000

test "the picture is never ahead of the rules, and catches up within a wake" (
  steps: List<(Place, Pause)>,
  watched: Place,
) {
  var storm = Storm()
  for (place, pause) in steps {
    _ = storm.strike(place)
    _ = storm.roll(pause)
    earlier = storm.era_at(watched)
    _ = storm.roll(1220)
    storm.settle()
    drawn = F32(storm.settled_era) + passage_at(rings_of(storm), point_of(watched)).eras
    expect F32(earlier) <= drawn <= F32(storm.era_at(watched))
  }
}

test "a ring is drawn within a pace of the porch as it rumbles" (place: Place, pause: Pause) {
  var storm = Storm()
  _ = storm.roll(pause)
  expect storm.strike(place)
  expect storm.roll(places.travel_ms(place, places.porch)).is_empty()
  expect storm.roll(1).size == 1
  expect rings_of(storm)[0].past(land.doorstep).abs() < 1
}
