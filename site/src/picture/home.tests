import ../history/calendar { year_of }
import ../history/river { half_width }
import ../history/valley { Valley }
import ./shapes { segment }
import ./architecture

// Points all over the floor of a room or the porch, which is taken to be one storey deep.
fn floor_of(piece: Piece, view: View) -> List<Vec2> {
  size = match piece {
    :room(room) => vec2(architecture.half_width(room.building.design) * 2, 1) * room.building.scale
    :porch => vec2(64, 38)
    :pear(_) => return []
  }

  List.filled_by(33, k => {
    piece.at(view) + view.turn(size * vec2(F32(k % 11) / 10 - 0.5, F32(k / 11) / -2))
  })
}

test "on a phone, seeds 12 and 5 have no water under the wing" {
  set_time_limit(120s)
  (seed, era) = each((12, 4), (5, 10), (5, 11), (5, 13))
  var valley = Valley(u32(seed))
  while valley.era < era { valley.grow() }
  year = F32(year_of(era))
  for room in valley.homestead.rooms.filter(room => room.building.life.goes_on()) {
    for at in floor_of(:room(room), View(390, 800)) {
      expect valley.river.course.all(point => (point - at).length() > half_width)
      expect valley.river.old_beds.all(
        bed => segment(at, bed.from, bed.to) >= bed.half_width_in(year)
      )
    }
  }

  expect valley.homestead.rooms.any(room => room.part == :wing and room.building.life.goes_on())
}
