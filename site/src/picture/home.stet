// Your house, its porch and the pear tree. They're drawn large, and after the rest of the valley,
// which keeps their detail out of the shader that thousands of trees share.
import shading { Quad, Rgba, Vec2, vec2 }
import ../history/homestead { Homestead, Room }
import ../history/land { doorstep }
import ../history/life { Life }
import ./buildings
import ./pear
import ./porch
import ./setting { Setting }
import ./view { View }

pub type Piece = room(Room) | porch | pear(Life)

pub fn pieces_of(homestead: Homestead) -> List<Piece> {
  var pieces = homestead.rooms.sorted_by(room => Int(room.part)).map(room => Piece.room(room))
  pieces.push(:porch)
  for life in homestead.pears { pieces.push(:pear(life)) }
  pieces
}

// The point of the valley that a piece stands on, and whose year it keeps.
pub fn Piece.at(self, view: View) -> Vec2 {
  // The house stays upright when the valley is turned, so this is measured on the sheet.
  from_porch = match self {
    :room(room) => offset_of(room, view)
    :porch => vec2(0, 0)
    :pear(_) => if view.is_tall { vec2(98, -64) } else { vec2(98, 16) }
  }

  doorstep + view.turn(from_porch)
}

// In a tall window the river's plain begins just left of the hall. So the wing goes to the right
// of the porch, and the pear tree stands behind it.
fn offset_of(room: Room, view: View) -> Vec2 {
  match room.part {
    :hall => vec2(-78, 0)
    :wing => if view.is_tall { vec2(60, 0) } else { vec2(-154, 0) }
    :tower => vec2(-20, -2)
  }
}

pub fn Piece.quad(self, setting: Setting) -> Quad {
  match self {
    :room(room) => buildings.quad(room.building, setting)
    :porch => porch.quad(setting)
    :pear(life) => pear.quad(life, setting)
  }
}

pub fn Piece.color_at(self, setting: Setting, point: Vec2) -> Rgba {
  match self {
    :room(room) => buildings.color_at(room.building, setting, point)
    :porch => porch.color_at(setting, point)
    :pear(life) => pear.color_at(life, setting, point)
  }
}
