// What each patch of ground is used for in one era. The river has first choice, and then the
// viewer's oaks, roads, buildings and fields. Trees take what's left.
import shading { Vec2, vec2 }
import ../rules/places

pub type Use = wild | field | built | road | garden | oak | water

const patch = 5

// No point is this far from the middle of its patch, by which a circle takes it or leaves it.
pub const slack: F32 = 4

const columns = places.valley_length / patch
const rows = places.valley_breadth / patch

pub type LandUse { patches: List<Use> } where patches.size == columns * rows

pub fn LandUse.new() -> LandUse { LandUse { patches: List.filled(columns * rows, Use.wild) } }

fn column_of(x: F32) -> Int { (x / patch).to_int_clamped(0, columns - 1) }
fn row_of(y: F32) -> Int { (y / patch).to_int_clamped(0, rows - 1) }

pub fn LandUse.at(self, at: Vec2) -> Use { @patches[row_of(at.y) * columns + column_of(at.x)] }

// Takes whatever is still wild in a circle.
pub fn LandUse.take_up(edit self, center: Vec2, radius: F32, use: Use) {
  for row in row_of(center.y - radius)..=row_of(center.y + radius) {
    for column in column_of(center.x - radius)..=column_of(center.x + radius) {
      middle = (vec2(F32(column), F32(row)) + 0.5) * patch
      edit here = @patches[row * columns + column]
      if here == :wild and (middle - center).length_squared() < radius * radius { here = use }
    }
  }
}
