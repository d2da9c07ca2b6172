// How the valley is laid on the sheet that the window shows. In a tall window the valley's length
// runs down the sheet, so that the hill and the porch are both in sight. Trees and houses stand
// upright either way.
import shading { Camera2d, Vec2, saturate, vec2 }
import ../history/land { extent, place_of, point_of, spot_of }
import ../rules/places { Place }

// Whatever the window's shape, it shows at least this many paces of the valley.
const least_length = 1200
const least_breadth = 700

// `pixel` is a pixel's size in paces.
pub data View { camera: Camera2d, is_tall: Bool, pixel: F32 }

pub fn View.new(width: Int, height: Int) -> View {
  (long, short) = (F32(max(width, height)), F32(min(width, height)))
  filling = min(extent.x / long, extent.y / short)
  pixel = max(filling, max(least_length / long, least_breadth / short))
  size = vec2(F32(width), F32(height)) * pixel
  is_tall = height > width
  sheet = if is_tall { vec2(extent.y, extent.x) } else { extent }
  var top_left = (sheet - size) / 2

  // A narrow window leans toward the porch's side, to leave room for the pear tree.
  if is_tall { top_left.x += top_left.x.clamp(0, 60) }
  View { camera: Camera2d { top_left, size }, is_tall, pixel }
}

// Takes a point from the valley to the sheet, or back again.
pub fn View.turn(self, at: Vec2) -> Vec2 {
  if @is_tall { vec2(at.y, at.x) } else { at }
}

// `uv` runs from (0, 0) to (1, 1) across the window.
pub fn View.point_at(self, uv: Vec2) -> Vec2 { @turn(@camera.top_left + uv * @camera.size) }

pub fn View.uv_of(self, at: Vec2) -> Vec2 { (@turn(at) - @camera.top_left) / @camera.size }

// This goes by whole paces, since a stake that's set on the window's edge is rounded to those.
pub fn View.shows(self, at: Vec2) -> Bool {
  (first, last) = (spot_of(@point_at(vec2(0, 0))), spot_of(@point_at(vec2(1, 1))))
  spot = spot_of(at)
  first.x <= spot.x <= last.x and first.y <= spot.y <= last.y
}

// Moves a place by so many paces on the sheet, as far as the window and the valley allow.
pub fn View.nudge(self, place: Place, offset: Vec2) -> Place {
  uv = @uv_of(point_of(place)) + offset / @camera.size
  place_of(@point_at(uv.map(saturate)))
}

// How much of a pixel a shape covers, when its edge is this many paces away. Inside is negative.
pub fn View.cover(self, distance: F32) -> F32 { saturate(0.5 - distance / @pixel) }

// The same for a line, which grows faint when it's thinner than a pixel.
pub fn View.line(self, distance: F32, width: F32) -> F32 {
  @cover(distance - width / 2) - @cover(distance + width / 2)
}
