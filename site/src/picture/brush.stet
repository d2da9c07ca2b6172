// Builds up one pixel of a figure from layers of paint, the farthest first.
import shading { Quad, Rgb, Rgba, Vec2, saturate, srgb, transparent, vec2 }

pub const ink = srgb(0x111c30)

// `pixel` is a pixel's size in the figure's own units, and `color` is premultiplied.
pub data Brush { pixel: F32, color: Rgba = transparent }

// Paints a shape whose edge is this far away.
pub fn Brush.fill(edit self, distance: F32, paint: Rgb, opacity: F32 = 1) {
  @color = @color.mix(paint.opaque(), saturate(0.5 - distance / @pixel) * opacity)
}

// The same, with a fine line of ink around it.
pub fn Brush.outline(edit self, distance: F32, paint: Rgb) {
  @fill(distance - @pixel * 0.8, ink, opacity: 0.85)
  @fill(distance, paint)
}

// A shadow on the ground, to the right of a figure's foot.
pub fn Brush.shadow(edit self, at: Vec2, radius: F32) {
  @fill((vec2(at.x - radius * 0.3, at.y * 3).length() - radius) / 3, ink, opacity: 0.4)
}

// The quad for a figure that stands on a point of the sheet, with room below for its shadow.
pub fn standing_quad(foot: Vec2, half_width: F32, height: F32) -> Quad {
  below = half_width * 0.3
  Quad {
    center: foot - vec2(0, (height - below) / 2),
    across: vec2(half_width, 0),
    down: vec2(0, (height + below) / 2),
  }
}

// Figures are drawn from their feet, with y running up.
pub fn above(foot: Vec2, at: Vec2) -> Vec2 { vec2(at.x - foot.x, foot.y - at.y) }
