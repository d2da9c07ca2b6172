// Simple shapes, for both the history and the picture. A distance is negative inside its shape.
import shading { Quad, Vec2, direction, fract, saturate, sqrt, vec2 }

const golden_angle: F32 = 2.4

pub fn segment(at: Vec2, from: Vec2, to: Vec2) -> F32 {
  along = saturate((at - from).dot(to - from) / max((to - from).length_squared(), 0.000001))
  (at - from.mix(to, along)).length()
}

pub fn box(at: Vec2, half_size: Vec2) -> F32 {
  outside = at.abs() - half_size
  outside.max(vec2(0, 0)).length() + min(max(outside.x, outside.y), 0)
}

// This is only near the true distance, which is enough to smooth an edge.
pub fn ellipse(at: Vec2, radii: Vec2) -> F32 { ((at / radii).length() - 1) * min(radii.x, radii.y) }

// The `k`th of `count` points that spiral in from the edge of a unit circle, and fill it evenly, as
// clumps of leaves do a crown. Each `quirk` starts them somewhere else.
pub fn spiral(k: F32, count: F32, quirk: F32) -> Vec2 {
  direction(k * golden_angle + quirk * 6) * sqrt(1 - k / count)
}

// A number from 0 to 1 that looks random, and is cheap on a GPU.
pub fn hash(at: Vec2) -> F32 {
  mixed = (at * vec2(0.1031, 0.1137)).map(fract)
  spread = mixed + mixed.dot(vec2(mixed.y, mixed.x) + 33.33)
  fract((spread.x + spread.y) * spread.x)
}

// The quad around a stroke, or one with no area if it needn't be drawn.
pub fn stroke_if(is_drawn: Bool, from: Vec2, to: Vec2, radius: F32) -> Quad {
  if is_drawn { Quad.stroke(from, to, radius) } else { Quad.square(from, 0) }
}
