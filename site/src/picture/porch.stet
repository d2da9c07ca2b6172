// Your porch, the one thing that no age rebuilds. It's drawn in paces, from the middle of its step.
import shading {
  Quad, Rgb, Rgba, Vec2, abs, direction, exp, fract, noise, sin, smoothstep, srgb, vec2,
}
import ../shapes { box, ellipse, segment }
import ./architecture { dark_wood }
import ./brush { Brush, above, ink, standing_quad }
import ./ground { snow }
import ./setting { Setting }

pub const lamp = vec2(14, 33)
pub const lamplight = srgb(0xffb552)
const boards = srgb(0xa8713f)
const shingles = srgb(0x5d4a55)
const shawl = srgb(0x9c2f3a)
const skin = srgb(0xe8b088)

pub fn quad(setting: Setting) -> Quad { standing_quad(setting.foot, 46, 62) }

pub fn color_at(setting: Setting, point: Vec2) -> Rgba {
  at = above(setting.foot, point)
  warmth = exp(-(at - lamp).length() / 17)
  var brush = Brush { pixel: setting.pixel }
  brush.fill(
    box(at - vec2(0, 24), vec2(29, 20)),
    dark_wood * 1.3 + lamplight * warmth * 1.1,
    opacity: 0.92,
  )
  paint_sitter(edit brush, at - vec2(-11, 6), setting.time)
  paint_cat(edit brush, at - vec2(13, 6), setting)

  wood = boards * (0.5 + warmth * 1.6)
  brush.outline(box(vec2(abs(at.x) - 28, at.y - 24), vec2(1.4, 20)), wood)
  brush.outline(
    min(box(at - vec2(0, 3.5), vec2(32, 2.5)), box(at - vec2(4, -1), vec2(13, 2))),
    wood,
  )
  slats = shingles.mix(snow, setting.cold) * (0.75 + fract(at.y / 4) * 0.6)
  brush.outline(max(box(at - vec2(4, 50), vec2(34, 6)), (at.x + at.y - 82) * 0.7), slats)
  paint_lamp(edit brush, at, setting)
  brush.color
}

// That's you, in the rocking chair.
fn paint_sitter(edit brush: Brush, upright: Vec2, time: F32) {
  at = upright.rotate(direction(sin(time * 1.4) * 0.07))
  rocker = max(abs((at - vec2(0, 24)).length() - 23), max(abs(at.x) - 9, at.y - 9))
  legs = segment(vec2(abs(at.x), at.y), vec2(5, 2), vec2(4, 8))
  brush.fill(min(min(rocker, legs), segment(at, vec2(-5, 8), vec2(-9, 25))) - 0.9, ink)
  lap = min(segment(at, vec2(-2, 10), vec2(7, 10.5)), segment(at, vec2(7, 10.5), vec2(9, 3)))
  brush.fill(lap - 2, srgb(0x27355c))
  brush.fill(segment(at, vec2(-2, 11.5), vec2(-3.5, 19)) - 3.5, shawl)
  brush.fill((at - vec2(-3.8, 26.2)).length() - 3.5, ink)
  brush.fill((at - vec2(-2.4, 25.2)).length() - 2.6, skin)
}

// The cat jumps at thunder.
fn paint_cat(edit brush: Brush, resting: Vec2, setting: Setting) {
  at = resting - vec2(0, abs(setting.tremor) * 9)
  body = min(ellipse(at - vec2(0, 3.5), vec2(3.2, 4.2)), (at - vec2(1, 8.6)).length() - 2.4)
  ears = segment(vec2(abs(at.x - 1), at.y), vec2(1.3, 10), vec2(1.9, 11.8)) - 0.6
  tail = segment(at, vec2(-2, 1), vec2(-7, 3 + sin(setting.time * 2) * 2)) - 0.7
  brush.fill(min(body, min(ears, tail)), ink)
}

// The lamp hangs on a chain, and swings when thunder arrives.
fn paint_lamp(edit brush: Brush, still: Vec2, setting: Setting) {
  swing = sin(setting.time * 1.7) * 0.05 + setting.tremor * 0.8
  at = (still - lamp - vec2(0, 11)).rotate(direction(swing)) + vec2(0, 11)
  brush.fill(segment(at, vec2(0, 4), vec2(0, 11)) - 0.5, ink)
  brush.outline(box(at, vec2(1.6, 2.8)) - 1.2, lamplight * 3 + 0.3)
}

// The lamp's light in the rain, at a point that's measured from the porch's step.
pub fn halo(at: Vec2, time: F32) -> Rgb {
  flicker = 0.9 + noise(vec2(time * 5, 0)) * 0.2
  pool = exp(-((at - vec2(16, -12)) / vec2(62, 24)).length_squared()) * 0.2
  lamplight * (
    (exp(-(at - lamp).length() / 13) * 0.4 + exp(-(at - lamp).length() / 60) * 0.1 + pool) * flicker
  )
}
