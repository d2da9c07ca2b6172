// Draws a building from its design. Each storey is one unit high.
import shading { Rgb, Vec2, abs, floor, fract, saturate, sin, smoothstep, srgb, step, vec2 }
import ../history/ages { Design }
import ../shapes { box, ellipse, hash }
import ./brush { Brush, ink }
import ./ground { snow }
import ./setting { Setting }

const bay_width: F32 = 0.76
const eaves: F32 = 0.16
const dark_glass = srgb(0x24364f)
pub const dark_wood = srgb(0x4a3228)

pub fn half_width(design: Design) -> F32 { design.bays * bay_width / 2 + 0.14 }

pub fn roof_height(design: Design) -> F32 {
  usual: F32 = match design.style {
    :glass => 0.2
    :reed => 1.45
    :timber => 1.1
    :brick => 0.65
    else => 0.9
  }

  usual * design.pitch
}

pub fn paint(edit brush: Brush, design: Design, at: Vec2, setting: Setting) {
  (half, top) = (half_width(design), design.storeys)
  if design.style is :timber | :stone | :brick and design.bays > 1 {
    chimney = vec2(half * -0.4, top + roof_height(design))
    brush.outline(box(at - chimney, vec2(0.12, 0.32)), design.walls * 0.55)
  }

  body = box(at - vec2(0, top / 2), vec2(half, top / 2))
  dusk = 0.75 - smoothstep(top - 0.35, top, at.y) * 0.3 - at.x / half * 0.12
  brush.outline(body, design.walls * dusk)
  if body < 0 { paint_facade(edit brush, design, at, setting.time) }
  if design.style == :tiered { paint_lower_eaves(edit brush, design, at) }
  paint_roof(edit brush, design, at - vec2(0, top), setting.cold)
}

fn paint_facade(edit brush: Brush, design: Design, at: Vec2, time: F32) {
  across = at.x / bay_width + design.bays / 2
  in_bay = vec2((fract(across) - 0.5) * bay_width, fract(at.y) - 0.52)
  match design.style {
    :timber => brush.fill(min(0.35 - abs(in_bay.x), abs(in_bay.y + 0.29) - 0.025), dark_wood)
    :stone => brush.fill(mortar(at, 0.17), ink, opacity: 0.25)
    :brick => brush.fill(mortar(at, 0.1), design.walls + 0.15, opacity: 0.35)
    :reed | :tiered => brush.fill(abs(fract(at.x * 9) - 0.5) / 9 - 0.01, ink, opacity: 0.25)
    else => {}
  }

  if across < 0 or across > design.bays { return }
  chance = hash(vec2(floor(across), floor(at.y)) * 7 + design.quirk * 300)
  glow = design.light * (1.5 + sin(time * 3 + chance * 90) * 0.12)
  opening = window(design, in_bay)
  brush.fill(opening - 0.035, dark_wood)
  brush.fill(opening, if chance < 0.68 { glow } else { dark_glass })
  if brush.pixel < 0.06 {
    brush.fill(max(opening, min(abs(in_bay.x), abs(in_bay.y)) - 0.016), dark_wood)
  }
}

fn window(design: Design, at: Vec2) -> F32 {
  match design.style {
    :glass => box(at, vec2(0.3, 0.24))
    :dome | :tiered => at.length() - 0.2
    :reed => box(at + vec2(0, 0.1), vec2(0.03, 0.08)) - 0.11
    else => box(at, vec2(0.15, 0.2))
  }
}

// The joints between courses of this height.
fn mortar(at: Vec2, course: F32) -> F32 {
  along = at.x / course / 2 + floor(at.y / course) / 2
  min(0.5 - abs(fract(at.y / course) - 0.5), abs(fract(along) - 0.5) * 2) * course - 0.008
}

// Here `at` is measured from the top of the walls.
fn paint_roof(edit brush: Brush, design: Design, at: Vec2, cold: F32) {
  (half, height) = (half_width(design) + eaves, roof_height(design))
  up = saturate(at.y / height)
  narrowing = match design.style {
    :timber => 1 - up * 0.22 - up.powi(6) * 0.16
    :reed => 1 - up * 0.97
    :tiered => 0.12 + (1 - up).powi(2) * 1.05
    :glass => 0.95
    else => 1 - up * 0.4
  }

  side = abs(at.x) - half * (if design.is_spire { 1 - up } else { narrowing })
  edge = if design.style == :dome { ellipse(at, vec2(half - 0.1, height)) } else { side * 0.7 }
  grain = if design.style is :timber | :reed | :dome {
    sin(at.x / (1.3 - up) * 34)
  } else {
    sin(at.y * 44)
  }

  lit = 0.8
    + up * 0.35
    - step(half * narrowing * 0.35, at.x) * 0.32
    + grain * 0.12 * step(brush.pixel, 0.06)
  tiles = design.roof.mix(snow, smoothstep(0.1, 0.3, up) * cold)
  brush.outline(max(edge, abs(at.y - height / 2 + 0.03) - height / 2 - 0.03), tiles * lit)
}

fn paint_lower_eaves(edit brush: Brush, design: Design, at: Vec2) {
  if at.y < 0.5 or at.y > design.storeys - 0.5 { return }
  up = fract(at.y + 0.5) - 0.5
  brush.outline(
    max((abs(at.x) - half_width(design) - 0.2 + up * 1.6) * 0.5, abs(up) - 0.12),
    design.roof * 0.8,
  )
}
