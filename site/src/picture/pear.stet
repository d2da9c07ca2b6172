// The pear tree by the porch. It blossoms while it's young, fruits when it's old, and leaves a
// stump.
import shading { Quad, Rgba, Vec2, abs, floor, noise, saturate, sin, smoothstep, sqrt, srgb, vec2 }
import ../history/homestead { stump_years }
import ../history/life { Life }
import ../shapes { box, ellipse, hash, segment, spiral }
import ./brush { Brush, above, standing_quad }
import ./ground { snow }
import ./setting { Setting }

pub const full_height: F32 = 128
const clumps = 13

const bark = srgb(0x54392f)
const heartwood = srgb(0xd9b27c)
const dark_leaves = srgb(0x1f5548)
const light_leaves = srgb(0x8cba58)
const blossom = srgb(0xfff1f0)
const fruit = srgb(0xffd648)

pub fn quad(life: Life, setting: Setting) -> Quad {
  size = if life.born < setting.year < life.falls + stump_years { full_height } else { 0 }
  standing_quad(setting.foot, size * 0.6, size * 1.1)
}

pub fn color_at(life: Life, setting: Setting, point: Vec2) -> Rgba {
  at = above(setting.foot, point)
  var brush = Brush { pixel: setting.pixel }
  if setting.year > life.falls {
    paint_stump(edit brush, at / max(smoothstep(stump_years, 70, setting.year - life.falls), 0.01))
  }

  age = setting.year - life.born
  height = full_height * sqrt(saturate(age / 150)) * (1 - life.fallen(setting.year))
  if height > 1 {
    brush.pixel /= height
    paint_tree(edit brush, at / height, age, hash(vec2(life.born, 7)), setting)
  }

  brush.color
}

fn paint_stump(edit brush: Brush, at: Vec2) {
  brush.shadow(at, 13)
  brush.outline(box(at - vec2(0, 5), vec2(9 - at.y * 0.25, 5)), bark)
  brush.outline(ellipse(at - vec2(0, 10), vec2(6.5, 2.8)), heartwood)
}

// The tree is one unit high, and each `quirk` gives it a shape of its own.
fn paint_tree(edit brush: Brush, upright: Vec2, age: F32, quirk: F32, setting: Setting) {
  lean = sin(setting.time * 0.9) * 0.02 + setting.tremor * 0.1
  at = vec2(upright.x - lean * upright.y * upright.y, upright.y)
  brush.shadow(at, 0.36)

  gnarled = vec2(at.x + sin(at.y * 17 + quirk * 6) * 0.012, at.y)
  trunk = segment(gnarled, vec2(0, 0), vec2(0, 0.6)) - 0.052 + at.y * 0.07
  boughs = segment(vec2(abs(gnarled.x), at.y), vec2(0, 0.22), vec2(0.2, 0.48)) - 0.016
  brush.outline(
    max(min(trunk, boughs), -at.y),
    bark * (1.2 - smoothstep(-0.03, 0.03, gnarled.x) * 0.7),
  )

  for k in 0..clumps {
    outward = spiral(F32(k), clumps, quirk)
    paint_clump(
      edit brush,
      at - vec2(0, 0.65) - outward * vec2(0.27, 0.23),
      F32(k),
      age,
      setting.cold,
    )
  }
}

fn paint_clump(edit brush: Brush, at: Vec2, number: F32, age: F32, cold: F32) {
  if at.length() > 0.2 { return }
  leafy = noise(at * 42 + number * 9)
  edge = at.length() - 0.115 - leafy * 0.03
  lit = smoothstep(-0.14, 0.2, at.y - at.x * 0.7 + (leafy - 0.5) * 0.14)
  brush.outline(edge, dark_leaves.mix(light_leaves, lit).mix(snow, cold * lit))

  is_young = age < 100
  spacing: F32 = if is_young { 0.055 } else { 0.11 }
  square = (at / spacing).map(floor)
  if edge > 0 or hash(square * 13 + number * 31 + 200) > 0.55 { return }
  spot = at - (square + 0.5) * spacing
  pear = min(spot.length() - 0.019, (spot - vec2(0, 0.021)).length() - 0.011)
  if is_young {
    brush.fill(spot.length() - 0.01 - leafy * 0.014, blossom)
  } else {
    brush.fill(pear, fruit)
  }
}
