// Trees, drawn from the side as on an old estate map. Each is drawn one unit high, and then scaled.
import shading { Quad, Rgb, Rgba, Vec2, abs, fract, sin, smoothstep, sqrt, saturate, srgb, vec2 }
import ../history/woods { Tree }
import ../shapes { ellipse }
import ./brush { Brush, above, standing_quad }
import ./ground { snow }
import ./setting { Setting }

const bark = srgb(0x3a2c30)
const shade = srgb(0x143648)
const growing_years: F32 = 85

fn height_of(tree: Tree, year: F32) -> F32 {
  tree.height * sqrt(saturate((year - tree.life.born) / growing_years))
    * (1 - tree.life.fallen(year))
}

pub fn quad(tree: Tree, setting: Setting) -> Quad {
  height = height_of(tree, setting.year)
  standing_quad(setting.foot, height * 0.62, height * 1.25)
}

pub fn color_at(tree: Tree, setting: Setting, point: Vec2) -> Rgba {
  height = max(height_of(tree, setting.year), 0.01)
  upright = above(setting.foot, point) / height

  // Gusts run through the woods, and thunder makes them heave.
  gust = sin(setting.time * 1.3 - setting.foot.x * 0.014 + setting.foot.y * 0.006) * 0.05
    + sin(setting.time * 2.9 + tree.height * 9) * 0.02
  at = vec2(upright.x - gust * upright.y * upright.y, upright.y / (1 + setting.tremor * 0.25))

  var brush = Brush { pixel: setting.pixel / height }
  brush.shadow(at, 0.4)
  brush.fill(max(abs(at.x) - 0.045, abs(at.y - 0.2) - 0.2), bark)
  crown = match tree.species {
    :pine => cone(at)
    :poplar => ellipse(at - vec2(0, 0.56), vec2(0.17, 0.45))
    else => cloud(at, fract(tree.height * 7))
  }

  brush.outline(crown, foliage(tree.leaves, at, setting.cold))
  brush.color
}

fn foliage(leaves: Rgb, at: Vec2, cold: F32) -> Rgb {
  lit = at.y - at.x * 0.9 + sin(at.x * 26) * sin(at.y * 21) * 0.05
  green =
    leaves.mix(shade, smoothstep(0.5, 0.38, lit) * 0.62) * (0.8 + smoothstep(0.7, 0.85, lit) * 0.4)
  green.mix(snow, smoothstep(0.55, 0.75, lit) * cold)
}

// Three tiers of boughs.
fn cone(at: Vec2) -> F32 {
  half_width = (1 - at.y) * (0.36 - fract(at.y * 3.4 - 0.5) * 0.14)
  max(abs(at.x) - half_width, 0.15 - at.y)
}

// Three round clumps, set a little differently for each `quirk`.
fn cloud(at: Vec2, quirk: F32) -> F32 {
  left = (at - vec2(-0.18, 0.42 + quirk * 0.1)).length() - 0.24
  right = (at - vec2(0.18, 0.52 - quirk * 0.1)).length() - 0.24
  min(min(left, right), (at - vec2(quirk * 0.12 - 0.06, 0.7)).length() - 0.28)
}
