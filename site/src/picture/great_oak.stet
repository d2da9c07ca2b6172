// An oak of the viewer's. It stands in a ring of white stones, and its crown has a pale rim, so
// that it's easy to pick out both in a wood and in a silver flash.
import shading {
  Quad, Rgba, Vec2, abs, direction, noise, saturate, sin, smoothstep, sqrt, srgb, vec2,
}
import ../history/life { Life }
import ../history/oaks { Oaks, leaves, sapling_years }
import ../shapes { ellipse, hash, segment, spiral }
import ./brush { Brush, above, standing_quad }
import ./ground { snow }
import ./pear { full_height }
import ./setting { Setting }
import ./view { View }

// It has its full height this long after its first flash.
const growing_years: F32 = 200

const clumps = 11
const stones = 10

const bark = srgb(0x6b4a32)
const dark_leaves = srgb(0x3c7a2c)
const chalk = srgb(0xf6f1d8)

pub data GreatOak { at: Vec2, life: Life }

// A younger oak is painted over an older, and those of one age from the top of the sheet down. No
// later era can change the order.
fn in_order(oaks: Oaks, view: View) -> List<GreatOak> {
  oaks.all
    .map(oak => GreatOak { at: oak.at(), life: oak.life })
    .sorted_by(oak => (oak.life.born, view.turn(oak.at).y, view.turn(oak.at).x))
}

pub type Layer = whole | tracing

// One layer of one oak's paint.
pub data Coat { oak: GreatOak, layer: Layer }

// Every oak is painted whole, and then each is traced over them all, so that none is lost in a
// crowd.
pub fn coats_of(oaks: Oaks, view: View) -> List<Coat> {
  ordered = in_order(oaks, view)
  Layer.all.flat_map(layer => ordered.map(oak => Coat { oak, layer }))
}

pub fn Coat.color_at(self, setting: Setting, point: Vec2) -> Rgba {
  shape = @oak.shape_at(setting, point)
  match @layer {
    :whole => paint_whole(shape, setting.cold)
    :tracing => paint_tracing(shape)
  }
}

fn GreatOak.height(self, year: F32) -> F32 {
  full_height * sqrt(saturate((year - @life.born) / (sapling_years + growing_years)))
    * (1 - @life.fallen(year))
}

pub fn GreatOak.quad(self, setting: Setting) -> Quad {
  height = @height(setting.year)
  standing_quad(setting.foot, height * 0.7, height * 1.15)
}

// An oak as it's seen from the point `at`, in units of its height. The last four are the distances
// from there to its parts.
data Shape {
  at: Vec2,
  pixel: F32,
  quirk: F32,
  leafy: F32,
  ring: F32,
  wood: F32,
  crown: F32,
  rim: F32,
}

fn GreatOak.shape_at(self, setting: Setting, point: Vec2) -> Shape {
  height = max(@height(setting.year), 0.01)
  upright = above(setting.foot, point) / height
  lean = sin(setting.time * 0.8 + @at.x) * 0.015 + setting.tremor * 0.08
  at = vec2(upright.x - lean * upright.y * upright.y, upright.y)
  quirk = hash(@at)

  trunk = segment(at, vec2(0, 0), vec2(0, 0.5)) - 0.075 + at.y * 0.1
  boughs = segment(vec2(abs(at.x), at.y), vec2(0, 0.2), vec2(0.27, 0.46)) - 0.022
  wood = max(min(trunk, boughs), -at.y)
  ring = stone_ring(upright, min(17 / height, 0.33))

  leafy = noise(at * 30 + quirk * 50)
  var nearest_clump: F32 = 1
  for k in 0..clumps {
    nearest_clump = min(nearest_clump, from_clump(at, k, quirk).length())
  }

  crown = nearest_clump - 0.14 - leafy * 0.03
  rim = crown - min(4 / height, 0.08)
  Shape { at, pixel: setting.pixel / height, quirk, leafy, ring, wood, crown, rim }
}

fn paint_whole(shape: Shape, cold: F32) -> Rgba {
  var brush = Brush { pixel: shape.pixel }
  brush.shadow(shape.at, 0.4)
  brush.outline(shape.ring, chalk)
  brush.outline(shape.wood, bark * (1.2 - smoothstep(-0.04, 0.04, shape.at.x) * 0.7))
  brush.outline(shape.rim, chalk)
  for k in 0..clumps {
    paint_clump(edit brush, from_clump(shape.at, k, shape.quirk), shape.leafy, cold)
  }

  brush.color
}

// A tracing is just an oak's stones, and the outer half of its rim. It stays within the oak's own
// chalk, so one that's alone looks much the same.
fn paint_tracing(shape: Shape) -> Rgba {
  var brush = Brush { pixel: shape.pixel }
  brush.fill(max(shape.rim, (-shape.rim - shape.crown) / 2), chalk)
  brush.outline(max(shape.ring, brush.pixel * 0.8 - shape.wood), chalk)
  brush.color
}

// The distance to the nearest of its stones.
fn stone_ring(at: Vec2, radius: F32) -> F32 {
  var nearest: F32 = 1
  for k in 0..stones {
    stone = direction((F32(k) + 0.5) * 6.283 / stones) * vec2(1, 0.42)
    nearest = min(nearest, ellipse(at - stone * radius, vec2(0.16, 0.13) * radius))
  }

  nearest
}

fn from_clump(at: Vec2, k: Int, quirk: F32) -> Vec2 {
  at - vec2(0, 0.63) - spiral(F32(k), clumps, quirk) * vec2(0.36, 0.22)
}

fn paint_clump(edit brush: Brush, at: Vec2, leafy: F32, cold: F32) {
  lit = smoothstep(-0.18, 0.14, at.y - at.x * 0.7 + (leafy - 0.5) * 0.16)
  brush.outline(
    at.length() - 0.14 - leafy * 0.03,
    dark_leaves.mix(leaves, lit).mix(snow, cold * lit * 0.6),
  )
}
