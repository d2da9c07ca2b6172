// Buildings as they rise, stand and crumble, and the light that they throw on the wet ground.
import shading { Quad, Rgba, Vec2, abs, floor, saturate, smoothstep, srgb, vec2 }
import ../history/houses { Building, ruin_years }
import ../history/life { falling_years }
import ../shapes { hash }
import ./architecture { half_width, roof_height }
import ./brush { Brush, above, standing_quad }
import ./setting { Setting }

const building_years: F32 = 15
const old_stone = srgb(0xc4c8bc)
const moss = srgb(0x4f7a5c)

// How much of its height a building has, from 0 to 1.
fn risen(building: Building, year: F32) -> F32 {
  building.life.grown(year, building_years) * (1 - building.life.fallen(year))
}

fn ruin_left(building: Building, year: F32) -> F32 {
  if not building.leaves_ruin or year <= building.life.falls { return 0 }
  saturate(1 - (year - building.life.falls) / ruin_years)
    * smoothstep(falling_years, 0, year - building.cleared)
}

pub fn quad(building: Building, setting: Setting) -> Quad {
  design = building.design
  is_there = risen(building, setting.year) + ruin_left(building, setting.year) > 0
  scale = if is_there { building.scale } else { 0 }
  standing_quad(
    setting.foot,
    (half_width(design) * 1.6 + 0.3) * scale,
    (design.storeys + roof_height(design) + 0.6) * scale,
  )
}

pub fn color_at(building: Building, setting: Setting, point: Vec2) -> Rgba {
  at = above(setting.foot, point) / building.scale
  var brush = Brush { pixel: setting.pixel / building.scale }
  (height, left) = (risen(building, setting.year), ruin_left(building, setting.year))
  if left > 0 { paint_ruin(edit brush, building, at, left) }
  if height > 0.02 {
    brush.shadow(at, half_width(building.design) * 1.2 * height)
    architecture.paint(edit brush, building.design, vec2(at.x, at.y / height), setting)
  }

  brush.color
}

fn paint_ruin(edit brush: Brush, building: Building, at: Vec2, left: F32) {
  jagged = hash(vec2(floor(at.x * 2.6) * 11, building.design.quirk * 300))
  top = (jagged * 1.5 + 0.3) * (0.3 + left * 0.7)
  wall = max(abs(at.x) - half_width(building.design) * (0.4 + left * 0.6), max(at.y - top, -at.y))
  brush.outline(wall, moss.mix(old_stone, left) * (0.7 + jagged * 0.3))
  brush.color *= smoothstep(0.1, 0.45, left)
}

pub fn glow_quad(building: Building, setting: Setting) -> Quad {
  Quad.square(setting.foot, building.scale * 4 * risen(building, setting.year))
}

pub fn glow_at(building: Building, uv: Vec2) -> Rgba {
  building.design.light.with_alpha(
    smoothstep(0.5, 0, ((uv - 0.5) * vec2(1, 1.4)).length()).powi(2) * 0.13
  )
}
