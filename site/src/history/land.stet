// The lie of the land, which never changes, and its climate, which does.
import shading { Vec2, abs, exp, noise, random, smoothstep, vec2 }
import ../rules/places { Place, Spot }
import ./calendar

pub const extent = vec2(F32(places.valley_length), F32(places.valley_breadth))
pub const hilltop = point_of(places.hill)
pub const doorstep = point_of(places.porch)

pub fn point_of(place: Place) -> Vec2 { vec2(F32(place.x), F32(place.y)) }

// The nearest place that's in the valley.
pub fn place_of(at: Vec2) -> Place {
  Place {
    x: at.x.round().to_int_clamped(0, places.valley_length),
    y: at.y.round().to_int_clamped(0, places.valley_breadth),
  }
}

pub fn spot_of(at: Vec2) -> Spot {
  Spot { x: at.x.round().to_int_clamped(), y: at.y.round().to_int_clamped() }
}

pub fn is_in_valley(at: Vec2) -> Bool { 0 <= at.x <= extent.x and 0 <= at.y <= extent.y }

// The middle of the valley's floor, which slants between the hill and the porch.
pub fn floor_y(x: F32) -> F32 { 700 - x * 0.25 }

// Each seed takes its hills and its weather from a different part of the same endless noise.
pub data Land { origin: Vec2 }

pub fn Land.new(seed: u32) -> Land {
  Land { origin: vec2(random(Int(seed) * 2), random(Int(seed) * 2 + 1)) * 500 }
}

// The height is near 0 by the river, and near 1 on the hilltop.
pub fn Land.height(self, at: Vec2) -> F32 {
  folds = noise(@origin + at / 260) * 0.66
    + noise(@origin + at.rotate(vec2(0.8, 0.6)) / 115) * 0.26
    + noise(@origin + at.rotate(vec2(0.6, -0.8)) / 48) * 0.08
  side = smoothstep(90, 560, abs(at.y - floor_y(at.x)))
  hill = exp(-(at - hilltop).length_squared() / 17_000)
  side * (0.15 + folds * 0.85) + hill * (0.55 + folds * 0.3) + folds * 0.06
}

// How much of the land lies under snow, from 0 to 1. The first centuries are always mild.
pub fn Land.cold(self, year: F32) -> F32 {
  smoothstep(0.7, 0.88, noise(@origin + vec2(year / 170, 0)))
    * smoothstep(400, 500, year - F32(calendar.first_year))
}
