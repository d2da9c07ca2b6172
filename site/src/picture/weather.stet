// The evening, the shadows of the clouds, and the rain, which falls as snow in a cold age. Points
// here are on the sheet.
import shading { Rgb, Vec2, abs, floor, fract, noise, rgb, sin, smoothstep, vec2 }
import ../shapes { hash }
import ./view { View }

const under_cloud = rgb(0.36, 0.43, 0.62)
const between_clouds = rgb(0.92, 0.89, 0.92)
const mist = rgb(0.1, 0.13, 0.22)
const rainlight = rgb(0.6, 0.72, 0.9)

// Dims a color to dusk, unless it's a lit window or the porch's lamp is `near`, from 0 to 1.
pub fn dusk(color: Rgb, at: Vec2, near: F32, time: F32) -> Rgb {
  cloud = noise(at / vec2(520, 340) - vec2(time * 0.035, 0)) * 0.68
    + noise(at / vec2(190, 120) - vec2(time * 0.12, time * 0.02)) * 0.32
  daylight = between_clouds.mix(under_cloud, smoothstep(0.25, 0.72, cloud))
  shining = max(near, smoothstep(0.75, 1.2, max(color.r, color.b)))
  (color * daylight).mix(mist, smoothstep(0.55, 0.9, cloud) * 0.2).mix(color, shining)
}

pub fn rainfall(view: View, at: Vec2, cold: F32, time: F32) -> Rgb {
  rain = streaks(view, at, 11, time) * 0.11 + streaks(view, at, 27, time) * 0.22
  rainlight * (rain * (1 - cold) + flakes(view, at, time) * cold)
}

// One sheet of rain, whose drops fall in slanting lanes `spacing` apart.
fn streaks(view: View, at: Vec2, spacing: F32, time: F32) -> F32 {
  lane = (at.x - at.y * 0.22) / spacing
  chance = hash(vec2(floor(lane), spacing))
  along = fract(at.y / (spacing * 11) - time * (2.2 + chance) + chance * 50)
  view.line(abs(fract(lane) - 0.2 - chance * 0.6) * spacing, 1.1) * smoothstep(0.82, 1, along)
}

fn flakes(view: View, at: Vec2, time: F32) -> F32 {
  drifted = (at - vec2(time * 14 + sin(time + at.y * 0.02) * 8, time * 45)) / 38
  square = drifted.map(floor)
  flake = vec2(hash(square), hash(square + 71)) * 0.8 + 0.1
  view.cover((drifted - square - flake).length() * 38 - 0.6 - flake.x)
}
