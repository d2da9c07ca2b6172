// The bare ground, shaded and contoured like a map. Each era has its own tints, so that the bands
// between rings can be told apart.
import graphics as g
import shading { Rgb, Vec2, floor, fract, modulo, noise, rgba, smoothstep, srgb, transparent, vec2 }
import ../history/calendar { era_years, first_year }
import ../history/land { Land, extent }
import ./view { View }

// The two lists have different lengths, so a pair of tints comes round only every 35 eras.
const meadows: [Rgb; 5] = [
  srgb(0x3f7a62), srgb(0x6f8a4c), srgb(0x3a7a72), srgb(0x969458), srgb(0x4d8554),
]

const moors: [Rgb; 7] = [
  srgb(0x64806e), srgb(0xa08d5c), srgb(0x71699a), srgb(0xa3745a), srgb(0x5b8794), srgb(0x8f6f88),
  srgb(0x8b9560),
]

pub const snow = srgb(0xbccbe2)
const shadow = srgb(0x17284a)

// A texture of the height, its slope along and across the valley, and the blotches of a wash.
pub fn relief_of(land: Land) -> g.Texture {
  g.create_texture_by_drawing(
    800,
    500,
    transparent,
    sampler: g.Sampler { repeats: false, mipmaps: false },
    (edit pass) => {
      pass.fill_with_alpha(:replace, pixel => {
        at = pixel.uv * extent
        height = land.height(at)
        slope = (vec2(land.height(at + vec2(1, 0)), land.height(at + vec2(0, 1))) - height) * 100
        blotches =
          noise(at / 41) * 0.5 + noise(at.rotate(vec2(0.07, 0.04))) * 0.3 + noise(at / 3.3) * 0.2
        rgba(height, slope.x, slope.y, blotches)
      })
    },
  )
}

fn tint_of_era(era: F32, upland: F32) -> Rgb {
  meadow = meadows[modulo(era + 0.5, 5).to_int_clamped(0, 4)]
  meadow.mix(moors[modulo(era + 0.5, 7).to_int_clamped(0, 6)], upland)
}

pub fn color_at(land: Land, relief: g.Texture, view: View, at: Vec2, year: F32) -> Rgb {
  found = relief.sample(at / extent)
  (height, slope, blotch) = (found.r, found.gb(), found.a)
  era = (year - first_year) / era_years
  upland = smoothstep(0.15, 0.75, height + blotch * 0.15)
  grass = tint_of_era(floor(era), upland).mix(tint_of_era(floor(era) + 1, upland), fract(era))
  snow_line = 1.5 - land.cold(year) * 1.5
  wash =
    grass.mix(snow, smoothstep(0, 0.25, height + blotch * 0.3 - snow_line)) * (0.8 + blotch * 0.4)

  // As on any map, the light comes from the top left.
  facing = view.turn(slope).dot(vec2(0.7, 0.7))
  shaded = (wash * (1 + max(facing, 0) * 0.9)).mix(shadow, smoothstep(0.1, -0.9, facing) * 0.8)
  to_contour = (fract(height * 14) - 0.5) / 14 * 100 / max(slope.length(), 0.01)
  shaded.mix(shadow, view.line(to_contour, 1) * 0.42)
}
