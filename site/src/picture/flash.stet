// The flash, and its afterimage. As a bolt strikes, the valley is painted as its thunder will leave
// it, by the same code that paints the present. That picture is kept, like a silver plate.
import graphics as g
import shading { Rgb, Rgba, abs, exp, mix, rgb, rgba, saturate, smoothstep, sqrt, transparent }

const tarnish = rgb(0.012, 0.017, 0.035)
const silver = rgb(0.86, 0.92, 1.04)

// A plate's red is how light the future is, and its green has the outlines that the present lacks.
pub fn expose(future: g.Texture, present: g.Texture) -> g.Texture {
  sampler = g.Sampler { srgb: false, mipmaps: false }
  g.create_texture_by_drawing(
    future.width,
    future.height,
    transparent,
    format: :rgba8,
    sampler: sampler,
    (edit pass) => {
      reach = 1 + max(future.width, future.height) / 2000
      pass.fill(pixel => {
        (x, y) = (pixel.column(), pixel.row())
        novelty = contrast(future, x, y, reach) - contrast(present, x, y, reach) * 1.2
        rgb(tone(future.load(x, y)), smoothstep(0.04, 0.3, novelty), 0)
      })
    },
  )
}

// Like old film, the plate is most sensitive to blue, so water shines.
pub fn tone(color: Rgba) -> F32 {
  sqrt(saturate(color.r * 0.25 + color.g * 0.3 + color.b * 0.6))
}

fn contrast(picture: g.Texture, x: Int, y: Int, reach: Int) -> F32 {
  here = tone(picture.load(x, y))
  abs(tone(picture.load(x + reach, y)) - here) + abs(tone(picture.load(x, y + reach)) - here)
}

// How much of the picture is the flash's, this many seconds after the strike. It holds for longer
// than the storm takes to recharge, so quick strikes make one long flash and not a flicker.
pub fn glare(seconds: F32) -> F32 { smoothstep(2.6, 0.7, seconds).powi(2) }

// `awaited` is 1 until the flash's thunder comes, and falls to 0 in its wake.
pub fn over(present: Rgb, plate: Rgba, glaring: F32, seconds: F32, awaited: F32) -> Rgb {
  future = tarnish.mix(silver, smoothstep(0.1, 0.74, plate.r).pow(1.5))
  lingering = mix(0.55, 1, exp(-seconds / 5)) * awaited
  haunted = present.mix(future * 0.6, lingering * 0.14).mix(silver, plate.g * lingering * 0.55)
  haunted.mix(future, glaring)
}
