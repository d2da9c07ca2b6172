// Random numbers in the forms that history uses.
import random { Rng }
import shading { Vec2, mix, vec2 }

pub fn between(edit rng: Rng, low: F32, high: F32) -> F32 { mix(low, high, F32(rng.float())) }

// A date that's from `soonest` to `latest` years after `year`.
pub fn date_after(edit rng: Rng, year: F32, soonest: F32, latest: F32) -> F32 {
  proved require 1 <= soonest <= latest <= 50
  claim not (result < year)

  wait = between(edit rng, soonest, latest)
  prove wait >= 0
  year + wait
}

// An offset of up to `reach` paces along each axis.
pub fn jitter(edit rng: Rng, reach: F32) -> Vec2 {
  (x, y) = rng.float32_pair()
  (vec2(x, y) - 0.5) * (2 * reach)
}
