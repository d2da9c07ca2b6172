// Random numbers in the forms that history uses.
import random { Rng }
import shading { Vec2, mix, vec2 }

pub fn between(edit rng: Rng, low: F32, high: F32) -> F32 { mix(low, high, F32(rng.float())) }

// An offset of up to `reach` paces along each axis.
pub fn jitter(edit rng: Rng, reach: F32) -> Vec2 {
  (x, y) = rng.float32_pair()
  (vec2(x, y) - 0.5) * (2 * reach)
}
