// Stakes for the tests to set.
import random { Rng }
import shading { vec2 }
import ./history/land { floor_y, place_of }
import ./rules/places { Across, Along, Place }
import ./rules/stakes { Stake }

// On seed 1, either kind of stake may be set on these spots, and the river leaves them alone.
pub const north_spot = vec2(600, 150)
pub const east_spot = vec2(1450, 600)

pub fn oak_at(x: Along, y: Across) -> Stake { Stake { kind: :oak, place: Place { x, y } } }

pub fn town_at(x: Along, y: Across) -> Stake { Stake { kind: :town, place: Place { x, y } } }

// Half of the places are on the river's plain, and some of the rest are on the valley's very edge.
pub fn drawn_place(edit rng: Rng) -> Place {
  x = F32(rng.below(1800) - 100)
  y = if rng.chance(0.5) {
    floor_y(x) + F32(rng.below(300) - 150)
  } else {
    F32(rng.below(1200) - 100)
  }

  place_of(vec2(x, y))
}
