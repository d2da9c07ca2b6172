// The rings of thunder, as light that's laid over the valley.
import shading { Rgb, Vec2, exp, rgb }
import ./view { View }
import ./years { Ring }

const pale_blue = rgb(0.62, 0.76, 1)

// Each ring is a bright line with ripples behind it. The rings come newest first.
pub fn light_at(rings: [Ring], view: View, at: Vec2) -> Rgb {
  var light: F32 = 0
  var strength: F32 = 1
  for ring in rings {
    past = ring.past(at)
    light += view.line(past, 2) * 0.85 * strength
    if past > 0 {
      ripples = (past * 0.42).cos().powi(8)
      light += (exp(-past / 26) * 0.13 + exp(-past / 13) * ripples * 0.3) * strength

      // Any older ring here is only an echo.
      strength = 0.14
    }
  }

  pale_blue * light
}
