// A field, with its furrows and the hedge around it.
import shading { Quad, Rgba, Vec2, direction, fract, sin, srgb }
import ../history/fields { Field, Fields }
import ../history/life { falling_years }
import ./brush { Brush }
import ./ground { snow }
import ./roads { winding }
import ./view { View }
import ./years { Period }

const hedge = srgb(0x1f4a40)
const furrow_spacing: F32 = 5

// Neighbors share a hedge, so they're painted in an order that no later era can change.
pub fn in_order(fields: Fields) -> List<Field> {
  fields.all().sorted_by(field => (field.plot.a.y, field.plot.a.x))
}

pub fn quad(field: Field, view: View, years_around: fn(Vec2) -> Period) -> Quad {
  is_due =
    years_around(field.plot.middle()).meets(field.life.born, field.life.falls + falling_years)
  Quad.square(view.turn(field.plot.middle()), if is_due { 58 } else { 0 })
}

pub fn color_at(field: Field, view: View, at: Vec2, year: F32, cold: F32) -> Rgba {
  (plot, bent) = (field.plot, winding(at))
  edge = max(
    max(beyond(bent, plot.a, plot.b), beyond(bent, plot.b, plot.c)),
    max(beyond(bent, plot.c, plot.d), beyond(bent, plot.d, plot.a)),
  )
  to_furrow = (fract(bent.cross(direction(field.furrows)) / furrow_spacing) - 0.5) * furrow_spacing
  crop = field.crop.mix(snow, cold * 0.75) * (1 - view.line(to_furrow, 1.4) * 0.35)

  var brush = Brush { pixel: view.pixel }
  brush.fill(edge, crop, opacity: 0.72)
  brush.fill(edge.abs() - 0.8 - sin(at.x * 1.1) * sin(at.y * 1.3) * 0.6, hedge, opacity: 0.8)
  brush.color * (field.life.grown(year, 15) * (1 - field.life.fallen(year)))
}

// How far a point is outside one side of a plot.
fn beyond(at: Vec2, from: Vec2, to: Vec2) -> F32 {
  (at - from).cross((to - from).normalize_or_zero())
}
