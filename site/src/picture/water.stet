// The river, its ponds and the marks of its old beds. They come in short pieces, so they're first
// merged in a survey, whose red says how near the water is and whose green has the old beds.
import gpu
import graphics as g
import shading { Quad, Rgb, Rgba, Vec2, floor, fract, noise, rgba, smoothstep, srgb, vec2 }
import ../history/river { OldBed, Reach, half_width, scar_years, step_years }
import ../shapes { hash, segment, stroke_if }
import ./view { View }
import ./years { Period, YearMap }

// The survey reaches this many paces beyond the water's edge.
const margin: F32 = 6

const shallows = srgb(0x8cc4cf)
const deeps = srgb(0x4384b8)
const ice = srgb(0xa9d3ec)
const bank = srgb(0x14304a)
const silt = srgb(0xb9bb8a)

pub fn reach_quad(reach: Reach, view: View, years_around: fn(Vec2) -> Period) -> Quad {
  is_due = years_around(reach.from.mix(reach.to, 0.5)).meets(reach.year, reach.year + step_years)
  stroke_if(is_due, view.turn(reach.from), view.turn(reach.to), half_width * 2 + margin)
}

pub fn survey_river(
  edit pass: g.RenderPass,
  reaches: gpu.Buffer<Reach>,
  view: View,
  years: YearMap,
) {
  pass.draw_quads(
    reaches,
    :max,
    reach => reach_quad(reach, view, at => years.around(at)),
    (pixel, reach) => {
      at = view.turn(pixel.position_2d())

      // The last year of a step belongs to that step, with a little slack for rounding.
      progress = (years.year(at) - reach.year) / step_years
      if progress <= 0.01 or progress > 1.01 { return none }
      (from, to) = (reach.from + reach.from_drift * progress, reach.to + reach.to_drift * progress)
      rgba(margin + half_width - segment(at, from, to), 0, 0, 0)
    },
  )
}

pub fn bed_quad(bed: OldBed, view: View, years_around: fn(Vec2) -> Period) -> Quad {
  is_due = years_around(bed.from.mix(bed.to, 0.5)).meets(bed.year, bed.year + scar_years)
  stroke_if(is_due, view.turn(bed.from), view.turn(bed.to), half_width + margin)
}

pub fn survey_old_beds(
  edit pass: g.RenderPass,
  beds: gpu.Buffer<OldBed>,
  view: View,
  years: YearMap,
) {
  pass.draw_quads(
    beds,
    :max,
    bed => bed_quad(bed, view, at => years.around(at)),
    (pixel, bed) => {
      at = view.turn(pixel.position_2d())
      year = years.year(at)
      if year <= bed.year + 0.1 { return none }
      (distance, width) = (segment(at, bed.from, bed.to), bed.half_width_in(year))
      nearness = min(width * 3, margin) + width - distance
      mark = if bed.wet_years > 0 {
        view.cover(distance - half_width * 0.8)
      } else {
        view.line(distance, 1.3)
      }

      freshness = smoothstep(0, 20, year - bed.year) * smoothstep(scar_years, 0, year - bed.year)
      rgba(nearness, mark * freshness, 0, 0)
    },
  )
}

// How many paces a surveyed point is from the water's edge. In the water it's negative.
pub fn to_shore(survey: Rgba) -> F32 { margin - survey.r }

pub fn color_at(survey: Rgba, view: View, at: Vec2, cold: F32, time: F32) -> Rgba {
  shore = to_shore(survey)
  dry = silt.opaque() * max(survey.g * 0.3, smoothstep(margin, 1, shore) * 0.4)
  if shore > margin - 1 { return dry }

  sheen = noise(view.turn(at) * vec2(0.05, 0.3) + vec2(time * -0.4, time * 0.3))
  open =
    shallows.mix(deeps, smoothstep(0, -8, shore)) * (0.8 + sheen * 0.35 + raindrop(view, at, time))
  dry
    .mix(open.mix(ice, cold * 0.8).opaque(), view.cover(shore))
    .mix(bank.opaque(), view.line(shore, 1.3) * 0.9)
}

// Each small square of water has a drop fall in it now and then, and a ring spread out.
fn raindrop(view: View, at: Vec2, time: F32) -> F32 {
  square = (at / 9).map(floor)
  age = fract(time * 0.6 + hash(square)) * 2
  view.line((at - (square + 0.5) * 9).length() - age * 4, 0.8) * max(1 - age, 0)
}
