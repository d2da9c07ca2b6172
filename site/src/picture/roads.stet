// Footpaths, streets and bridges. Like the water they're merged in the survey, whose blue says how
// near a lane is and whose alpha says how wide.
import gpu
import graphics as g
import shading { Quad, Rgb, Rgba, Vec2, mix, rgba, sin, smoothstep, srgb, vec2 }
import ../history/calendar { era_years }
import ../history/lanes { Lane, footpath_width, street_width }
import ../shapes { segment, stroke_if }
import ./brush { ink }
import ./view { View }
import ./water { to_shore }
import ./years { Period, YearMap }

const margin: F32 = 3

const dust = srgb(0xe0cfa0)
const paving = srgb(0xb3a9a6)
const planks = srgb(0xa8683c)

pub fn quad(lane: Lane, view: View, years_around: fn(Vec2) -> Period) -> Quad {
  is_due = years_around(lane.from.mix(lane.to, 0.5)).meets(lane.year, lane.year + era_years)
  stroke_if(is_due, view.turn(lane.from), view.turn(lane.to), street_width + margin)
}

pub fn survey(edit pass: g.RenderPass, lanes: gpu.Buffer<Lane>, view: View, years: YearMap) {
  pass.draw_quads(
    lanes,
    :max,
    lane => quad(lane, view, at => years.around(at)),
    (pixel, lane) => {
      at = view.turn(pixel.position_2d())
      progress = (years.year(at) - lane.year) / era_years
      if progress <= 0.002 or progress > 1.002 { return none }
      width = mix(lane.old_width, lane.new_width, min(progress, 1))

      // A footpath is dashed, as it is on a map.
      gap = max(sin((at - lane.from).length() * 0.8), 0) * smoothstep(3, footpath_width, width) * 3
      nearness = min(width * 3, margin) + width / 2 - segment(winding(at), lane.from, lane.to) - gap
      rgba(0, 0, nearness, if nearness > 0 { width } else { 0 })
    },
  )
}

// No lane runs quite straight.
pub fn winding(at: Vec2) -> Vec2 { at + vec2(sin(at.y * 0.075), sin(at.x * 0.068)) * 2.2 }

pub fn over(ground: Rgba, surveyed: Rgba, view: View) -> Rgba {
  (to_edge, width) = (margin - surveyed.b, surveyed.a)
  if width == 0 { return ground }
  bridge = view.cover(to_shore(surveyed) - 3)
  surface = dust.mix(paving, smoothstep(4, street_width, width)).mix(planks, bridge)
  kerb = view.line(to_edge - bridge, 1 + bridge * 0.6) * smoothstep(2, 4, width)
  ground.mix(surface.opaque(), view.cover(to_edge - bridge)).mix(ink.opaque(), kerb * 0.8)
}
