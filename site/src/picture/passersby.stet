// What moves while the years stand still: lanterns on the lanes, boats on the river, and the birds
// that thunder puts up. They have no state, since the time alone says where each one is.
import gpu
import graphics as g
import shading {
  Quad, Rgba, Vec2, abs, direction, exp, fract, modulo, saturate, sin, smoothstep, srgb, vec2,
}
import ../history/calendar { era_years }
import ../history/lanes { Lane }
import ../history/river { Reach, step_years }
import ../history/woods { Tree }
import ../shapes { ellipse, hash, segment }
import ./architecture { dark_wood }
import ./brush { Brush }
import ./porch { lamplight }
import ./view { View }
import ./years { Ring, YearMap }

const sailcloth = srgb(0xf4e6cf)
const feathers = srgb(0xf2f4ff)
const wingspan: F32 = 14
const reaches_between_boats = 47

// A bird flies until the ring that startled it has gone this many paces farther.
const flight_paces: F32 = 420

// A lantern goes to and fro, and is only seen while this is between 0 and 1.
pub fn lantern_progress(lane: Lane, time: F32) -> F32 {
  sin(time * 0.13 + lane.from.x + lane.to.y) * 1.5 + 0.5
}

pub fn draw_lanterns(
  edit pass: g.RenderPass,
  lanes: gpu.Buffer<Lane>,
  view: View,
  years: YearMap,
  time: F32,
) {
  pass.draw_quads(
    lanes,
    :add,
    lane => {
      along = lantern_progress(lane, time)
      at = lane.from.mix(lane.to, along)
      is_open = lane.new_width > 0 and 1 < years.year(at) - lane.year < era_years + 1
      Quad.square(
        view.turn(at),
        if is_open { smoothstep(0.5, 0.35, abs(along - 0.5)) * 9 } else { 0 },
      )
    },
    (pixel, _) => (lamplight * 5).with_alpha(exp(-(pixel.uv - 0.5).length() * 15)),
  )
}

// Each reach carries a boat while this is below 1, and then hands it on to the next.
pub fn boat_progress(reach: Reach, time: F32) -> F32 {
  modulo(time * 1.1 - reach.number, reaches_between_boats)
}

pub fn draw_boats(
  edit pass: g.RenderPass,
  reaches: gpu.Buffer<Reach>,
  view: View,
  years: YearMap,
  time: F32,
) {
  pass.draw_quads(
    reaches,
    :premultiplied,
    reach => {
      along = boat_progress(reach, time)
      at = (reach.from + reach.from_drift).mix(reach.to + reach.to_drift, along)
      is_afloat = along < 1 and abs(years.year(at) - reach.year - step_years) < 0.2
      Quad.square(view.turn(at) - vec2(0, 6), if is_afloat { 12 } else { 0 })
    },
    (pixel, _) => boat((pixel.uv - 0.5) * vec2(24, -24) + vec2(0, 6), view),
  )
}

fn boat(at: Vec2, view: View) -> Rgba {
  var brush = Brush { pixel: view.pixel }
  brush.outline(max(ellipse(at - vec2(0, 1), vec2(7, 3.5)), at.y - 1), dark_wood * 2)
  brush.outline(max(max(-3 - at.x, 2.5 - at.y), at.x * 0.85 + at.y * 0.55 - 6), sailcloth)
  brush.color
}

pub fn has_bird(tree: Tree) -> Bool { hash(tree.at) < 0.07 }

pub fn draw_birds(
  edit pass: g.RenderPass,
  roosts: gpu.Buffer<Tree>,
  rings: gpu.Buffer<Ring>,
  view: View,
  years: YearMap,
  time: F32,
) {
  pass.draw_quads(
    roosts,
    :alpha,
    tree => bird_quad(tree, rings.items(), view, years.year(tree.at)),
    (pixel, tree) => {
      at = vec2(abs(pixel.uv.x - 0.5), 0.5 - pixel.uv.y)
      beat = sin(time * 13 + tree.height * 50)
      wrist = vec2(0.2, 0.1 + beat * 0.1)
      wing = min(segment(at, vec2(0, 0), wrist), segment(at, wrist, vec2(0.43, beat * 0.28)))
      feathers.with_alpha(view.cover(wing * wingspan - max(0.8, view.pixel * 0.6)))
    },
  )
}

pub fn bird_quad(roost: Tree, rings: [Ring], view: View, year: F32) -> Quad {
  var quad = Quad.square(roost.at, 0)
  if not (roost.life.born < year < roost.life.falls + era_years) { return quad }
  for ring in rings {
    flown = ring.past(roost.at) / flight_paces
    if not (0 < flown < 1) { continue }
    veer = direction((fract(roost.height * 9) - 0.5) * (1 + flown * 2))
    at = roost.at + (roost.at - ring.center).normalize_or_zero().rotate(veer) * (flown * 170)
    size = saturate(flown * 12) * saturate((1 - flown) * 4) * wingspan / 2
    quad = Quad.square(view.turn(at) - vec2(0, 18 + flown * 60), size)
  }

  quad
}
