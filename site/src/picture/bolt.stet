// The bolt itself: a crooked, forking line from the top of the sheet to the place that it strikes.
import gpu
import graphics as g
import random { Rng }
import shading { Quad, Vec2, exp, rgb, smoothstep, vec2 }
import ../history/chance { between }
import ../history/land { point_of }
import ../rules/storm { Strike }
import ../shapes { segment }
import ./view { View }

pub const lasts_seconds: F32 = 1.3
const glow_radius: F32 = 26
const violet = rgb(0.55, 0.5, 1)

data Streak { from: Vec2, to: Vec2, width: F32 }

fn streaks_of(strike: Strike, view: View) -> List<Streak> {
  var rng = random.new(strike.time), streaks = List<Streak>()
  ground = view.turn(point_of(strike.place))
  cloud = vec2(ground.x + between(edit rng, -190, 190), view.camera.top_left.y - 60)
  add_crooked(edit streaks, edit rng, Streak { from: cloud, to: ground, width: 2.4 })
  streaks
}

// Bends a streak at its middle, and then each half in turn. A bend may throw off a thinner fork.
fn add_crooked(edit streaks: List<Streak>, edit rng: Rng, streak: Streak) {
  span = streak.to - streak.from
  if span.length() < 16 {
    streaks.push(streak)
    return
  }

  bend = streak.from + span / 2 + span.perpendicular() * between(edit rng, -0.2, 0.2)
  add_crooked(edit streaks, edit rng, Streak { ..streak, to: bend })
  add_crooked(edit streaks, edit rng, Streak { ..streak, from: bend })
  if span.length() > 70 and rng.chance(0.55) {
    tip = bend + span * 0.3 + span.perpendicular() * between(edit rng, -0.45, 0.45)
    add_crooked(edit streaks, edit rng, Streak { from: bend, to: tip, width: streak.width * 0.45 })
  }
}

pub fn draw(edit pass: g.RenderPass, strike: Strike, view: View, seconds: F32, brightness: F32) {
  strength = smoothstep(lasts_seconds, 0.45, seconds) * brightness
  pass.draw_quads(
    gpu.Buffer.of(streaks_of(strike, view)),
    :add,
    streak => Quad.stroke(streak.from, streak.to, glow_radius),
    (pixel, streak) => {
      distance = segment(pixel.position_2d(), streak.from, streak.to)
      glow = exp(-distance / 8) * smoothstep(glow_radius, 0, distance) * streak.width * 0.1
      (violet * glow + view.cover(distance - streak.width)).with_alpha(strength)
    },
  )
}
