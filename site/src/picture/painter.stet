// Puts each frame together. All that lives on the GPU is kept here, so that it can be made again if
// the browser takes the GPU away.
import browser
import gpu
import graphics as g
import shading { Vec2, black, smoothstep }
import ../history/land { doorstep, extent }
import ../world { World }
import ./brush { above }
import ./ground
import ./home
import ./scene { Scene }
import ./thunder
import ./view { View }
import ./years { YearMap, rings_of }

pub type Painter { relief: g.Texture, scene: Scene }

pub fn Painter.new(world: World, view: View) -> Painter {
  relief = ground.relief_of(world.valley.land)
  Painter { relief, scene: Scene(world.valley, relief, view) }
}

pub fn Painter.paint(edit self, canvas: HTMLCanvasElement, view: View, world: World) {
  if @scene.era != world.valley.era or @scene.view != view {
    @scene = Scene(world.valley, @relief, view)
  }

  // The clock starts over each hour, before an F32 runs out of digits for it.
  time = F32(world.storm.now % 3_600_000) / 1000
  var frame = g.Frame.new(canvas)
  years = YearMap.of_present(edit frame, world.storm)
  present = @scene.paint(edit frame, years, time)
  rings = gpu.Buffer.of(rings_of(world.storm))
  frame.render_to_screen(black, (edit pass) => pass.fill(pixel => {
    at = view.point_at(pixel.uv)
    color = present.sample(pixel.uv).rgb() + thunder.light_at(rings.items(), view, at)
    halo = home.halo(above(view.turn(doorstep), view.turn(at)), time)
    (color + halo) * vignette(pixel.uv, at)
  }))
}

// The picture dims toward its corners, and is dark beyond the ends of the valley.
fn vignette(uv: Vec2, at: Vec2) -> F32 {
  beyond = max(-at.x, at.x - extent.x)
  (1 - (uv - 0.5).length_squared() * 0.9) * smoothstep(30, 0, beyond)
}
