// Puts each frame together. All that lives on the GPU is kept here, so that it can be made again if
// the browser takes the GPU away.
import browser
import gpu
import graphics as g
import shading { Rgb, Vec2, black, saturate, smoothstep, vec2 }
import ../history/calendar { end_of, era_years }
import ../history/land { doorstep, extent }
import ../rules/storm { Storm }
import ../world { World }
import ./bolt
import ./brush { above }
import ./flash
import ./ground
import ./porch
import ./scene { Scene }
import ./thunder
import ./view { View }
import ./weather
import ./years { YearMap, rings_of }

// `plate` is what the latest flash showed. A gentle painter dims the flashes, and its thunder
// shakes nothing.
pub type Painter {
  relief: g.Texture,
  scene: Scene? = none,
  plate: g.Texture,
  pub is_gentle: Bool = false,
}

pub fn Painter.new(world: World) -> Painter {
  Painter { relief: ground.relief_of(world.valley.land), plate: g.create_texture([0], 1) }
}

pub fn Painter.paint(edit self, canvas: HTMLCanvasElement, view: View, world: World) {
  is_stale = @scene?.era != world.valley.era or @scene?.view != view
  if is_stale { @scene = Scene(world.valley, @relief, view) }
  scene = @scene else panic("a missing scene is stale")

  storm = world.storm
  var frame = g.Frame.new(canvas)
  years = YearMap.of_present(edit frame, storm, @is_gentle)
  present = scene.paint(edit frame, years, clock_of(storm))
  if is_stale and storm.strikes.last() is some(strike) {
    foreseen = YearMap.of_flash(edit frame, strike)
    @plate = flash.expose(scene.paint(edit frame, foreseen, clock_of(storm)), present)
  }

  frame.render_to_screen(black, (edit pass) => {
    pass.camera = view.camera
    @paint_storm(edit pass, present, years, view, world)
    scene.paint_birds(edit pass, gpu.Buffer.of(rings_of(storm)), years, clock_of(storm))
    if storm.strikes.last() is some(strike) and seconds_since_strike(storm) < bolt.lasts_seconds {
      bolt.draw(edit pass, strike, view, seconds_since_strike(storm), @brightness())
    }
  })
}

// How bright the lightning is, in both the flash and the bolt.
fn Painter.brightness(self) -> F32 {
  if @is_gentle { 0.35 } else { 1 }
}

// Lays the storm's light over the picture of the present.
fn Painter.paint_storm(
  self,
  edit pass: g.RenderPass,
  present: g.Texture,
  years: YearMap,
  view: View,
  world: World,
) {
  (storm, land) = (world.storm, world.valley.land)
  rings = gpu.Buffer.of(rings_of(storm))
  (time, seconds) = (clock_of(storm), seconds_since_strike(storm))
  (glare, year_shown) = (flash.glare(seconds) * @brightness(), end_of(storm.newest_era()))
  plate = @plate
  pass.fill(pixel => {
    at = view.point_at(pixel.uv)

    // The thunder shakes the picture as it passes.
    shaken = present.sample(pixel.uv + vec2(0, years.tremor(at) * 3) / view.camera.size).rgb()
    var color = in_weather(shaken, view, at, land.cold(years.year(at)), time)
    awaited = saturate((year_shown - years.year(at)) / era_years)
    color = flash.over(color, plate.load(pixel.column(), pixel.row()), glare, seconds, awaited)
    (color + thunder.light_at(rings.items(), view, at)) * vignette(pixel.uv, at)
  })
}

fn in_weather(color: Rgb, view: View, at: Vec2, cold: F32, time: F32) -> Rgb {
  point = view.turn(at)
  from_porch = above(view.turn(doorstep), point)
  near_lamp = smoothstep(250, 30, (from_porch - porch.lamp).length())
  weather.dusk(color, point, near_lamp, time)
    + weather.rainfall(view, point, cold, time) * (porch.lamplight * near_lamp * 2 + 1)
    + porch.halo(from_porch, time)
}

// This clock, in seconds, starts over each hour, before an F32 runs out of digits for it.
fn clock_of(storm: Storm) -> F32 { F32(storm.now % 3_600_000) / 1000 }

fn seconds_since_strike(storm: Storm) -> F32 {
  strike = storm.strikes.last() else return 60
  F32(storm.now - strike.time) / 1000
}

// The picture dims toward its corners, and is dark beyond the edges of the valley.
fn vignette(uv: Vec2, at: Vec2) -> F32 {
  beyond = (at - extent / 2).abs() - extent / 2
  (1 - (uv - 0.5).length_squared() * 0.9) * smoothstep(30, 0, max(beyond.x, beyond.y))
}
