// The page: it passes touches to the world, and steps and paints it on each frame.
import browser
import gpu
import graphics
import shading { Vec2, vec2 }
import widgets/shortcuts
import ./choices { Notice, StakeButtons, advice }
import ./history/land { place_of, point_of, spot_of }
import ./lettering/labels { Labels, Lettering }
import ./lettering/measure { rect_of, watch }
import ./lettering/viewport { Viewport }
import ./picture/painter { Painter }
import ./picture/view { View }
import ./rules/layout { Rect }
import ./rules/places { Place, hill }
import ./rules/stakes { Kind, Stake }
import ./sound { BrowserSpeaker, Speaker }
import ./world { World }

with Speaker = BrowserSpeaker {}

// A hidden tab gets no frames, and the storm waits for it to come back.
const longest_frame_ms = 500

// An arrow key moves the aim by this many paces.
const aim_step: F32 = 40

var has_gpu: Bool? = none

// A browser may take its GPU away, as after a long sleep, and then have none for a while.
task find_gpu {
  loop {
    @has_gpu = await gpu.start()
    if @has_gpu == true {
      await gpu.lost()
      @has_gpu = none
    }

    await sleep(2s)
  }
}

// No handler or task can move a ring in silence, or ask for a rumble that no ring brought.
claim never uses World.step except [step_aloud]
claim never uses Speaker.play except [step_aloud]

fn step_aloud(edit world: World, ms: Size) {
  claim World.step.calls.size == 1
  claim last World.step returned heard and Speaker.play.calls.map(call => call.args.rumble) == heard

  rumbles = world.step(ms)
  for k, rumble in rumbles {
    invariant Speaker.play.calls.map(call => call.args.rumble) == rumbles[..k]

    Speaker.play(rumble)
  }
}

view Page(seed: u32? = none) at "/" {
  var world = World(seed else u32(Random.below(100_000)))
  var screen: HTMLCanvasElement? = none
  var viewport = Viewport { view: View(1600, 1000), size: vec2(1600, 1000) }
  var buttons = Rect {}

  // Space strikes the hill until an arrow key has been pressed.
  var aim: Place? = none

  // While there's a choice, a touch or Space sets that kind of stake.
  var choice: Kind? = none
  var notice: Notice? = none
  var listener = shortcuts.Listener()

  // Choosing the same again cancels it. Escape with nothing chosen leaves the notice be.
  fn choose(kind: Kind?) {
    if kind is none and @choice is none { return }
    @choice = if kind == @choice { none } else { kind }
    @notice = none
  }

  action tell(what: Notice) {
    restart if running

    @notice = what
    await sleep(3s)
    @notice = none
  }

  fn act_on(at: Vec2) {
    kind = @choice else return pull_up_or_strike(at)
    if @world.set_stake(Stake { kind, place: place_of(at) }) is some(reason) {
      tell(:refused(reason))
    } else {
      choose(none)
      tell(:staked)
    }
  }

  fn pull_up_or_strike(at: Vec2) {
    if @world.pull_up(spot_of(at)) { tell(:pulled_up) } else { @world.call_bolt(place_of(at)) }
  }

  fn touch(event: PointerEvent) {
    uv = vec2(F32(event.x / max(event.width, 1.0)), F32(event.y / max(event.height, 1.0)))
    act_on(@viewport.view.point_at(uv))
  }

  fn act_on_aim() {
    sound.wake()
    act_on(point_of(@aim else hill))
  }

  fn move_aim(way: Vec2) { @aim = @viewport.view.nudge(@aim else hill, way * aim_step) }

  fn watch_buttons(element: HTMLElement) {
    watch(ResizeObserver(_ => @buttons = rect_of(element)), element)
  }

  task play {
    run while @has_gpu == true and @screen is some(canvas)

    reduced_motion = window.match_media("(prefers-reduced-motion: reduce)")
    var painter = Painter(@world)
    var last_frame = (await Window.next_frame()).to_int_clamped()
    loop {
      now = (await Window.next_frame()).to_int_clamped()
      step_aloud(edit @world, (now - last_frame).clamp(0, longest_frame_ms))
      last_frame = now
      graphics.resize_to_display(canvas)
      @viewport = Viewport {
        view: View(canvas.width, canvas.height),
        size: vec2(F32(canvas.client_width), F32(canvas.client_height)),
      }

      painter.is_gentle = reduced_motion.matches
      painter.paint(canvas, @viewport.view, @world)
    }
  }

  <main
    on.keydown={
      if not event.repeat and @listener.press(event, choices.commands) is some(kind) {
        choose(kind)
      }
    }
  >
    <canvas
      id="valley"
      role="img"
      aria-label="A valley in the rain. Touch it to call down lightning, or aim with the arrow keys and press Space. Press O or T first to plant an oak or found a town there. That sets a stake with a flag. Until the next bolt falls, you can pull it up: with neither Oak nor Town chosen, touch the flag, or aim at it and press Space."
      tabindex="0"
      autofocus
      on.mount={@screen = element}
      on.pointerdown={touch(event)}
      on.pointerup={sound.wake()}
      on.keydown={match event.key {
        " " if not event.repeat => act_on_aim()
        "ArrowLeft" => move_aim(vec2(-1, 0))
        "ArrowRight" => move_aim(vec2(1, 0))
        "ArrowUp" => move_aim(vec2(0, -1))
        "ArrowDown" => move_aim(vec2(0, 1))
        else => {}
      }}
    ></canvas>
    if @has_gpu == true {
      <Lettering
        labels={Labels(@world, @viewport)}
        advice={advice(@choice, @notice, not @world.stakes.is_empty())}
        is_staking={@choice is not none}
        buttons={@buttons}
      />
    }
    if @aim is some(aim) { <Aim place={aim} view={@viewport.view}/> }

    // The arrows and Space go to whatever has the focus, so the buttons hand it back. Someone who
    // has tabbed to the sound's button keeps their place.
    <div class="buttons" on.mount={watch_buttons(element)}>
      if @has_gpu != false {
        <StakeButtons
          choice={@choice}
          on.choose={
            choose(value)
            Window.focus("valley")
          }
        />
      }
      <button
        class="sound"
        on.click={
          sound.toggle()
          if event.click_count > 0 { Window.focus("valley") }
        }
      >
        if sound.is_on { "Mute" } else { "Listen" }
      </button>
    </div>
    if @has_gpu == false { <p class="no-gpu">"This page needs WebGPU."</p> }
  </main>
}

// Marks the place that Space will strike.
view Aim(place: Place, view: View) {
  at = view.uv_of(point_of(place)) * 100

  <span class="aim" style.left="{at.x}%" style.top="{at.y}%"></span>
}
