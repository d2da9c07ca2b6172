// The flash, and what reduced motion does to it and to the thunder.
import shading { rgb, rgba, srgb }
import test_tabs { TestColor, wait }
import ../sights { apart_from, brightness, is_water, out_of_ten, pear_trunk, valley_in }
import ../visit { Visit }
import ./years { Ring }

with test_tabs

// The plate is exposed in the frame of the strike, which comes with the touch and has to be drawn.
fn watch_flash(visit: Visit, at: Vec2) {
  visit.tab.set_gpu_drawing(true)
  visit.touch(at)
  wait(visit.frame)
}

fn is_silver(color: TestColor) -> Bool {
  0 <= color.g - color.r <= 12 and 0 <= color.b - color.g <= 20
}

test "a flash shows in silver the valley that its thunder then delivers" {
  set_time_limit(20m)
  (before, after) = (valley_in(0).river.course, valley_in(1).river.course)
  only_then = apart_from(apart_from(after, before), valley_in(2).river.course)
  visit = Visit.for_drawing()
  visit.skip_to(1s)
  watch_flash(visit, vec2(800, 900))
  expect brightness(visit.look(vec2(800, 900))) > 250
  expect out_of_ten(visit, before, is_silver) >= 9
  expect out_of_ten(visit, only_then, color => brightness(color) > 190) >= 8
  expect brightness(visit.look(pear_trunk)) > 100

  // The afterimage outlines a wing that the house hasn't got yet.
  visit.watch(4s)
  wall = List.filled_by(25, k => brightness(visit.look(vec2(995 + F32(k) * 2, 718))))
  expect wall.count(level => level > wall[0] + 60) >= 2

  visit.watch(14s)
  expect out_of_ten(visit, only_then, is_water) >= 8
}

// The middles of pixels, all over the valley.
const spots = List.filled_by(240, k => vec2(F32(41 + k % 20 * 80), F32(61 + k / 20 * 80)))

fn light_at(visit: Visit, at: Vec2) -> Rgb {
  color = visit.look(at)
  srgb(u32(color.r * 0x10000 + color.g * 0x100 + color.b)) * (1 / vignette(at / extent, at))
}

// Takes the weather off a spot of the present, and gives the green that a flash would show for it.
fn silvered(seen: Rgb, at: Vec2, time: F32) -> F32 {
  low = in_weather(black, View(800, 500), at, 0, time)
  high = in_weather(rgb(0.5, 0.5, 0.5), View(800, 500), at, 0, time)
  (part, span) = (seen - low, (high - low) * 2)
  tone = flash.tone(rgba(part.r / span.r, part.g / span.g, part.b / span.b, 1))
  flash.over(black, rgba(tone, 0, 0, 1), 1, 0, 0).g
}

// `time` is the seconds since the page opened, which say where the clouds and the rain are.
fn percent_alike(visit: Visit, flashed: [F32], time: F32) -> Int {
  var alike = 0
  for k, at in spots {
    if (silvered(light_at(visit, at), at, time) - flashed[k]).abs() < 0.015 { alike += 1 }
  }

  alike * 100 / spots.size
}

test "a flash over banded land shows, spot for spot, what its thunder leaves" {
  set_time_limit(20m)
  visit = Visit.for_drawing()
  visit.skip_to(1s)
  visit.touch(vec2(301, 601))
  wait(2s)
  visit.touch(vec2(1301, 301))
  wait(2s)
  watch_flash(visit, vec2(801, 1))
  rings = [
    Ring { center: vec2(801, 1), radius: 50 },
    Ring { center: vec2(1301, 301), radius: 250 },
    Ring { center: vec2(301, 601), radius: 450 },
  ]

  flashed = spots.map(at => (light_at(visit, at) - thunder.light_at(rings, View(800, 500), at)).g)

  // Some spots are on things that move, such as swaying trees, water, birds and the bolt.
  visit.watch(20s)
  expect percent_alike(visit, flashed, 20) >= 85

  // The era after that doesn't pass for it.
  visit.touch(vec2(801, 1))
  visit.watch(35s)
  expect percent_alike(visit, flashed, 35) <= 25
}

// How much a strike changes the picture, in all.
fn jolt_of_flash(visit: Visit) -> F32 {
  few = List.filled_by(34, k => spots[k * 7])
  before = few.map(at => light_at(visit, at).g)
  watch_flash(visit, vec2(3, 3))
  var jolt: F32 = 0
  for k, at in few { jolt += (light_at(visit, at).g - before[k]).abs() }
  jolt
}

test "flashes are dimmer as soon as the device asks for reduced motion" {
  set_time_limit(20m)
  visit = Visit.for_drawing()
  visit.watch(1500ms)
  full = jolt_of_flash(visit)
  full_bolt = light_at(visit, vec2(3, 3)).g
  visit.watch(5s)
  visit.tab.set_reduced_motion(true)
  expect 0.25 < jolt_of_flash(visit) / full < 0.45
  expect light_at(visit, vec2(3, 3)).g < full_bolt * 0.7
}

// A patch of pixels, from its top left.
fn patch(corner: Vec2, columns: Int, rows: Int) -> List<Vec2> {
  List.filled_by(columns * rows, k => corner + vec2(F32(k % columns), F32(k / columns)) * 2)
}

// The light of each patch two seconds after a strike, less the ring's own.
fn patches_after(center: Vec2, patches: [List<Vec2>], is_gentle: Bool) -> List<List<F32>> {
  visit = Visit.for_drawing()
  visit.skip_to(1s)
  visit.tab.set_reduced_motion(is_gentle)
  visit.touch(center)
  visit.watch(3s)
  rings = [Ring { center, radius: 200 }]
  lights = patches.map(points => {
    points.map(at => (light_at(visit, at) - thunder.light_at(rings, View(800, 500), at)).g)
  })

  visit.tab.close()
  lights
}

// The near ring is 14 paces past both the porch and the pear tree, where its tremor is strongest.
// It has yet to age anything enough to see, so any change from the far ring's picture is a jolt.
test "under reduced motion, thunder neither shakes the picture nor jolts what's in it" {
  set_time_limit(20m)
  (lamp, cat) = (patch(vec2(1193, 701), 10, 1), patch(vec2(1201, 713), 1, 6))
  (pear_edge, step_edge) = (patch(vec2(1229, 661), 16, 1), patch(vec2(1191, 733), 1, 5))
  patches = [lamp, cat, pear_edge, step_edge]
  is_gentle = each(true, false)
  near = patches_after(vec2(1208, 920), patches, is_gentle)
  far = patches_after(vec2(101, 101), patches, is_gentle)
  for k, lights in near {
    change = List.filled_by(lights.size, spot => (lights[spot] - far[k][spot]).abs()).max()
      else panic("no patch is empty")
    expect (change < 0.02) == is_gentle
  }
}
