import test_tabs
import ../sights { is_water, out_of_ten, valley_in }
import ../visit { Visit }

type Pixels = Int where 1 <= it <= 8000

test "any window shows both the hill and the porch" (width: Pixels, height: Pixels) {
  view = View(width, height)
  for at in [land.hilltop, land.doorstep] {
    uv = view.uv_of(at)
    expect 0.1 < uv.x < 0.9 and 0.1 < uv.y < 0.9
    expect (view.point_at(uv) - at).length() < 1
  }
}

type Percent = Int where 0 <= it <= 100

test "steps of 40 paces lead from the hill to any place that a finger can touch" (
  width: Pixels,
  height: Pixels,
  across: Percent,
  down: Percent,
) {
  view = View(width, height)
  touched = point_of(place_of(view.point_at(vec2(F32(across), F32(down)) / 100)))
  var aim = places.hill
  for _ in 0..80 {
    to_go = view.turn(touched - point_of(aim))
    if to_go.x.abs() > 20 {
      aim = view.nudge(aim, vec2(shading.sign(to_go.x) * 40, 0))
    } else if to_go.y.abs() > 20 {
      aim = view.nudge(aim, vec2(0, shading.sign(to_go.y) * 40))
    }
  }

  expect (point_of(aim) - touched).length() < 30
}

// A town is named just if its middle counts as in the window.
test "wherever a touch or the aim sets a stake, that counts as in the window" (
  width: Pixels,
  height: Pixels,
  across: Percent,
  down: Percent,
) {
  view = View(width, height)
  touched = place_of(view.point_at(vec2(F32(across), F32(down)) / 100))
  expect view.shows(point_of(touched))
  for way in [vec2(-1, 0), vec2(1, 0), vec2(0, -1), vec2(0, 1)] {
    expect view.shows(point_of(view.nudge(touched, way * 40)))
  }
}

test "the aim stops at the window's edge" {
  view = View(1000, 1000)
  expect view.nudge(Place { x: 210, y: 20 }, vec2(-40, 0)) == Place { x: 200, y: 20 }
  expect view.nudge(Place { x: 210, y: 20 }, vec2(0, -40)) == Place { x: 210, y: 0 }
}

// The page's other tests find their pixels by the view, so these are worked out by hand.
test "a wide window lays the valley along it, and a tall one turns it" {
  expect View(800, 500).uv_of(vec2(400, 750)) == vec2(0.25, 0.75)
  expect View(500, 800).uv_of(vec2(400, 750)) == vec2(0.75, 0.25)
}

test "a tall window turns the valley, and the house stays upright" with test_tabs {
  set_time_limit(20m)
  visit = Visit.for_drawing()
  visit.skip_to(1s)
  visit.tab.resize(500, 800)
  visit.watch(1500ms)
  expect out_of_ten(visit, valley_in(0).river.course, is_water) >= 8

  // The lamp still hangs above the porch's step, and to its right.
  (x, y) = visit.pixel_of(land.doorstep)
  expect (x, y) == (367.5, 594) and visit.look_at_pixel(x + 7, y - 16.5).r > 240
}
