import test_tabs
import ../history/land { hilltop }
import ../sights { brightness, is_in_sight, out_of_ten, valley_in }
import ../visit { Visit }

// Whether most of these points have something small and bright on them, give or take a pixel.
fn mostly_gleam(visit: Visit, points: [Vec2]) -> Bool {
  seen = points.filter(is_in_sight)
  gleaming = seen.count(at => {
    [vec2(0, 0), vec2(0, -2), vec2(2, 0)].any(step => brightness(visit.look(at + step)) > 135)
  })

  gleaming * 3 > seen.size * 2
}

test "boats sail, lanterns travel the lanes, and thunder puts up birds" with test_tabs {
  set_time_limit(20m)
  valley = valley_in(0)
  visit = Visit.for_drawing()
  visit.watch(1500ms)
  afloat = valley.river.reaches.filter(reach => boat_progress(reach, 1.5) < 1)
  sails = afloat.map(reach => {
    (reach.from + reach.from_drift).mix(reach.to + reach.to_drift, boat_progress(reach, 1.5))
      - vec2(1, 5)
  })

  expect mostly_gleam(visit, sails)
  walked = valley.lanes.all.filter(lane => 0.2 < lantern_progress(lane, 1.5) < 0.8)
  lanterns = walked.map(lane => lane.from.mix(lane.to, lantern_progress(lane, 1.5)))
  expect out_of_ten(visit, lanterns, color => color.r > 225) >= 5

  // The storm struck its hill three seconds before this ends.
  visit.watch(6s)
  rings = [Ring { center: hilltop, radius: 300 }]
  birds =
    valley.woods.trees().filter(has_bird).map(tree => bird_quad(tree, rings, View(800, 500), 1600))
  expect mostly_gleam(visit, birds.filter(bird => bird.across.x > 6).map(bird => bird.center))
}
