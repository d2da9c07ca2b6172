// Aiming with the arrow keys, and calling a bolt with Space.
import random
import test_tabs { css, wait }
import ./visit { Visit }

with test_tabs

test "the arrow keys aim the bolt that Space calls" {
  set_time_limit(20m)
  visit = Visit(frame_rate: 2)
  visit.skip_to(1s)
  for _ in 0..20 { visit.tab.press("right") }
  for _ in 0..11 { visit.tab.press("down") }
  visit.tab.press("space")
  wait(1s)
  expect visit.year() == "1650"

  // The mark is at (1200, 740), which is 13 paces from the porch.
  mark = visit.tab.bounding_box(css(".aim"))
  expect ((mark.x + mark.width / 2).round(), (mark.y + mark.height / 2).round()) == (720, 444)
}

test "a held Space calls one bolt, and the next is the storm's own" {
  set_time_limit(20m)
  visit = Visit()
  wait(1s)
  visit.tab.key_down("space")
  for _ in 0..25 {
    wait(200ms)
    visit.tab.key_repeat("space")
  }

  visit.tab.key_up("space")
  expect visit.ring_years() == ["1650"]
  wait(11800ms)
  expect visit.year() == "1650" and visit.coming() == "Touch anywhere to call down a bolt."
  wait(500ms)
  expect visit.year() == "1650" and visit.coming() == "Thunder brings 1700 in 9 seconds."
}

fn hold(visit: Visit, key: Str, repeats: Int) {
  visit.tab.key_down(key)
  for _ in 0..repeats { visit.tab.key_repeat(key) }
  visit.tab.key_up(key)
}

test "however long keys are held, each press of Space is one bolt, and an arrow goes on moving" {
  set_time_limit(20m)
  visit = Visit(frame_rate: 2)
  visit.skip_to(1s)

  // This aims beside the porch, so that each bolt changes the year within a second.
  hold(visit, "right", 19)
  hold(visit, "down", 10)
  var rng = random.new(1), year = 1600
  for _ in 0..6 {
    for _ in 0..1 + rng.below(3) {
      hold(visit, "space", rng.below(5))
      year += 50
    }

    wait(4s)
    expect visit.year() == "{year}" and visit.coming() == "Touch anywhere to call down a bolt."
  }
}
