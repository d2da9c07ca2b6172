// The page as a whole, when its browser has no GPU, takes it away, or hides the tab.
import test_tabs { css, open_tab, wait }
import ./history/land { doorstep }
import ./sights { is_golden, wing_roof }
import ./visit { Visit }

with test_tabs

test "a browser with no GPU is told so" {
  expect open_tab("/").is_visible("This page needs WebGPU.")
}

test "the valley keeps its year when the GPU is taken away and comes back" {
  set_time_limit(20m)
  visit = Visit.for_drawing()
  visit.skip_to(1s)
  visit.touch(doorstep)
  wait(3s)
  visit.tab.lose_gpu(missing_for: 1s)
  visit.watch(9s)
  expect visit.year() == "1650"
  expect is_golden(visit.look(wing_roof))
}

test "while the GPU is away the page says so, and six touches wait for it" {
  set_time_limit(20m)
  visit = Visit()
  visit.skip_to(1s)
  visit.tab.lose_gpu(missing_for: 10s)
  visit.skip_to(6s)
  expect visit.tab.is_visible("This page needs WebGPU.")
  expect visit.tab.texts(css("button")) == ["Listen"]
  for _ in 0..8 { visit.touch(vec2(800, 650)) }
  visit.skip_to(26s)
  expect visit.tab.texts(css("button")) == ["Oak", "Town", "Mute"] and visit.year() == "1900"
}

test "the storm waits while the tab is hidden" {
  set_time_limit(20m)
  visit = Visit()
  visit.skip_to(4s)
  expect visit.coming() == "Thunder brings 1650 in 8 seconds."
  visit.tab.hide()
  wait(1m)
  visit.tab.show()
  wait(200ms)
  expect visit.year() == "1600" and visit.coming() == "Thunder brings 1650 in 8 seconds."
}
