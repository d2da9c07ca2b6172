// The page as a whole, when its browser has no GPU or takes it away.
import test_tabs { open_tab, wait }
import ./history/land { doorstep }
import ./sights { is_golden, wing_roof }
import ./visit { Visit }

with test_tabs

test "a browser with no GPU is told so" {
  expect open_tab("/").is_visible("This page needs WebGPU.")
}

test "the valley keeps its year when the GPU is taken away and comes back" {
  set_time_limit(20m)
  visit = Visit.for_drawing()
  visit.skip_to(1s)
  visit.touch(doorstep)
  wait(3s)
  visit.tab.lose_gpu(missing_for: 1s)
  visit.watch(9s)
  expect visit.year() == "1650"
  expect is_golden(visit.look(wing_roof))
}
