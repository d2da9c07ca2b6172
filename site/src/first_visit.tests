// The first visit that README.md shows, step by step.
import shading { vec2 }
import test_tabs
import ./sights { shows_oak }
import ./visit { Visit }

// The storm's own bolts fall at 3 s, 20 s, 37 s and so on.
test "a first visit goes as README.md shows, however long the reader takes" with test_tabs {
  set_time_limit(20m)
  (staked_at, next_bolt) = each((14s, 20s), (60s, 71s))
  (visit, aim) = (Visit(frame_rate: 2), vec2(600, 220))
  visit.skip_to(1s)
  expect visit.year() == "1600" and visit.news() == "The old pear tree is heavy with fruit."
  visit.skip_to(14s)
  expect visit.year() == "1650"
  expect visit.news() == "The pear tree is gone. The house has a new wing."

  visit.skip_to(staked_at)
  for _ in 0..5 { visit.tab.press("right") }
  for _ in 0..2 { visit.tab.press("up") }
  visit.tab.press("o")
  expect visit.advice() == "Touch the ground to plant an oak."
  visit.tab.press("space")
  expect visit.has_only_flag_at(aim) and visit.advice() == "Touch a flag to pull it up."

  visit.watch(next_bolt + 10s)
  expect visit.flags() == 0 and shows_oak(visit, aim)
  expect visit.news().contains("Your oak takes root.")
}
