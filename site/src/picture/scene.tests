// The picture under several rings. Each test works out by hand where its rings have got to.
import shading { direction, vec2 }
import test_tabs { BrowserTab, css, wait }
import ../history/calendar { year_of }
import ../sights { brightness, is_water }
import ../viewer { apart_from, look, open_valley, out_of_ten, run, strike, valley_in }

with test_tabs

// In the part of the valley that `is_inside` picks, the river has its course of `era`, and not that
// of any of the `rivals`.
fn expect_era(tab: BrowserTab, era: Int, rivals: [Int], is_inside: fn(Vec2) -> Bool) {
  river = valley_in(era).river
  ponds = river.old_beds.filter(bed => bed.half_width_in(F32(year_of(era))) > 0)
  wet = river.course + ponds.map(bed => bed.from)
  for rival in rivals {
    other = valley_in(rival).river.course
    (only_now, only_then) = (apart_from(river.course, other), apart_from(other, wet))
    expect out_of_ten(tab, only_now.filter(is_inside), is_water) >= 7
    expect out_of_ten(tab, only_then.filter(is_inside), is_water) == 0
  }
}

fn paces(from: Vec2, to: Vec2) -> F32 { (to - from).length() }

test "several strikes band the picture, and each band shows its own era" {
  set_time_limit(20m)
  tab = open_valley()
  center = vec2(101, 701)
  for _ in 0..4 {
    strike(tab, center)
    wait(500ms)
  }

  wait(3500ms)
  strike(tab, center)
  run(tab, 5s)
  for radius in [500, 900, 950, 1000, 1050] {
    expect brightness(look(tab, center + vec2(0.96, -0.28) * F32(radius))) > 190
  }

  expect_era(tab, 0, [1, 4, 5], at => paces(center, at) > 1060)
  expect_era(tab, 4, [0, 3, 5], at => 510 < paces(center, at) < 780)
  expect_era(tab, 5, [0, 4, 6], at => paces(center, at) < 380)
}

// The mean brightness of a short arc of a ring.
fn glow_of(tab: BrowserTab, center: Vec2, spoke: Vec2) -> Int {
  arc = [-2, -1, 0, 1, 2].map(k => center + spoke.rotate(direction(F32(k) * 0.05)))
  arc.sum(at => brightness(look(tab, at))) / arc.size
}

test "where rings cross, the newer one's era holds, and the older passes as a faint echo" {
  set_time_limit(20m)
  tab = open_valley()
  (older, newer) = (vec2(101, 601), vec2(701, 601))
  strike(tab, older)
  wait(2s)
  strike(tab, newer)
  run(tab, 4s)

  // The older ring is 600 paces out, and the newer one 400. These have met one, both and neither.
  expect_era(tab, 1, [0, 2], at => paces(older, at) < 480 and paces(newer, at) > 410)
  expect_era(tab, 2, [0, 1, 3], at => paces(older, at) > 610 and paces(newer, at) < 280)
  expect_era(tab, 2, [0, 1, 3], at => paces(older, at) < 590 and paces(newer, at) < 280)
  expect_era(tab, 0, [1, 2], at => paces(older, at) > 610 and paces(newer, at) > 410)

  expect glow_of(tab, older, vec2(360, -480)) > 200 and glow_of(tab, older, vec2(600, 0)) < 170
  expect glow_of(tab, newer, vec2(0, -400)) > 200 and glow_of(tab, newer, vec2(-400, 0)) > 200

  // The porch is 505 paces from the newer bolt, and no caption promises the echo.
  expect tab.texts(css(".ring, .year, .coming"))
    == ["1700", "1600", "Thunder brings 1700 in 2 seconds."]
}

test "a ring that brings a thousand years leaves the road ahead of it alone" {
  set_time_limit(20m)
  tab = open_valley()
  for _ in 0..20 {
    strike(tab, vec2(1591, 991))
    wait(500ms)
  }

  // The ring has crossed the start of this stretch of road, and is 10 paces short of these points.
  strike(tab, vec2(1, 115))
  run(tab, 3s)
  road = List.filled_by(10, k => vec2(218, 342) + vec2(0.69, 0.72) * F32(k))
  expect out_of_ten(tab, road, color => color.r > color.g) >= 7
}
