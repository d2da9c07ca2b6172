import random
import shading { Vec2, vec2 }
import test_tabs { BoundingBox, css, wait }
import ../history/land { hilltop }
import ../picture/view { View }
import ../rules/places { Place, hill }
import ../visit { Visit }

fn expect_years_apart(visit: Visit) {
  boxes = visit.boxes_of(".ring")
  for k, a in boxes {
    for b in boxes[..k] {
      expect a.x + a.width <= b.x
        or b.x + b.width <= a.x
        or a.y + a.height <= b.y
        or b.y + b.height <= a.y
    }
  }
}

test "under six quick bolts no two years overlap, and the leading ring keeps its own"
    with test_tabs {
  set_time_limit(20m)
  (width, height) = each((960, 600), (390, 800))
  visit = Visit(width: width, height: height)
  wait(1s)
  for _ in 0..6 { visit.touch(hilltop) }
  for _ in 0..115 {
    wait(100ms)
    expect_years_apart(visit)
    year = visit.year().to_int() else panic("the year is a number")
    if year < 1900 { expect visit.ring_years().has("{year + 50}") }
  }

  expect visit.year() == "1900" and visit.ring_years() == []
}

// In a small window a button may lie on the spot, and then this touches just below it.
fn touch_clear_of_buttons(visit: Visit, at: Vec2) {
  (x, y) = visit.pixel_of(at)
  buttons = visit.tab.bounding_box(css(".buttons"))
  is_covered = buttons.overlaps(BoundingBox { x: x - 1, y: y - 1, width: 2, height: 2 })
  visit.touch_pixel(x, if is_covered { buttons.y + buttons.height + 2 } else { y })
}

test "in any window and storm, no years overlap, and the awaited ring has its own" with test_tabs {
  set_time_limit(20m)
  visit = Visit()
  var rng = random.new(1)
  for _ in 0..80 {
    // These are in sight in every window.
    touch_clear_of_buttons(visit, vec2(F32(250 + rng.below(300)), F32(250 + rng.below(300))))
    visit.reshape(edit rng)
    wait(200ms)
    expect_years_apart(visit)
    coming = visit.coming() else panic("nothing is chosen")
    expect visit.ring_years().any(year => coming.contains("brings {year} "))
  }
}

// The second bolt falls 400 ms after the first and about 40 paces ahead of it, so the two rings
// come in within a few paces of each other.
test "of two rings that are neck and neck, the one that brings its year first has the label" {
  set_time_limit(120s)
  var storm = Storm()
  expect storm.strike(hill)
  _ = storm.roll(400)
  expect storm.strike(Place { x: each(432..=438), y: each(317..=322) })
  while storm.awaited() is some(next) {
    years = ring_years_of(storm, Viewport { view: View(960, 600), size: vec2(960, 600) })
    expect years.map(year => year.text) == ["{year_of(next.era)}"]
    _ = storm.roll(17)
  }
}
