import test_tabs { BoundingBox, BrowserTab, css, wait }
import ./history/land { hilltop }
import ./viewer { open_seed, touch }

fn year_and_news(tab: BrowserTab) -> List<Text> { tab.texts(css(".year, .news")) }

test "the news of the pear tree waits for the thunder to reach it" with test_tabs {
  set_time_limit(20m)
  tab = open_seed(1)
  wait(12500ms)
  expect year_and_news(tab) == ["1650", "The house has a new wing."]
  wait(1s)
  expect year_and_news(tab) == ["1650", "The pear tree is gone. The house has a new wing."]
}

test "a town's founding is told when the town is on the map" with test_tabs {
  set_time_limit(20m)
  tab = open_seed(5)
  wait(1s)
  touch(tab, doorstep)
  wait(10s)
  expect year_and_news(tab) == ["1650", "The pear tree is gone. The house has a new wing."]
  expect not tab.texts(css(".town")).has("Ashholt")
  wait(2s)
  expect tab.texts(css(".town")).has("Ashholt")
  expect year_and_news(tab)
    == ["1650", "The pear tree is gone. The house has a new wing. Ashholt is founded."]
}

test "a town's news that comes late has its year, and is told once" with test_tabs {
  set_time_limit(20m)
  tab = open_seed(5)
  wait(1s)
  touch(tab, doorstep)
  wait(2s)
  touch(tab, doorstep)
  wait(8s)
  expect tab.texts(css(".year")) == ["1700"]
  expect not tab.has_text(css(".lettering"), "Ashholt")
  wait(2s)
  expect tab.has_text(css(".news"), "1650: Ashholt is founded.")
  wait(3s)
  expect tab.has_text(css(".news"), "1650: Ashholt is founded.")
  touch(tab, doorstep)
  for _ in 0..60 {
    wait(500ms)
    expect not tab.has_text(css(".news"), "Ashholt is founded.")
  }
}

test "a town's news is told though its year went by in a ring's wake" with test_tabs {
  set_time_limit(20m)
  tab = open_seed(1)
  wait(1s)
  for _ in 0..4 {
    touch(tab, hilltop)
    wait(500ms)
  }

  touch(tab, doorstep)
  wait(800ms)
  expect year_and_news(tab) == ["1850", "Someone has added a tower."]
  wait(1200ms)
  expect year_and_news(tab) == ["1850", "Someone has added a tower. 1800: Hartham is founded."]
}

fn boxes_of(tab: BrowserTab, selector: Str) -> List<BoundingBox> {
  if tab.count(css(selector)) == 0 { [] } else { tab.bounding_boxes(css(selector)) }
}

fn expect_years_apart(tab: BrowserTab) {
  boxes = boxes_of(tab, ".ring")
  for k, a in boxes {
    for b in boxes[..k] {
      expect a.x + a.width <= b.x
        or b.x + b.width <= a.x
        or a.y + a.height <= b.y
        or b.y + b.height <= a.y
    }
  }
}

test "under six quick bolts no two years overlap, and the leading ring keeps its own"
    with test_tabs {
  set_time_limit(20m)
  (width, height) = each((960, 600), (390, 800))
  tab = open_seed(1, width: width, height: height)
  wait(1s)
  for _ in 0..6 { touch(tab, hilltop) }
  for _ in 0..115 {
    wait(100ms)
    expect_years_apart(tab)
    year = tab.texts(css(".year"))[0].to_int() else panic("the year is a number")
    if year < 1900 { expect tab.texts(css(".ring")).has("{year + 50}") }
  }

  expect tab.texts(css(".year, .ring")) == ["1900"]
}

fn expect_names_inside(tab: BrowserTab, width: Int, height: Int) {
  // A browser lays things out in sixty-fourths of a pixel.
  slack = 1.0 / 64.0
  for box in boxes_of(tab, ".town") {
    expect -slack <= box.x and box.x + box.width <= F64(width) + slack
    expect -slack <= box.y and box.y + box.height <= F64(height) + slack
  }
}

test "on a phone, a name at the edge is whole" with test_tabs {
  set_time_limit(20m)
  tab = open_seed(12, width: 390, height: 800)
  wait(1s)
  expect tab.texts(css(".town")).has("Hazelcote")
  expect_names_inside(tab, 390, 800)
}
