import test_tabs { BrowserTab, css, wait }
import ./history/land { hilltop }
import ./viewer { open_seed, touch }

fn year_and_news(tab: BrowserTab) -> List<Text> { tab.texts(css(".year, .news")) }

test "the news of the pear tree waits for the thunder to reach it" with test_tabs {
  set_time_limit(20m)
  tab = open_seed(1)
  wait(12500ms)
  expect year_and_news(tab) == ["1650", "The house has a new wing."]
  wait(1s)
  expect year_and_news(tab) == ["1650", "The pear tree is gone. The house has a new wing."]
}

test "a town's founding is told when the town is on the map" with test_tabs {
  set_time_limit(20m)
  tab = open_seed(5)
  wait(1s)
  touch(tab, doorstep)
  wait(10s)
  expect year_and_news(tab) == ["1650", "The pear tree is gone. The house has a new wing."]
  expect not tab.texts(css(".town")).has("Ashholt")
  wait(2s)
  expect tab.texts(css(".town")).has("Ashholt")
  expect year_and_news(tab)
    == ["1650", "The pear tree is gone. The house has a new wing. Ashholt is founded."]
}

test "a town's news that comes late has its year, and is told once" with test_tabs {
  set_time_limit(20m)
  tab = open_seed(5)
  wait(1s)
  touch(tab, doorstep)
  wait(2s)
  touch(tab, doorstep)
  wait(8s)
  expect tab.texts(css(".year")) == ["1700"]
  expect not tab.has_text(css(".lettering"), "Ashholt")
  wait(2s)
  expect tab.has_text(css(".news"), "1650: Ashholt is founded.")
  wait(3s)
  expect tab.has_text(css(".news"), "1650: Ashholt is founded.")
  touch(tab, doorstep)
  for _ in 0..60 {
    wait(500ms)
    expect not tab.has_text(css(".news"), "Ashholt is founded.")
  }
}

test "a town's news is told though its year went by in a ring's wake" with test_tabs {
  set_time_limit(20m)
  tab = open_seed(1)
  wait(1s)
  for _ in 0..4 {
    touch(tab, hilltop)
    wait(500ms)
  }

  touch(tab, doorstep)
  wait(800ms)
  expect year_and_news(tab) == ["1850", "Someone has added a tower."]
  wait(1200ms)
  expect year_and_news(tab) == ["1850", "Someone has added a tower. 1800: Hartham is founded."]
}
