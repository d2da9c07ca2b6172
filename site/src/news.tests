// When the page tells the news. news_model.tests checks its words in every frame of long storms.
import shading { vec2 }
import test_tabs { wait }
import ./history/land { doorstep, hilltop }
import ./planter { east_spot, north_spot }
import ./visit { Visit }

with test_tabs

test "the news of the pear tree waits for the thunder to reach it" {
  set_time_limit(20m)
  visit = Visit()
  wait(12500ms)
  expect visit.year() == "1650"
  expect visit.news() == "The house has a new wing."
  wait(1s)
  expect visit.year() == "1650"
  expect visit.news() == "The pear tree is gone. The house has a new wing."
}

test "a town's founding is told when the town is on the map" {
  set_time_limit(20m)
  visit = Visit(seed: 5)
  wait(1s)
  visit.touch(doorstep)
  wait(10s)
  expect visit.year() == "1650"
  expect visit.news() == "The pear tree is gone. The house has a new wing."
  expect not visit.names().has("Ashholt")
  wait(2s)
  expect visit.names().has("Ashholt")
  expect visit.year() == "1650"
  expect visit.news() == "The pear tree is gone. The house has a new wing. Ashholt is founded."
}

test "a town's news that comes late has its year, and is told once" {
  set_time_limit(20m)
  visit = Visit(seed: 5)
  wait(1s)
  visit.touch(doorstep)
  wait(2s)
  visit.touch(doorstep)
  wait(8s)
  expect visit.year() == "1700"
  expect not visit.words().contains("Ashholt")
  wait(2s)
  expect visit.news().contains("1650: Ashholt is founded.")
  wait(3s)
  expect visit.news().contains("1650: Ashholt is founded.")
  visit.touch(doorstep)
  for _ in 0..60 {
    wait(500ms)
    expect not visit.news().contains("Ashholt is founded.")
  }
}

test "a town's news is told though its year went by in a ring's wake" {
  set_time_limit(20m)
  visit = Visit()
  wait(1s)
  for _ in 0..4 {
    visit.touch(hilltop)
    wait(500ms)
  }

  visit.touch(doorstep)
  wait(800ms)
  expect visit.year() == "1850"
  expect visit.news() == "Someone has added a tower."
  wait(1200ms)
  expect visit.year() == "1850"
  expect visit.news() == "Someone has added a tower. 1800: Hartham is founded."
}

fn strike_hill(visit: Visit, bolts: Int) {
  for _ in 0..bolts {
    visit.touch(hilltop)
    wait(500ms)
  }
}

test "over the centuries, home comes first in the news, then the towns, and then winter" {
  set_time_limit(20m)
  visit = Visit(frame_rate: 2)
  visit.skip_to(1s)
  visit.set_stake("Oak", north_spot)
  visit.set_stake("Town", east_spot)
  strike_hill(visit, 19)
  visit.skip_to(25s)
  expect visit.year() == "2550"
  expect visit.news()
    == "The house has a new wing. The last lamp goes out in your town of Yarrowbourne."
  expect visit.names() == ["Kingsbury", "Larkcombe", "Yarrowbury"] and visit.gold_names() == []

  strike_hill(visit, 4)
  visit.skip_to(41s)
  expect visit.year() == "2750"
  expect visit.news() == "The pear tree is gone. Someone has added a tower. The long winter begins."

  strike_hill(visit, 2)
  visit.skip_to(56s)
  expect visit.year() == "2850"
  expect visit.news()
    == "The house has a new wing. The last lamp goes out in Kingsbury. The snow lets go."
}

test "of five lines of yours that come together, the last three are shown" {
  set_time_limit(20m)
  visit = Visit(frame_rate: 5)
  visit.skip_to(1s)
  for at in [vec2(100, 100), north_spot, vec2(900, 120)] { visit.set_stake("Town", at) }
  for at in [vec2(200, 400), vec2(330, 595)] { visit.set_stake("Oak", at) }
  visit.skip_to(13s)
  expect visit.news()
    == "The pear tree is gone. The house has a new wing. Your town of Wrenford is founded. "
      + "Your oak takes root. The river takes your stake."
  expect visit.gold_names() == ["Yarrowbourne", "Heronstead", "Wrenford"]
}
