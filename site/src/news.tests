// When the page tells the news. news_model.tests checks its words in every frame of long storms.
import test_tabs { wait }
import ./history/land { doorstep, hilltop }
import ./visit { Visit }

with test_tabs

test "the news of the pear tree waits for the thunder to reach it" {
  set_time_limit(20m)
  visit = Visit()
  wait(12500ms)
  expect visit.year() == "1650"
  expect visit.news() == "The house has a new wing."
  wait(1s)
  expect visit.year() == "1650"
  expect visit.news() == "The pear tree is gone. The house has a new wing."
}

test "a town's founding is told when the town is on the map" {
  set_time_limit(20m)
  visit = Visit(seed: 5)
  wait(1s)
  visit.touch(doorstep)
  wait(10s)
  expect visit.year() == "1650"
  expect visit.news() == "The pear tree is gone. The house has a new wing."
  expect not visit.names().has("Ashholt")
  wait(2s)
  expect visit.names().has("Ashholt")
  expect visit.year() == "1650"
  expect visit.news() == "The pear tree is gone. The house has a new wing. Ashholt is founded."
}

test "a town's news that comes late has its year, and is told once" {
  set_time_limit(20m)
  visit = Visit(seed: 5)
  wait(1s)
  visit.touch(doorstep)
  wait(2s)
  visit.touch(doorstep)
  wait(8s)
  expect visit.year() == "1700"
  expect not visit.words().contains("Ashholt")
  wait(2s)
  expect visit.news().contains("1650: Ashholt is founded.")
  wait(3s)
  expect visit.news().contains("1650: Ashholt is founded.")
  visit.touch(doorstep)
  for _ in 0..60 {
    wait(500ms)
    expect not visit.news().contains("Ashholt is founded.")
  }
}

test "a town's news is told though its year went by in a ring's wake" {
  set_time_limit(20m)
  visit = Visit()
  wait(1s)
  for _ in 0..4 {
    visit.touch(hilltop)
    wait(500ms)
  }

  visit.touch(doorstep)
  wait(800ms)
  expect visit.year() == "1850"
  expect visit.news() == "Someone has added a tower."
  wait(1200ms)
  expect visit.year() == "1850"
  expect visit.news() == "Someone has added a tower. 1800: Hartham is founded."
}
