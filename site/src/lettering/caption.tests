import test_tabs { css, wait }
import ../history/land { hilltop }
import ../history/valley { Valley }
import ../visit { Visit }

test "the captions count down to the thunder, and tell what it brought" with test_tabs {
  set_time_limit(20m)
  visit = Visit(frame_rate: 2)
  visit.skip_to(1s)
  expect visit.year() == "1600" and visit.coming() == "Touch anywhere to call down a bolt."
  expect visit.news() == "The old pear tree is heavy with fruit."
  expect visit.names() == Valley(1).towns.map(town => town.name)

  visit.touch(hilltop)
  wait(500ms)
  expect visit.year() == "1600" and visit.coming() == "Thunder brings 1650 in 9 seconds."
  wait(3s)
  visit.tab.press_in(css("canvas"), "space")
  wait(5s)
  expect visit.ring_years() == ["1650", "1700"]
  expect visit.year() == "1600" and visit.coming() == "Thunder brings 1650 in 1 second."

  wait(1500ms)
  expect visit.year() == "1650" and visit.ring_years() == ["1700"]
  expect visit.news().contains("The pear tree is gone. The house has a new wing.")
}

test "a line that follows a dated one has its year too" {
  lines = [(2, "Home."), (2, "Town."), (1, "Late."), (2, "Town."), (2, "Winter.")]
  expect dated(lines.map(((era, text)) => Line { text, era, subject: porch }), 2)
    == ["Home.", "Town.", "1650: Late.", "1700: Town.", "1700: Winter."]
}
