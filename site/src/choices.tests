// Choosing and setting a stake on the page: the buttons, their keys, and the caption's advice.
import shading { vec2 }
import test_tabs { BoundingBox, css, wait }
import ./history/land { doorstep, hilltop }
import ./visit { Visit }

with test_tabs

const oak_advice = "Touch the ground to plant an oak."
const town_advice = "Touch the ground to found a town."
const flag_advice = "Touch a flag to pull it up."
const pulled_up = "You pull up the stake."

test "a button or its key chooses a stake, and the same again or Escape cancels it" {
  set_time_limit(20m)
  visit = Visit()
  wait(200ms)
  visit.tab.click("Oak")
  expect visit.chosen() == ["Oak"] and visit.advice() == oak_advice and visit.coming() is none
  visit.tab.click("Town")
  expect visit.chosen() == ["Town"] and visit.advice() == town_advice
  visit.tab.click("Town")
  expect visit.chosen() == [] and visit.advice() == ""
  expect visit.coming() == "Touch anywhere to call down a bolt."

  visit.tab.key_down("o")
  visit.tab.key_repeat("o")
  visit.tab.key_up("o")
  expect visit.chosen() == ["Oak"] and visit.advice() == oak_advice
  visit.tab.press("o")
  visit.tab.press("ctrl+t")
  expect visit.chosen() == [] and visit.advice() == ""
  visit.tab.press("t")
  expect visit.chosen() == ["Town"] and visit.advice() == town_advice
  visit.tab.press("escape")
  visit.tab.press("escape")
  expect visit.chosen() == [] and visit.advice() == ""
}

test "a refused stake gives its reason, and leaves the choice on" {
  set_time_limit(20m)
  visit = Visit()
  wait(500ms)
  visit.set_stake("Oak", vec2(1188, 900))
  expect visit.chosen() == ["Oak"] and visit.advice() == "That's your garden."
  visit.tab.press("space")
  expect visit.chosen() == ["Oak"] and visit.advice() == "Nothing lasts on the storm's hill."
  visit.touch(vec2(700, 595))
  expect visit.chosen() == ["Oak"] and visit.advice() == "That's water." and visit.flags() == 0
  visit.touch(vec2(600, 150))
  expect visit.chosen() == [] and visit.advice() == flag_advice and visit.flags() == 1
  visit.set_stake("Oak", vec2(630, 150))
  expect visit.chosen() == ["Oak"] and visit.advice() == "That ground is taken."
  wait(200ms)
  expect visit.ring_years() == []

  // This bolt's thunder has 40 paces to go to the oak, and 801 to the porch.
  visit.tab.press("escape")
  visit.touch(vec2(640, 150))
  wait(600ms)
  expect visit.ring_years() == ["1650"] and visit.flags() == 0
  wait(8s)
  expect visit.news().contains("Your oak takes root.")
}

test "each reason stays for three seconds, while the storm keeps its timing" {
  set_time_limit(20m)
  visit = Visit()
  wait(500ms)
  visit.set_stake("Town", doorstep)
  wait(1s)
  visit.touch(doorstep)
  wait(2900ms)
  expect visit.chosen() == ["Town"] and visit.advice() == "That's your garden."
  wait(200ms)
  expect visit.chosen() == ["Town"] and visit.advice() == town_advice
  expect visit.coming() == "Thunder brings 1650 in 8 seconds."
}

test "after a click on any button, the arrows and Space still work" {
  set_time_limit(20m)
  visit = Visit()
  wait(200ms)
  visit.tab.click("Listen")
  for _ in 0..3 { visit.tab.press("right") }
  visit.tab.click("Oak")
  for _ in 0..2 { visit.tab.press("up") }

  // A held Space sets the stake, and doesn't go on to call a bolt.
  visit.tab.key_down("space")
  visit.tab.key_repeat("space")
  visit.tab.key_up("space")
  wait(500ms)
  expect visit.chosen() == [] and visit.advice() == flag_advice and visit.ring_years() == []
  expect visit.has_only_flag_at(vec2(520, 220))

  // The aim moves off the flag, which Space would pull up.
  visit.tab.click("Mute")
  visit.tab.press("up")
  visit.tab.press("space")
  wait(200ms)
  expect visit.ring_years() == ["1650"] and visit.tab.is_visible("Listen")
}

test "the lines about flags stay for three seconds, or until another or a change of choice" {
  set_time_limit(20m)
  visit = Visit()
  wait(200ms)
  visit.set_stake("Oak", vec2(600, 150))
  expect visit.coming() == "Touch anywhere to call down a bolt."

  // A bolt ends the hint. This one also puts off the storm's own.
  visit.touch(doorstep)
  wait(200ms)
  expect visit.chosen() == [] and visit.advice() == ""

  // Escape with nothing chosen doesn't.
  visit.set_stake("Oak", vec2(700, 150))
  visit.tab.press("escape")
  wait(2900ms)
  expect visit.chosen() == [] and visit.advice() == flag_advice
  wait(200ms)
  expect visit.chosen() == [] and visit.advice() == ""

  // A bolt doesn't end the other line.
  visit.set_stake("Oak", vec2(800, 150))
  wait(1s)
  visit.touch(vec2(800, 150))
  visit.touch(doorstep)
  wait(2900ms)
  expect visit.chosen() == [] and visit.advice() == pulled_up
  wait(200ms)
  expect visit.chosen() == [] and visit.advice() == ""

  visit.set_stake("Oak", vec2(800, 150))
  visit.tab.press("t")
  expect visit.chosen() == ["Town"] and visit.advice() == town_advice
  visit.tab.press("t")
  expect visit.chosen() == [] and visit.advice() == ""
  visit.touch(vec2(800, 150))
  expect visit.chosen() == [] and visit.advice() == pulled_up
  visit.tab.click("Oak")
  expect visit.chosen() == ["Oak"] and visit.advice() == oak_advice
}

// The box in which the house and the pear tree are drawn, when they're at their largest.
fn home_box(visit: Visit) -> BoundingBox {
  view = visit.view()
  (top_left, size) = if view.is_tall {
    (vec2(-170, -215), vec2(350, 240))
  } else {
    (vec2(-225, -215), vec2(405, 255))
  }

  (left, top) = visit.pixel_of(doorstep + view.turn(top_left))
  BoundingBox { x: left, y: top, width: F64(size.x / view.pixel), height: F64(size.y / view.pixel) }
}

test "on a phone, the buttons are clear of the house, and nothing is under the caption" {
  set_time_limit(20m)
  visit = Visit()
  wait(200ms)
  visit.set_stake("Town", vec2(1450, 600))
  visit.set_stake("Town", vec2(530, 850))
  visit.touch(vec2(1000, 700))
  wait(5s)
  visit.touch(hilltop)
  visit.tab.click("Oak")
  for (width, height) in [(320, 480), (320, 568), (390, 800), (480, 320), (568, 320), (960, 600)] {
    visit.tab.resize(width, height)
    wait(200ms)
    (buttons, caption) = (visit.boxes_of("button"), visit.tab.bounding_box(css("header")))
    expect buttons.size == 3 and visit.gold_names().size == 2
    for k, button in buttons {
      expect button.x >= 0 and button.x + button.width <= F64(width) and button.y >= 0
      expect not button.overlaps(caption) and not button.overlaps(home_box(visit))
      expect not buttons[..k].any(other => other.overlaps(button))
    }

    if width > height { expect not caption.overlaps(home_box(visit)) }

    expect not visit.boxes_of(".town").any(name => name.overlaps(caption))
  }
}
