// Setting stakes on the page. Each test opens seed 1 at 960 by 600, where the storm's own bolts
// fall at 3 s and 20 s.
import shading { vec2 }
import test_tabs { BrowserTab, css, wait }
import ./history/land { doorstep }
import ./viewer { open_seed, pixel_of, set_stake, touch }

with test_tabs

const oak_advice = "Touch the ground to plant an oak."
const town_advice = "Touch the ground to found a town."
const flag_advice = "Touch a flag to pull it up."
const pulled_up = "You pull up the stake."

fn chosen(tab: BrowserTab) -> List<Text> { tab.texts(css("[aria-pressed=true], .advice")) }

test "a button or its key chooses a stake, and the same again or Escape cancels it" {
  set_time_limit(20m)
  tab = open_seed(1)
  wait(200ms)
  tab.click("Oak")
  expect chosen(tab) == [oak_advice, "Oak"] and tab.count(css(".coming")) == 0
  tab.click("Town")
  expect chosen(tab) == [town_advice, "Town"]
  tab.click("Town")
  expect chosen(tab) == [""]
  expect tab.texts(css(".coming")) == ["Touch anywhere to call down a bolt."]

  tab.key_down("o")
  tab.key_repeat("o")
  tab.key_up("o")
  expect chosen(tab) == [oak_advice, "Oak"]
  tab.press("o")
  tab.press("ctrl+t")
  expect chosen(tab) == [""]
  tab.press("t")
  expect chosen(tab) == [town_advice, "Town"]
  tab.press("escape")
  tab.press("escape")
  expect chosen(tab) == [""]
}

test "a refused stake gives its reason, and leaves the choice on" {
  set_time_limit(20m)
  tab = open_seed(1)
  wait(500ms)
  set_stake(tab, "Oak", vec2(1188, 900))
  expect chosen(tab) == ["That's your garden.", "Oak"]
  tab.press("space")
  expect chosen(tab) == ["Nothing lasts on the storm's hill.", "Oak"]
  touch(tab, vec2(700, 595))
  expect chosen(tab) == ["That's water.", "Oak"] and tab.count(css(".flag")) == 0
  touch(tab, vec2(600, 150))
  expect chosen(tab) == [flag_advice] and tab.count(css(".flag")) == 1
  set_stake(tab, "Oak", vec2(630, 150))
  expect chosen(tab) == ["That ground is taken.", "Oak"]
  wait(200ms)
  expect tab.count(css(".ring")) == 0

  // This bolt's thunder has 40 paces to go to the oak, and 801 to the porch.
  tab.press("escape")
  touch(tab, vec2(640, 150))
  wait(600ms)
  expect tab.texts(css(".ring")) == ["1650"] and tab.count(css(".flag")) == 0
  wait(8s)
  expect tab.has_text(css(".news"), "Your oak takes root.")
}

test "each reason stays for three seconds, while the storm keeps its timing" {
  set_time_limit(20m)
  tab = open_seed(1)
  wait(500ms)
  set_stake(tab, "Town", doorstep)
  wait(1s)
  touch(tab, doorstep)
  wait(2900ms)
  expect chosen(tab) == ["That's your garden.", "Town"]
  wait(200ms)
  expect chosen(tab) == [town_advice, "Town"]
  expect tab.texts(css(".coming")) == ["Thunder brings 1650 in 8 seconds."]
}

test "after a click on any button, the arrows and Space still work" {
  set_time_limit(20m)
  tab = open_seed(1)
  wait(200ms)
  tab.click("Listen")
  for _ in 0..3 { tab.press("right") }
  tab.click("Oak")
  for _ in 0..2 { tab.press("up") }

  // A held Space sets the stake, and doesn't go on to call a bolt.
  tab.key_down("space")
  tab.key_repeat("space")
  tab.key_up("space")
  wait(500ms)
  expect chosen(tab) == [flag_advice] and tab.count(css(".ring")) == 0
  (x, y) = pixel_of(tab, vec2(520, 220))
  flag = tab.bounding_box(css(".flag path"))
  expect (flag.x - x).abs() < 2 and (flag.y + flag.height - y).abs() < 2

  // The aim moves off the flag, which Space would pull up.
  tab.click("Mute")
  tab.press("up")
  tab.press("space")
  wait(200ms)
  expect tab.texts(css(".ring")) == ["1650"] and tab.is_visible("Listen")
}

test "the lines about flags stay for three seconds, or until another or a change of choice" {
  set_time_limit(20m)
  tab = open_seed(1)
  wait(200ms)
  set_stake(tab, "Oak", vec2(600, 150))
  expect tab.texts(css(".coming")) == ["Touch anywhere to call down a bolt."]

  // A bolt ends the hint. This one also puts off the storm's own.
  touch(tab, doorstep)
  wait(200ms)
  expect chosen(tab) == [""]

  // Escape with nothing chosen doesn't.
  set_stake(tab, "Oak", vec2(700, 150))
  tab.press("escape")
  wait(2900ms)
  expect chosen(tab) == [flag_advice]
  wait(200ms)
  expect chosen(tab) == [""]

  // A bolt doesn't end the other line.
  set_stake(tab, "Oak", vec2(800, 150))
  wait(1s)
  touch(tab, vec2(800, 150))
  touch(tab, doorstep)
  wait(2900ms)
  expect chosen(tab) == [pulled_up]
  wait(200ms)
  expect chosen(tab) == [""]

  set_stake(tab, "Oak", vec2(800, 150))
  tab.press("t")
  expect chosen(tab) == [town_advice, "Town"]
  tab.press("t")
  expect chosen(tab) == [""]
  touch(tab, vec2(800, 150))
  expect chosen(tab) == [pulled_up]
  tab.click("Oak")
  expect chosen(tab) == [oak_advice, "Oak"]
}

test "the map's description tells how to pull up a stake" {
  set_time_limit(20m)
  description = open_seed(1).attribute(css("canvas"), "aria-label") else panic("it has one")
  expect description.contains("pull it up") and description.contains("touch the flag")
}
