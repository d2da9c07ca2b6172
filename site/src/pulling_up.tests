// Pulling up a stake on the page.
import shading { vec2 }
import test_tabs { css, wait }
import ./history/land { hilltop }
import ./planter { east_spot, north_spot }
import ./sights { shows_oak, sight_of }
import ./visit { Visit }

with test_tabs

const unstaked_news = "The pear tree is gone. The house has a new wing."

test "a touch pulls up a stake, calls no bolt, and leaves no oak and no news" {
  set_time_limit(20m)
  visit = Visit(frame_rate: 5)
  visit.skip_to(1s)
  visit.set_stake("Oak", north_spot)
  expect visit.advice() == "Touch a flag to pull it up."
  visit.skip_to(2s)
  visit.touch(north_spot)
  expect visit.flags() == 0 and visit.advice() == "You pull up the stake."
  expect visit.chosen() == []
  visit.skip_to(2900ms)
  expect visit.ring_years() == []
  visit.skip_to(3400ms)
  expect visit.ring_years() == ["1650"]
  visit.skip_to(4900ms)
  expect visit.advice() == "You pull up the stake."
  visit.skip_to(5100ms)
  expect visit.advice() == ""
  visit.watch(13s)
  expect not shows_oak(visit, north_spot) and visit.news() == unstaked_news
}

test "a touch 35 paces off pulls a stake up, and one 40 paces off calls its bolt" {
  set_time_limit(20m)
  (x, is_pulled_up) = each((F32(635), true), (F32(640), false))
  visit = Visit(frame_rate: 5)
  visit.skip_to(1s)
  visit.set_stake("Oak", north_spot)
  visit.skip_to(2s)
  visit.touch(vec2(x, 150))
  expect visit.flags() == if is_pulled_up { 0 } else { 1 }
  visit.skip_to(2400ms)
  expect visit.ring_years().is_empty() == is_pulled_up
  visit.watch(13s)
  expect visit.year() == "1650" and shows_oak(visit, north_spot) == not is_pulled_up
}

test "a held touch pulls up just the nearer of two stakes, and in a tie the one set last" {
  set_time_limit(20m)
  (west, east) = (north_spot, vec2(660, 150))
  (first, second, at, left) = each(
    (west, east, vec2(630, 150), west),
    (east, west, vec2(630, 150), east),
    (west, east, vec2(625, 150), east),
    (east, west, vec2(625, 150), east),
  )
  visit = Visit(frame_rate: 5)
  visit.skip_to(1s)
  for foot in [first, second] { visit.set_stake("Oak", foot) }
  visit.point_at(at)
  visit.tab.pointer_down()
  visit.skip_to(2s)
  visit.tab.pointer_up()
  visit.skip_to(2800ms)
  expect visit.has_only_flag_at(left) and visit.ring_years() == []
}

// Calls a bolt every 400 ms from 15 s, and returns all that the page says on the way to 2600.
fn words_to_2600(visit: Visit) -> List<Text> {
  var words = List<Text>()
  for k in 0..45 {
    visit.skip_to(15s + 400ms * k)
    words.push(visit.words())
    if k < 19 { visit.touch(hilltop) }
  }

  expect visit.year() == "2600"
  words
}

test "a town that's pulled up gives back its place in the limit, and changes no history" {
  set_time_limit(20m)
  (south, corner) = (vec2(1400, 800), vec2(100, 100))
  careful = Visit(frame_rate: 5)
  careful.skip_to(1s)
  for at in [east_spot, south, corner] { careful.set_stake("Town", at) }
  expected = words_to_2600(careful)
  careful.watch(34s)
  expected_sight = sight_of(careful)
  careful.tab.close()

  visit = Visit(frame_rate: 5)
  visit.skip_to(1s)
  for at in [east_spot, north_spot, south] { visit.set_stake("Town", at) }
  visit.touch(north_spot)
  visit.set_stake("Town", corner)
  expect visit.flags() == 3 and visit.advice() == "Touch a flag to pull it up."
  visit.skip_to(15s)
  expect visit.year() == "1650" and visit.gold_names().size == 3
  expect words_to_2600(visit) == expected
  visit.watch(34s)
  expect sight_of(visit) == expected_sight
}

test "while Oak is chosen a touch on a flag is refused, and its ground is free once it's up" {
  set_time_limit(20m)
  visit = Visit(frame_rate: 5)
  visit.skip_to(1s)
  for _ in 0..2 { visit.set_stake("Oak", north_spot) }
  expect visit.advice() == "That ground is taken." and visit.flags() == 1
  visit.tab.press("escape")
  visit.touch(north_spot)
  expect visit.flags() == 0
  visit.set_stake("Oak", north_spot)
  expect visit.has_only_flag_at(north_spot)
  visit.watch(13s)
  expect shows_oak(visit, north_spot) and visit.news() == "{unstaked_news} Your oak takes root."
}

test "Space sets a stake, a held Space pulls it up, and only the next calls a bolt" {
  set_time_limit(20m)
  (visit, aim) = (Visit(frame_rate: 5), vec2(600, 300))
  visit.skip_to(1s)
  for _ in 0..5 { visit.tab.press("right") }
  visit.tab.press("o")
  visit.tab.press("space")
  expect visit.has_only_flag_at(aim)
  visit.tab.key_down("space")
  for _ in 0..5 {
    wait(200ms)
    visit.tab.key_repeat("space")
  }

  visit.tab.key_up("space")
  visit.skip_to(2200ms)
  expect visit.flags() == 0 and visit.ring_years() == []

  // Thunder takes 7.3 seconds from the aim to the porch.
  visit.tab.press("space")
  visit.skip_to(2800ms)
  expect visit.coming() == "Thunder brings 1650 in 7 seconds."
  visit.watch(13s)
  expect not shows_oak(visit, aim) and visit.news() == unstaked_news
}

test "a town that's pulled up long after it was staked leaves 1700 as it would have been" {
  set_time_limit(20m)
  unstaked = Visit(frame_rate: 5)
  unstaked.watch(32s)
  expected = sight_of(unstaked)
  unstaked.tab.close()

  visit = Visit(frame_rate: 5)
  visit.skip_to(4s)
  visit.set_stake("Town", east_spot)
  visit.skip_to(15s)
  visit.touch(east_spot)
  expect visit.flags() == 0
  visit.skip_to(19_800ms)
  expect visit.ring_years() == []
  visit.skip_to(20_600ms)
  expect visit.coming() == "Thunder brings 1700 in 9 seconds."
  expect visit.gold_names() == []
  visit.watch(32s)
  expect visit.year() == "1700" and sight_of(visit) == expected
}

test "once its bolt has fallen, a touch on a flag or on its oak calls a bolt, and the oak stands" {
  set_time_limit(20m)
  (time, flags) = each((4s, 1), (15s, 0))
  visit = Visit(frame_rate: 5)
  visit.skip_to(1s)
  visit.set_stake("Oak", north_spot)
  visit.skip_to(time)
  visit.touch(north_spot)
  expect visit.flags() == flags and visit.advice() != "You pull up the stake."
  visit.watch(time + 10s)
  expect visit.year() == "1700" and shows_oak(visit, north_spot)
}

// This window shows 200 paces beyond each end of the valley, at 2.5 paces to a pixel.
test "a touch beyond the valley's edge is measured from where it lands" {
  set_time_limit(20m)
  (x, is_pulled_up) = each((F32(-35), true), (F32(-45), false))
  visit = Visit(width: 800, height: 280)
  wait(500ms)
  visit.set_stake("Oak", vec2(-45, 300))
  expect visit.flags() == 1
  visit.touch(vec2(x, 300))
  expect visit.flags() == if is_pulled_up { 0 } else { 1 }
  wait(200ms)
  expect visit.ring_years().is_empty() == is_pulled_up
}

test "the map's description tells how to pull up a stake" {
  set_time_limit(20m)
  description = Visit().tab.attribute(css("canvas"), "aria-label") else panic("it has one")
  expect description.contains("pull it up") and description.contains("touch the flag")
}

test "a right click pulls up a stake and calls no bolt, and a second calls one" {
  set_time_limit(20m)
  visit = Visit()
  visit.skip_to(1s)
  visit.set_stake("Oak", north_spot)
  visit.point_at(north_spot)
  visit.tab.right_click(css("canvas"))
  wait(500ms)
  expect visit.flags() == 0 and visit.coming() == "Touch anywhere to call down a bolt."
  visit.point_at(north_spot)
  visit.tab.right_click(css("canvas"))
  wait(100ms)
  expect visit.coming() == "Thunder brings 1650 in 9 seconds."
}
