// When the page asks for sound. The scripts in test/ listen to what it then plays.
import test_tabs { css, wait }
import ./history/land { doorstep, hilltop }
import ./visit { Visit }

with test_tabs

type SilentSpeaker {}

SilentSpeaker is Speaker {
  fn play(self, _rumble: Rumble) {}
}

test "the rumble sounds nine seconds after the storm strikes its hill"
    with Speaker = SilentSpeaker {} {
  set_time_limit(20m)
  visit = Visit(frame_rate: 20)
  visit.skip_to(1500ms)
  visit.touch(hilltop)
  wait(8900ms)
  expect Speaker.play.calls.size == 0
  wait(200ms)
  expect Speaker.play.calls.size == 1
}

test "the first touch turns the sound on, and a button mutes it" {
  set_time_limit(20m)
  visit = Visit(frame_rate: 2)
  visit.skip_to(1s)
  expect visit.tab.is_visible("Listen")
  visit.touch(doorstep)
  wait(1s)
  visit.tab.click("Mute")
  visit.touch(doorstep)
  expect visit.tab.is_visible("Listen")
}

test "rain that a touch starts can be muted in a browser with no GPU" {
  visit = Visit(has_gpu: false)
  visit.touch(doorstep)
  visit.tab.click("Mute")
  expect visit.tab.is_visible("Listen")
}

test "the sound can be muted, however it started and whatever became of the GPU" {
  set_time_limit(20m)
  visit = Visit(frame_rate: 2)
  visit.skip_to(1s)
  if each(true, false) { visit.touch(doorstep) } else { visit.tab.press("space") }
  visit.tab.lose_gpu(missing_for: 5s)

  // It's lost, then found to be missing, and then back.
  for _ in 0..10 {
    wait(1s)
    expect visit.tab.is_visible("Mute")
  }

  expect visit.tab.is_visible(css(".year"))
}
