import shading { Vec2 }
import test_tabs { BrowserTab, TestColor, css, open_blank_tab, open_tab, wait }

with test_tabs

// The window shows the whole valley, at two paces to a pixel.
fn open_valley() -> BrowserTab {
  tab = open_blank_tab()
  tab.add_gpu()
  tab.resize(800, 500)
  tab.set_frame_rate(10)
  tab.visit("/?seed=1")
  run(tab, 300ms)
  tab
}

// Lets time pass, and draws only the last of it.
fn run(tab: BrowserTab, time: Duration) {
  tab.set_gpu_drawing(false)
  wait(time - 200ms)
  tab.set_gpu_drawing(true)
  wait(200ms)
}

fn strike(tab: BrowserTab, at: Vec2) {
  tab.point_at(css("canvas"), F64(at.x / 2), F64(at.y / 2))
  tab.pointer_down()
  tab.pointer_up()
}

fn look(tab: BrowserTab, at: Vec2) -> TestColor {
  tab.color_at(css("canvas"), F64(at.x / 2), F64(at.y / 2))
}

fn brightness(color: TestColor) -> Int { (color.r + color.g + color.b) / 3 }

test "a browser with no GPU is told so" {
  expect open_tab("/").is_visible("This page needs WebGPU.")
}

test "a touch sends out a ring at a hundred paces a second" {
  set_time_limit(120s)
  tab = open_valley()
  center = vec2(801, 501)
  strike(tab, center)
  run(tab, 3s)
  for way in [vec2(1, 0), vec2(0, -1), vec2(-1, 0)] {
    expect brightness(look(tab, center + way * 300)) > 190
    expect brightness(look(tab, center + way * 200)) < 170
  }
}
