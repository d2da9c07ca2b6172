// How the page's tests open the valley, touch it and look at it.
import shading { Vec2 }
import test_tabs { BrowserTab, TestColor, css, open_blank_tab, wait }
import ./history/valley { Valley }
import ./picture/view { View }

// The window shows the whole valley, at two paces to a pixel.
pub fn open_valley() -> BrowserTab {
  tab = open_blank_tab()
  tab.add_gpu()
  tab.resize(800, 500)
  tab.set_frame_rate(2)
  tab.visit("/?seed=1")
  tab.set_gpu_drawing(false)
  wait(1s)
  tab
}

// Opens any seed in any window, with drawing off and no time gone by.
pub fn open_seed(seed: Int, width: Int = 960, height: Int = 600) -> BrowserTab {
  tab = open_blank_tab()
  tab.add_gpu()
  tab.resize(width, height)
  tab.set_frame_rate(10)
  tab.visit("/?seed={seed}")
  tab.set_gpu_drawing(false)
  tab
}

// Lets time pass, and draws only the last of it.
pub fn run(tab: BrowserTab, time: Duration) {
  tab.set_gpu_drawing(false)
  wait(time - 500ms)
  tab.set_gpu_drawing(true)
  wait(500ms)
}

pub fn strike(tab: BrowserTab, at: Vec2) {
  tab.point_at(css("canvas"), F64(at.x / 2), F64(at.y / 2))
  tab.pointer_down()
  tab.pointer_up()
}

// The pixel that shows a point of the valley, in a window of any shape.
pub fn pixel_of(tab: BrowserTab, at: Vec2) -> (F64, F64) {
  window = tab.bounding_box(css("canvas"))
  uv = View(window.width.to_int_clamped(), window.height.to_int_clamped()).uv_of(at).to_f64()
  (uv.x * window.width, uv.y * window.height)
}

// This is `strike` for a window of any shape.
pub fn touch(tab: BrowserTab, at: Vec2) {
  (x, y) = pixel_of(tab, at)
  touch_pixel(tab, x, y)
}

pub fn touch_pixel(tab: BrowserTab, x: F64, y: F64) {
  tab.point_at(css("canvas"), x, y)
  tab.pointer_down()
  tab.pointer_up()
}

pub fn set_stake(tab: BrowserTab, button: Str, at: Vec2) {
  tab.click(button)
  touch(tab, at)
}

pub fn look(tab: BrowserTab, at: Vec2) -> TestColor {
  tab.color_at(css("canvas"), F64(at.x / 2), F64(at.y / 2))
}

// The history that the page is showing, which says where to look for things.
pub fn valley_in(era: Int) -> Valley {
  var valley = Valley(1)
  while valley.era < era { valley.grow() }
  valley
}

pub fn is_in_sight(at: Vec2) -> Bool { 100 < at.x < 1500 and 100 < at.y < 900 }

// Looks at ten of the points, spread through the list, and counts those whose color passes.
pub fn out_of_ten(tab: BrowserTab, points: [Vec2], passes: fn(TestColor) -> Bool) -> Int {
  seen = points.filter(is_in_sight)
  var count = 0
  for k in 0..10 {
    if passes(look(tab, seen[k * seen.size / 10])) { count += 1 }
  }

  count
}

// The points of one course that are well clear of another.
pub fn apart_from(course: [Vec2], other: [Vec2]) -> List<Vec2> {
  course.filter(at => other.all(near => (near - at).length() > 15))
}
