// How the page's tests open the valley, touch it and look at it.
import shading { Vec2 }
import test_tabs { BrowserTab, css, open_blank_tab }
import ./picture/view { View }

// Opens any seed in any window, with drawing off and no time gone by.
pub fn open_seed(seed: Int, width: Int = 960, height: Int = 600) -> BrowserTab {
  tab = open_blank_tab()
  tab.add_gpu()
  tab.resize(width, height)
  tab.set_frame_rate(10)
  tab.visit("/?seed={seed}")
  tab.set_gpu_drawing(false)
  tab
}

// The pixel that shows a point of the valley, in a window of any shape.
pub fn pixel_of(tab: BrowserTab, at: Vec2) -> (F64, F64) {
  window = tab.bounding_box(css("canvas"))
  uv = View(window.width.to_int_clamped(), window.height.to_int_clamped()).uv_of(at).to_f64()
  (uv.x * window.width, uv.y * window.height)
}

pub fn touch(tab: BrowserTab, at: Vec2) {
  (x, y) = pixel_of(tab, at)
  touch_pixel(tab, x, y)
}

pub fn touch_pixel(tab: BrowserTab, x: F64, y: F64) {
  tab.point_at(css("canvas"), x, y)
  tab.pointer_down()
  tab.pointer_up()
}

pub fn set_stake(tab: BrowserTab, button: Str, at: Vec2) {
  tab.click(button)
  touch(tab, at)
}
