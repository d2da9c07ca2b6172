// A visit to the page, by which every test opens it, touches it and reads it. Places are in paces,
// whatever the window's shape, and times count from the page's opening. Left alone, the storm
// strikes its hill at 3 s, and every 17 s after that.
import random { Rng }
import shading { Vec2 }
import test_tabs { BoundingBox, BrowserTab, TestColor, css, open_blank_tab, wait }
import ./picture/view { View }

// `frame` is how long each frame lasts.
pub data Visit { tab: BrowserTab, opened: Moment, frame: Duration }

// Nothing is drawn until a test asks for it, since the GPU here is slow software.
pub fn Visit.new(
  seed: Int = 1,
  width: Int = 960,
  height: Int = 600,
  frame_rate: Int = 10,
  has_gpu: Bool = true,
) -> Visit {
  tab = open_blank_tab()
  if has_gpu { tab.add_gpu() }
  tab.resize(width, height)
  tab.set_frame_rate(frame_rate)
  tab.visit("/?seed={seed}")
  if has_gpu { tab.set_gpu_drawing(false) }
  Visit { tab, opened: Clock.now(), frame: 1s / frame_rate }
}

// A test that draws a lot has few frames and a small window, which shows the whole valley at two
// paces to a pixel.
pub fn Visit.for_drawing() -> Visit { Visit(width: 800, height: 500, frame_rate: 2) }

// Waits until this time, and draws nothing.
pub fn Visit.skip_to(self, time: Duration) {
  expect @opened + time >= Clock.now()
  @tab.set_gpu_drawing(false)
  wait(@opened + time - Clock.now())
}

// Waits until this time, and draws the last frames. A flash shows only if the frame in which its
// bolt fell was drawn.
pub fn Visit.watch(self, time: Duration, frames: Int = 1) {
  @skip_to(time - @frame * frames)
  @tab.set_gpu_drawing(true)
  wait(@frame * frames)
}

pub fn Visit.window(self) -> BoundingBox { @tab.bounding_box(css("canvas")) }

// Gives the window any shape, from a small phone's to a desk's.
pub fn Visit.reshape(self, edit rng: Rng) {
  @tab.resize(300 + rng.below(1300), 300 + rng.below(1000))
}

pub fn Visit.view(self) -> View { view_of(@window()) }

fn view_of(window: BoundingBox) -> View {
  View(window.width.to_int_clamped(), window.height.to_int_clamped())
}

pub fn Visit.pixel_of(self, at: Vec2) -> (F64, F64) {
  window = @window()
  view = view_of(window)
  (offset, size) = ((view.turn(at) - view.camera.top_left).to_f64(), view.camera.size.to_f64())
  (offset.x * window.width / size.x, offset.y * window.height / size.y)
}

// Moves the pointer over a place, and presses nothing.
pub fn Visit.point_at(self, at: Vec2) {
  (x, y) = @pixel_of(at)
  @tab.point_at(css("canvas"), x, y)
}

pub fn Visit.touch(self, at: Vec2) {
  (x, y) = @pixel_of(at)
  @touch_pixel(x, y)
}

pub fn Visit.touch_pixel(self, x: F64, y: F64) {
  @tab.point_at(css("canvas"), x, y)
  @tab.pointer_down()
  @tab.pointer_up()
}

pub fn Visit.set_stake(self, button: Str, at: Vec2) {
  @tab.click(button)
  @touch(at)
}

pub fn Visit.look(self, at: Vec2) -> TestColor {
  (x, y) = @pixel_of(at)
  @look_at_pixel(x, y)
}

pub fn Visit.look_at_pixel(self, x: F64, y: F64) -> TestColor { @tab.color_at(css("canvas"), x, y) }

fn Visit.text_of(self, selector: Str) -> Text {
  texts = @tab.texts(css(selector))
  expect texts.size == 1
  texts[0]
}

// These are the caption's four lines.
pub fn Visit.year(self) -> Text { @text_of(".year") }
pub fn Visit.news(self) -> Text { @text_of(".news") }
pub fn Visit.coming(self) -> Text? { @tab.texts(css(".coming")).first() }
pub fn Visit.advice(self) -> Text { @text_of(".advice") }

// The buttons that are pressed in.
pub fn Visit.chosen(self) -> List<Text> { @tab.texts(css("[aria-pressed=true]")) }

pub fn Visit.names(self) -> List<Text> { @tab.texts(css(".town")) }
pub fn Visit.gold_names(self) -> List<Text> { @tab.texts(css(".town.yours")) }
pub fn Visit.ring_years(self) -> List<Text> { @tab.texts(css(".ring")) }
pub fn Visit.flags(self) -> Int { @tab.count(css(".flag")) }

// All that the caption and the towns' names say.
pub fn Visit.words(self) -> Text { @tab.texts(css("header, .town")).join("\n") }

pub fn Visit.boxes_of(self, selector: Str) -> List<BoundingBox> {
  if @tab.count(css(selector)) == 0 { [] } else { @tab.bounding_boxes(css(selector)) }
}

pub fn Visit.has_only_flag_at(self, foot: Vec2) -> Bool {
  (x, y) = @pixel_of(foot)
  @has_only_flag_at_pixel(x, y)
}

// Whether there's just one flag, wholly in the window, with the foot of its pole on this pixel.
pub fn Visit.has_only_flag_at_pixel(self, x: F64, y: F64) -> Bool {
  if @flags() != 1 { return false }
  (flag, window) = (@tab.bounding_box(css(".flag path")), @window())
  (right, bottom) = (flag.x + flag.width, flag.y + flag.height)

  // Its outline is drawn a pixel beyond that box.
  is_whole = min(flag.x, flag.y) >= 1 and right <= window.width - 1 and bottom <= window.height - 1

  // It flies left near the right edge and hangs down near the top. On an edge it steps in a little.
  foot_x = if x > window.width - 20 { right } else { flag.x }
  foot_y = if y < 20 { flag.y } else { bottom }
  slack = if 3 < x < window.width - 3 and 3 < y < window.height - 3 { 2.0 } else { 3.0 }
  is_whole and (foot_x - x).abs() < slack and (foot_y - y).abs() < slack
}
