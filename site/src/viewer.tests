// Helpers for the page's tests, which use it and read its panels as a viewer would. sight.tests
// has the ones that read its picture.
import shading { Vec2, vec2 }
import test_tabs { BrowserTab, css, open_blank_tab, wait }

// The window has the grid's own shape, with this many pixels to a cell.
pub const pixels_per_cell = 8

// Nothing is drawn until a test calls `look`.
pub fn open_pond(is_phone: Bool = false) -> BrowserTab {
  tab = open_blank_tab()
  tab.add_gpu()
  if is_phone {
    tab.add_touch_screen()
    tab.resize(390, 800)
  } else {
    tab.resize(128 * pixels_per_cell, 80 * pixels_per_cell)
  }

  tab.set_frame_rate(5)
  tab.set_gpu_drawing(false)
  tab.visit("/")
  wait(400ms)
  tab
}

// ## Using the page

pub fn point_at(tab: BrowserTab, at: Vec2) {
  pixel = (at * F32(pixels_per_cell)).to_f64()
  tab.point_at(css("canvas"), pixel.x, pixel.y)
}

pub fn finger_down(tab: BrowserTab, at: Vec2, finger: Int = 1) {
  pixel = (at * F32(pixels_per_cell)).to_f64()
  tab.finger_down(css("canvas"), pixel.x, pixel.y, finger: finger)
}

pub fn finger_move(tab: BrowserTab, to: Vec2, finger: Int = 1) {
  pixel = (to * F32(pixels_per_cell)).to_f64()
  tab.finger_move(css("canvas"), pixel.x, pixel.y, finger: finger)
}

pub fn zoom_out(tab: BrowserTab) {
  for _ in 0..20 { tab.scroll_by(css("canvas"), 0.0, 300.0) }
}

pub fn hold(tab: BrowserTab, at: Vec2, time: Duration) {
  point_at(tab, at)
  tab.pointer_down()
  wait(time)
  tab.pointer_up()
}

// Taps a place with Watch, once the whole pond is in view, and waits two frames for the card.
pub fn watch(tab: BrowserTab, at: Vec2) {
  zoom_out(tab)
  tab.click("Watch")
  hold(tab, at, 0s)
  wait(400ms)
}

// The count that has this label, for a test to click or tap.
pub fn count_button(label: Str) -> Text { css(".count small", text: label) }

// ## Reading the panels

// The number that the panels show under this label.
pub fn figure(tab: BrowserTab, label: Str) -> Int {
  index = tab.texts(css("dt, .count small")).find_where(text => text == label)
    else panic("the page has no {label}")
  tab.texts(css("dd, .count b"))[index].to_int() else panic("{label} isn't a number")
}

pub fn depth_shown(tab: BrowserTab) -> Int {
  tab.texts(css(".gauge span"))[1].cut(' ').0.to_int() else panic("the gauge shows no number")
}

// The water rises under rain, and otherwise falls. This first lets the last shower run off.
pub fn is_raining(tab: BrowserTab) -> Bool {
  wait(3s)
  before = depth_shown(tab)
  wait(3s)
  depth_shown(tab) > before
}

pub fn story(tab: BrowserTab) -> Text { tab.texts(css(".story [role=status]")).join("") }

pub fn card(tab: BrowserTab) -> Text { tab.texts(css(".card-panel h2, .card-panel p")).join(" | ") }
