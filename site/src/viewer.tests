// Helpers for the page's tests, which look at it as a viewer would.
import shading { Vec2, vec2 }
import test_tabs { BrowserTab, TestColor, css, open_blank_tab, wait }

// The window has the grid's own shape, with this many pixels to a cell.
const pixels_per_cell = 8

// The GPU is drawn in software, so it only draws when a test is about to look.
pub fn open_pond(is_phone: Bool = false) -> BrowserTab {
  tab = open_blank_tab()
  tab.add_gpu()
  if is_phone {
    tab.add_touch_screen()
    tab.resize(390, 800)
  } else {
    tab.resize(128 * pixels_per_cell, 80 * pixels_per_cell)
  }

  tab.set_frame_rate(5)
  tab.set_gpu_drawing(false)
  tab.visit("/")
  wait(400ms)
  tab
}

pub fn look(tab: BrowserTab) {
  tab.set_gpu_drawing(true)
  wait(200ms)
  tab.set_gpu_drawing(false)
}

pub fn color_at(tab: BrowserTab, at: Vec2) -> TestColor {
  pixel = (at * F32(pixels_per_cell)).to_f64()
  tab.color_at(css("canvas"), pixel.x, pixel.y)
}

pub fn is_water(color: TestColor) -> Bool { color.b > color.r + 15 and color.g > color.r + 15 }

pub fn is_earth(color: TestColor) -> Bool { color.r > color.g + 8 and color.g > color.b + 8 }

pub fn is_green(color: TestColor) -> Bool { color.g > color.r + 10 and color.g > color.b + 10 }

// The colors at `count` by `count` places, which are spread over a square.
pub fn colors_across(
  tab: BrowserTab,
  center: Vec2,
  radius: F32,
  count: Int = 16,
) -> List<TestColor> {
  List.filled_by(count * count, k => {
    across = vec2(F32(k % count), F32(k / count)) / F32(count - 1)
    color_at(tab, center + (across * 2 - 1) * radius)
  })
}

pub fn is_olive(color: TestColor) -> Bool {
  color.g >= color.r and color.g > color.b + 20 and color.b < 85
}

pub fn is_black(color: TestColor) -> Bool { max(color.r, max(color.g, color.b)) < 70 }

pub fn is_pink(color: TestColor) -> Bool {
  color.r > 190 and color.r > color.g + 10 and color.b > 90
}

pub fn is_bronze(color: TestColor) -> Bool { color.r > color.g + 35 and color.g > color.b + 45 }

// Bare clay is pale, even in the evening.
pub fn is_track(color: TestColor) -> Bool { color.g < 135 and not is_water(color) }

pub fn point_at(tab: BrowserTab, at: Vec2) {
  pixel = (at * F32(pixels_per_cell)).to_f64()
  tab.point_at(css("canvas"), pixel.x, pixel.y)
}

pub fn finger_down(tab: BrowserTab, at: Vec2, finger: Int = 1) {
  pixel = (at * F32(pixels_per_cell)).to_f64()
  tab.finger_down(css("canvas"), pixel.x, pixel.y, finger: finger)
}

pub fn finger_move(tab: BrowserTab, to: Vec2, finger: Int = 1) {
  pixel = (to * F32(pixels_per_cell)).to_f64()
  tab.finger_move(css("canvas"), pixel.x, pixel.y, finger: finger)
}

pub fn zoom_out(tab: BrowserTab) {
  for _ in 0..20 { tab.scroll_by(css("canvas"), 0.0, 300.0) }
}

pub fn hold(tab: BrowserTab, at: Vec2, time: Duration) {
  point_at(tab, at)
  tab.pointer_down()
  wait(time)
  tab.pointer_up()
}

// The number that the panels show under this label.
pub fn figure(tab: BrowserTab, label: Str) -> Int {
  index = tab.texts(css("dt, .count small")).find_where(text => text == label)
    else panic("the page has no {label}")
  tab.texts(css("dd, .count b"))[index].to_int() else panic("{label} isn't a number")
}

pub fn depth_shown(tab: BrowserTab) -> Int {
  tab.texts(css(".gauge span"))[1].cut(' ').0.to_int() else panic("the gauge shows no number")
}

// The water rises under rain, and otherwise falls. This first lets the last shower run off.
pub fn is_raining(tab: BrowserTab) -> Bool {
  wait(3s)
  before = depth_shown(tab)
  wait(3s)
  depth_shown(tab) > before
}

pub fn story(tab: BrowserTab) -> Text { tab.texts(css(".story [role=status]")).join("") }

pub fn card(tab: BrowserTab) -> Text { tab.texts(css(".portrait h2, .portrait p")).join(" | ") }

pub fn is_foam(color: TestColor) -> Bool { color.r > 100 and color.b > 200 }

// The dead lie so thickly that they're darker than any track.
pub fn is_remains(color: TestColor) -> Bool { is_earth(color) and color.g < 125 }

pub fn is_pale(color: TestColor) -> Bool { color.r > 235 and color.g > 205 and color.b > 205 }

pub fn is_gold(color: TestColor) -> Bool { color.r > 235 and 145 < color.g < 190 and color.b < 40 }

// It's darker than a shrimp or a hunter, whether it lies over a hunter or over the water.
pub fn is_blood(color: TestColor) -> Bool {
  120 < color.r < 180 and color.r > color.g + 30 and color.g < 115
}

pub fn is_lime(color: TestColor) -> Bool {
  color.g > 205 and color.g > color.r + 25 and color.b < 70
}

// A shrimp has this color when no water lies over it.
pub fn is_coral(color: TestColor) -> Bool {
  color.r > 235 and 100 < color.g < 135 and color.b < 100
}
