// Helpers for the page's tests, which read its picture. A place is in cells, where it would be in
// `open_pond`'s window with no zoom, unless the helper says that it takes pixels.
import math { tau }
import random
import shading { Vec2, direction, vec2 }
import test_tabs { BoundingBox, BrowserTab, TestColor, css, wait }
import ./pond/family { Family }
import ./viewer { pixels_per_cell }

// ## Looking

// The GPU is drawn in software, so it only draws when a test is about to look.
pub fn look(tab: BrowserTab) {
  tab.set_gpu_drawing(true)
  wait(200ms)
  tab.set_gpu_drawing(false)
}

pub fn color_at_pixel(tab: BrowserTab, pixel: Vec2) -> TestColor {
  tab.color_at(css("canvas"), F64(pixel.x), F64(pixel.y))
}

pub fn color_at(tab: BrowserTab, at: Vec2) -> TestColor {
  color_at_pixel(tab, at * F32(pixels_per_cell))
}

// The colors at `count` by `count` pixels, which are spread over a square.
pub fn colors_across_pixels(
  tab: BrowserTab,
  center: Vec2,
  radius: F32,
  count: Int = 16,
) -> List<TestColor> {
  List.filled_by(count * count, k => {
    across = vec2(F32(k % count), F32(k / count)) / F32(count - 1)
    color_at_pixel(tab, center + (across * 2 - 1) * radius)
  })
}

pub fn colors_across(
  tab: BrowserTab,
  center: Vec2,
  radius: F32,
  count: Int = 16,
) -> List<TestColor> {
  scale = F32(pixels_per_cell)
  colors_across_pixels(tab, center * scale, radius * scale, count: count)
}

// Looks outward from `at` in `ways` directions, and counts those that meet the color at any of the
// distances.
pub fn count_around(
  tab: BrowserTab,
  at: Vec2,
  ways: Int,
  distances: [F32],
  is_wanted: fn(TestColor) -> Bool,
) -> Int {
  List
    .filled_by(ways, way => direction(F32(way) * tau / F32(ways)))
    .count(way => distances.any(distance => is_wanted(color_at(tab, at + way * distance))))
}

// The box around the only thing that has this color in the picture, which goes on under the panels.
// It's at most `across` pixels wide. Reading a pixel is slow, so this looks here and there for it.
pub fn box_around(tab: BrowserTab, across: F32, is_wanted: fn(TestColor) -> Bool) -> BoundingBox {
  window = tab.bounding_box(css("canvas"))
  last = vec2(F32(window.width), F32(window.height)) - 1
  var rng = random.new(1), first = Vec2.zero()
  for tries in 0..=10_000 {
    expect tries < 10_000
    (x, y) = rng.float32_pair()
    first = vec2(x, y) * last
    if is_wanted(color_at_pixel(tab, first)) { break }
  }

  var low = first, high = first
  for k in 0..36 * 36 {
    at = (first + (vec2(F32(k % 36), F32(k / 36)) / 17.5 - 1) * across).max(Vec2.zero()).min(last)
    if is_wanted(color_at_pixel(tab, at)) { (low, high) = (low.min(at), high.max(at)) }
  }

  (corner, size) = (low.to_f64(), (high - low).to_f64())
  BoundingBox { x: corner.x, y: corner.y, width: size.x, height: size.y }
}

// ## The colors of the ground and the water

pub fn is_water(color: TestColor) -> Bool { color.b > color.r + 15 and color.g > color.r + 15 }

pub fn is_foam(color: TestColor) -> Bool { color.r > 100 and color.b > 200 }

pub fn is_earth(color: TestColor) -> Bool { color.r > color.g + 8 and color.g > color.b + 8 }

// Bare clay is pale, even in the evening.
pub fn is_track(color: TestColor) -> Bool { color.g < 135 and not is_water(color) }

// The dead lie so thickly that they're darker than any track.
pub fn is_remains(color: TestColor) -> Bool { is_earth(color) and color.g < 125 }

// A cactus.
pub fn is_green(color: TestColor) -> Bool { color.g > color.r + 10 and color.g > color.b + 10 }

// ## The colors of the animals

// An egg or a grazer.
pub fn is_black(color: TestColor) -> Bool { max(color.r, max(color.g, color.b)) < 70 }

// A hunter.
pub fn is_bronze(color: TestColor) -> Bool { color.r > color.g + 35 and color.g > color.b + 45 }

// A toad, a toadlet, or a tadpole's legs.
pub fn is_olive(color: TestColor) -> Bool {
  color.g >= color.r and color.g > color.b + 20 and color.b < 85
}

// A shrimp in the water.
pub fn is_pink(color: TestColor) -> Bool {
  color.r > 190 and color.r > color.g + 10 and color.b > 90
}

// A shrimp has this color when no water lies over it.
pub fn is_coral(color: TestColor) -> Bool {
  color.r > 235 and 100 < color.g < 135 and color.b < 100
}

// ## The colors of the signs

// A heart, or the dashes around the one that's followed.
pub fn is_pale(color: TestColor) -> Bool { color.r > 235 and color.g > 205 and color.b > 205 }

// The ring around a new hunter.
pub fn is_gold(color: TestColor) -> Bool { color.r > 235 and 145 < color.g < 190 and color.b < 40 }

// It's darker than a shrimp or a hunter, whether it lies over a hunter or over the water.
pub fn is_blood(color: TestColor) -> Bool {
  120 < color.r < 180 and color.r > color.g + 30 and color.g < 115
}

// A meal's rays.
pub fn is_lime(color: TestColor) -> Bool {
  color.g > 205 and color.g > color.r + 25 and color.b < 70
}

// ## The colors of the dry year

fn difference(color: TestColor, family: Family) -> Int {
  (r, g, b) = (Int(family.color >> 16), Int((family.color >> 8) & 255), Int(family.color & 255))
  (color.r - r).abs() + (color.g - g).abs() + (color.b - b).abs()
}

// Bare sand is more than 130 from every family's color.
pub fn has_color_of(color: TestColor, family: Family) -> Bool {
  difference(color, family) < 130 and Family.all.min_by(other => difference(color, other)) == family
}

// A dead sleeper's cross.
pub fn is_ash(color: TestColor) -> Bool { color.r < 100 and (color.r - color.b).abs() < 35 }

// A damp burrow's ring.
pub fn is_aqua(color: TestColor) -> Bool {
  color.g > color.r + 40 and color.b > color.r + 30 and color.g > color.b - 20
}
