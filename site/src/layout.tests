// Where the panels lie in windows of every size, and the room that they leave for the picture.
import page { Rect }
import random { Rng }
import shading { Vec2, vec2 }
import test_tabs { BoundingBox, BrowserTab, css, wait }
import ./page/camera { Camera, Subject }
import ./page/seeds { Seeds }
import ./pond/grid
import ./twin { FixedSeed, Twins, paused_at }
import ./viewer { card, count_button }

with test_tabs, Seeds = FixedSeed { seed: 11 }

fn boxes_of(tab: BrowserTab, selector: Str) -> List<BoundingBox> {
  if tab.count(css(selector)) == 0 { [] } else { tab.bounding_boxes(css(selector)) }
}

pub fn panels(tab: BrowserTab) -> List<BoundingBox> { boxes_of(tab, ".panel, .hint") }

pub fn is_inside(box: BoundingBox, frame: BoundingBox) -> Bool {
  frame.x <= box.x
    and box.x + box.width <= frame.x + frame.width
    and frame.y <= box.y
    and box.y + box.height <= frame.y + frame.height
}

// Every panel is wholly in the window and clear of the rest, and the card has all of its words.
pub fn expect_tidy(tab: BrowserTab) {
  (window, boxes) = (tab.bounding_box(css("canvas")), panels(tab))
  for k, box in boxes {
    expect is_inside(box, window)
    expect (window, box, boxes[..k].filter(other => other.overlaps(box))) == (window, box, [])
  }

  expect boxes_of(tab, ".counts, .toolbar").size == 2
  for frame in boxes_of(tab, ".card-panel") {
    expect boxes_of(tab, ".card-panel dd").size >= 4
    expect boxes_of(tab, ".card-panel :is(h2, p, dt, dd, button)").all(box => is_inside(box, frame))
  }
}

// ## What a small window leaves out

test "the fates show only in a window that's more than 720 across and more than 480 down" {
  set_time_limit(6m)
  tab = paused_at(30s).tab
  for (width, height, is_shown) in [(721, 481, true), (720, 481, false), (721, 480, false)] {
    tab.resize(width, height)
    expect (width, height, tab.is_visible(css(".fates"))) == (width, height, is_shown)
  }
}

fn story_and_hint_show(tab: BrowserTab) -> (Bool, Bool) {
  (tab.is_visible(css(".story")), tab.is_visible(css(".hint")))
}

test "the story and the hint give way to the card, up to 900 by 720 or up to 560 down" {
  set_time_limit(6m)
  tab = paused_at(30s).tab
  tab.click(count_button("Grazers"))
  wait(400ms)
  for (width, height, are_shown) in [
    (901, 720, true), (900, 721, true), (1200, 561, true), (1200, 560, false), (900, 720, false),
  ] {
    tab.resize(width, height)
    expect (width, height, story_and_hint_show(tab)) == (width, height, (are_shown, are_shown))
  }

  tab.click("Stop watching")
  expect story_and_hint_show(tab) == (true, true)
}

// ## Any window

// Both phones, each side of every size at which the style sheet changes, and some others by chance.
fn windows(edit rng: Rng) -> List<(Int, Int)> {
  var sizes = List<(Int, Int)>()
  for width in [375, 666, 667, 720, 721, 900, 901, 1000, 1001, 1400] {
    for height in [375, 480, 481, 553, 560, 561, 720, 721] { sizes.push((width, height)) }
  }

  for _ in 0..20 { sizes.push((rng.between(375, 1400), rng.between(375, 1000))) }
  sizes.filter(size => size.0 >= 667 or size.1 >= 553)
}

// How many cells are in clear view around one that has been followed at this place for 3 seconds.
fn clear_cells(at: Vec2, zoom: F32, window: Vec2, boxes: [BoundingBox]) -> F32 {
  var camera = Camera()
  camera.zoom_to(zoom)
  rects = boxes.map(box => Rect { x: box.x, y: box.y, width: box.width, height: box.height })
  for _ in 0..15 {
    camera.glide(0.2)
    _ = camera.follow(Subject { at, radius: 4.5 }, window, rects, 0.2)
  }

  view = camera.view(window.x / window.y)
  seen = (at - view.top_left) / view.size * window
  var least = min(min(seen.x, window.x - seen.x), min(seen.y, window.y - seen.y))
  for box in boxes {
    (low, size) = (vec2(F32(box.x), F32(box.y)), vec2(F32(box.width), F32(box.height)))
    least = min(least, (seen - seen.max(low).min(low + size)).length())
  }

  least * view.size.y / window.y
}

// A meal's rays reach a little over 3 cells from the one that's fed.
fn try_every_window(tab: BrowserTab, edit rng: Rng) {
  tab.press("p")
  for (width, height) in windows(edit rng) {
    tab.resize(width, height)
    expect_tidy(tab)
    if card(tab) == "" { continue }
    (window, boxes) = (vec2(F32(width), F32(height)), panels(tab))
    for k in 0..9 {
      at = vec2(F32(k % 3), F32(k / 3)) * grid.size / 2
      expect (window, at, clear_cells(at, 3.5, window, boxes) > 4) == (window, at, true)
      expect (window, at, clear_cells(at, 6, window, boxes) > 2) == (window, at, true)
    }
  }

  tab.resize(1024, 640)
  tab.press("p")
}

// The counts are widest while there are eggs, and the story, the hint, the bars and the card are at
// their largest in the dry year.
test "in any window, no panel covers another, or one that's followed anywhere on the map" {
  set_time_limit(30m)
  var twins = Twins(is_phone: each(true, false)), rng = random.new(1)
  tab = twins.tab
  tab.resize(1024, 640)
  for (second, count) in [(16, "Grazers"), (95, "Grazers"), (205, "Toadlets")] {
    twins.wait_until(world => world.weather.age >= F32(second))
    try_every_window(tab, edit rng)
    tab.click(count_button(count))
    twins.wait_for(1)
    expect card(tab) != ""
    try_every_window(tab, edit rng)
    tab.press("escape")
  }
}
