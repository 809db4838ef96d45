// The one that's followed, and the panels around it.
import math { tau }
import random
import shading { Vec2, direction, vec2 }
import test_tabs { BoundingBox, BrowserTab, TestColor, css, wait }
import ./page/seeds { Seeds }
import ./pond/tadpole { length_of }
import ./twin { FixedSeed, Twins }
import ./viewer { card, hold, is_earth, is_lime, is_pale, look, open_pond }

with test_tabs, Seeds = FixedSeed { seed: 11 }

fn boxes_of(tab: BrowserTab, selector: Str) -> List<BoundingBox> {
  if tab.count(css(selector)) == 0 { [] } else { tab.bounding_boxes(css(selector)) }
}

fn panels(tab: BrowserTab) -> List<BoundingBox> { boxes_of(tab, ".panel, .hint") }

fn is_inside(box: BoundingBox, frame: BoundingBox) -> Bool {
  frame.x <= box.x
    and box.x + box.width <= frame.x + frame.width
    and frame.y <= box.y
    and box.y + box.height <= frame.y + frame.height
}

// Every panel is wholly in the window and clear of the rest, and the card has all of its words.
fn expect_tidy(tab: BrowserTab) {
  (window, boxes) = (tab.bounding_box(css("canvas")), panels(tab))
  for k, box in boxes {
    expect is_inside(box, window)
    expect (window, box, boxes[..k].filter(other => other.overlaps(box))) == (window, box, [])
  }

  expect boxes_of(tab, ".counts, .toolbar").size == 2
  for frame in boxes_of(tab, ".portrait") {
    expect boxes_of(tab, ".portrait dd").size >= 4
    expect boxes_of(tab, ".portrait :is(h2, p, dt, dd, button)").all(box => is_inside(box, frame))
  }
}

// The box around the only thing that has this color in the picture, which goes on under the panels.
// It's at most `across` pixels wide. Reading a pixel is slow, so this looks here and there for it.
fn box_around(tab: BrowserTab, across: F32, is_wanted: fn(TestColor) -> Bool) -> BoundingBox {
  window = tab.bounding_box(css("canvas"))
  last = vec2(F32(window.width), F32(window.height)) - 1
  var rng = random.new(1), first = Vec2.zero()
  for tries in 0..=10_000 {
    expect tries < 10_000
    (x, y) = rng.float32_pair()
    first = vec2(x, y) * last
    if is_wanted(pixel(tab, first)) { break }
  }

  var low = first, high = first
  for k in 0..36 * 36 {
    at = (first + (vec2(F32(k % 36), F32(k / 36)) / 17.5 - 1) * across).max(Vec2.zero()).min(last)
    if is_wanted(pixel(tab, at)) { (low, high) = (low.min(at), high.max(at)) }
  }

  (corner, size) = (low.to_f64(), (high - low).to_f64())
  BoundingBox { x: corner.x, y: corner.y, width: size.x, height: size.y }
}

fn pixel(tab: BrowserTab, at: Vec2) -> TestColor {
  tab.color_at(css("canvas"), F64(at.x), F64(at.y))
}

fn expect_in_clear_view(tab: BrowserTab, seen: BoundingBox) {
  expect seen.width > 20 and seen.height > 20
  expect (seen, panels(tab).filter(panel => panel.overlaps(seen))) == (seen, [])
}

test "on a small phone, the one that's fed shows amid its rays, and no panel covers another" {
  set_time_limit(10m)
  tab = open_pond(is_phone: true)
  (width, height) = each((667, 375), (375, 553))
  tab.resize(width, height)
  wait(27s)
  tab.tap(css(".count small", text: "Grazers"))
  wait(3s)
  tab.tap("Feed")
  wait(200ms)
  look(tab)
  expect_in_clear_view(tab, box_around(tab, 85, is_lime))
  expect_tidy(tab)
}

test "a sleeper at the southern edge settles clear of the toolbar, with desert beyond it" {
  set_time_limit(20m)
  var twins = Twins()
  tab = twins.tab
  twins.wait_until(world => world.weather.months_passed() == 1)
  at = vec2(95.3, 78.7)
  sleeper = twins.world.brood.toadlets.all.min_by(one => (one.toad.at - at).length().bits())
    else panic("nobody left the pond")
  tab.click("Watch")
  hold(tab, at, 0s)
  wait(3s)
  look(tab)
  expect card(tab).contains(" toadlet | Asleep")

  // The middle is clear in this window, so that's where its ring of dashes should be.
  ring = (0.5 + length_of(twins.world.brood.web.bodies[sleeper.id]) * 0.75) * 8 * 3.5
  dashes = List.filled_by(40, k => pixel(tab, vec2(512, 320) + direction(F32(k) * tau / 40) * ring))
  expect dashes.count(is_pale) >= 16
  expect_in_clear_view(tab, BoundingBox { x: 412, y: 220, width: 200, height: 200 })
  expect List.filled_by(32, k => pixel(tab, vec2(F32(k) * 33, 639))).count(is_earth) >= 24
}
