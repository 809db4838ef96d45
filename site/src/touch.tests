// What fingers do. The same seed and the same waits give the same picture, to the last pixel, so
// anything that a tool does to the ground, the water or the animals shows as a difference.
import random
import shading { vec2 }
import test_tabs { BrowserTab, TestColor, css, wait }
import ./page/seeds { Seeds }
import ./pond/chance
import ./pond/terrain { pond_center }
import ./sight { color_at, colors_across, is_black, is_water, look }
import ./twin { FixedSeed }
import ./viewer { finger_down, finger_move, is_raining, open_pond, point_at, zoom_out }

with test_tabs, Seeds = FixedSeed { seed: 11 }

// The water has left it by 100 seconds.
const dry_clay = vec2(56, 17)

fn picture(tab: BrowserTab) -> List<TestColor> {
  look(tab)
  colors_across(tab, dry_clay, 3, count: 5) + colors_across(tab, pond_center, 18, count: 10)
}

// Pinches with each tool in turn, and returns the picture before, zoomed in, and zoomed out again.
fn pinch_at_100_seconds(tools: [Str]) -> List<List<TestColor>> {
  tab = open_pond()
  wait(96400ms)
  var pictures: List<List<TestColor>> = [picture(tab)]
  for tool in tools {
    tab.click(tool)
    finger_down(tab, dry_clay)
    wait(50ms)
    finger_down(tab, dry_clay + vec2(4, 0), finger: 2)
    finger_move(tab, dry_clay - vec2(10, 0))
    finger_move(tab, dry_clay + vec2(14, 0), finger: 2)
    for finger in 1..=2 { tab.finger_up(finger: finger) }
    pictures.push(picture(tab))
    zoom_out(tab)
  }

  pictures.push(picture(tab))
  tab.close()
  pictures
}

test "a pinch with any tool only zooms, just as it does with Watch" {
  set_time_limit(20m)
  watched = pinch_at_100_seconds(["Watch", "Watch", "Watch"])
  with_tools = pinch_at_100_seconds(["Rain", "Shrimp", "Dig"])
  for k, colors in with_tools { expect colors == watched[k] }

  // Once it has zoomed in on the shore, the black swirls are no longer in the middle of the window.
  expect with_tools.map(colors => colors.count(is_black) > 4) == [true, false, false, false, true]
}

// Each touch is joined by a second finger, or canceled, within 150 ms. It may slide first, and any
// number of frames and ticks may pass meanwhile.
fn after_brief_touches(tools: [Str]) -> List<TestColor> {
  tab = open_pond()
  var rng = random.new(1)
  wait(15s)
  for round in 0..36 {
    tab.click(tools[round % tools.size])
    tab.set_frame_rate([5, 20, 50][rng.below(3)])
    if rng.chance(0.3) { tab.click("Fast") }
    milliseconds = [0, rng.below(150), rng.below(150), 150][round % 4]
    before_slide = rng.below(milliseconds + 1)
    finger_down(tab, chance.near(edit rng, pond_center, 20))
    wait(1ms * before_slide)
    if rng.chance(0.5) { finger_move(tab, chance.near(edit rng, pond_center, 20)) }
    wait(1ms * (milliseconds - before_slide))
    if rng.chance(0.3) {
      tab.cancel_touch()
    } else {
      finger_down(tab, chance.near(edit rng, pond_center, 20), finger: 2)
      lifts_first = 1 + rng.below(2)
      tab.finger_up(finger: lifts_first)
      wait(200ms)
      tab.finger_up(finger: 3 - lifts_first)
    }

    // Each round ends on a frame, so that the next tab's frames fall as this one's did.
    wait(1ms * (200 - milliseconds))
  }

  zoom_out(tab)
  tab.set_frame_rate(5)
  wait(3s)
  colors = picture(tab)
  tab.close()
  colors
}

test "no touch that's joined or canceled within 150 ms changes anything in the pond" {
  set_time_limit(20m)
  expect after_brief_touches(["Rain", "Shrimp", "Dig"]) == after_brief_touches(["Watch"])
}

test "a finger that drags the spade at once digs the whole channel from where it landed" {
  set_time_limit(6m)
  tab = open_pond()
  wait(12s)
  tab.click("Dig")
  finger_down(tab, vec2(60, 25))
  finger_move(tab, vec2(60, 5))
  wait(each(0s, 1s))
  tab.finger_up()
  wait(4s)
  look(tab)
  expect every y in 5..=25 by 2 {
    colors_across(tab, vec2(60, F32(y)), 0.6, count: 3).any(is_water)
  }
}

test "a finger's tap brings a shower, and its stroke wets the place where it landed" {
  set_time_limit(6m)
  tab = open_pond()
  wait(30s)
  look(tab)
  (tapped, landed) = (vec2(80, 6), vec2(8, 72))
  before = [tapped, landed].map(at => color_at(tab, at).r)
  tab.set_frame_rate(30)
  wait(200ms)
  finger_down(tab, tapped)
  wait(50ms)
  tab.finger_up()
  wait(1s)

  // It has moved on before its wait is over.
  finger_down(tab, landed)
  wait(140ms)
  finger_move(tab, pond_center)
  wait(100ms)
  tab.finger_up()
  tab.set_frame_rate(5)
  wait(200ms)
  look(tab)
  expect color_at(tab, tapped).r < before[0] - 15 and color_at(tab, landed).r < before[1] - 15
}

test "a mouse doesn't wait, so a finger that lands just after it can't take back its rain" {
  set_time_limit(6m)
  tab = open_pond()
  wait(30s)
  look(tab)
  before = color_at(tab, vec2(80, 6)).r
  point_at(tab, vec2(80, 6))
  tab.pointer_down()
  finger_down(tab, pond_center)
  wait(1s)
  look(tab)
  expect color_at(tab, vec2(80, 6)).r < before - 20
}

test "a finger that's held still rains, until a second one lands" {
  set_time_limit(6m)
  tab = open_pond()
  wait(15s)
  finger_down(tab, pond_center)
  expect is_raining(tab)
  finger_down(tab, dry_clay, finger: 2)
  expect not is_raining(tab)
}

test "a mouse that's nudged while a finger holds the spade digs nothing" {
  set_time_limit(6m)
  tab = open_pond()
  wait(12s)
  tab.click("Dig")
  tab.finger_down(css("canvas"), 480.0, 320.0)
  point_at(tab, vec2(60, 5))
  tab.finger_up()
  wait(4s)
  look(tab)
  expect colors_across(tab, vec2(60, 7), 0.6, count: 3).count(is_water) == 0
}
