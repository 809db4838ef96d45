// Finding someone with Watch or a count, and reading its card. following.tests has what the camera
// does meanwhile.
import shading { Vec2, vec2 }
import test_tabs { BrowserTab, TestColor, becomes_true, css, wait }
import ./page/seeds { Seeds }
import ./pond/family { Family }
import ./pond/terrain { high_pool_center }
import ./sight { color_at, colors_across, is_black, is_bronze, is_earth, is_olive, is_water, look }
import ./twin { FixedSeed, paused_at }
import ./viewer { card, count_button, figure, open_pond, point_at, story, watch, zoom_out }

with test_tabs

test "a tap with Watch picks out the egg under the pointer" {
  set_time_limit(6m)
  tab = open_pond()
  wait(10s)
  watch(tab, Family.violet.nest())
  expect card(tab) == "Violet egg | About to hatch." and figure(tab, "Mass") == 0
}

test "the card of one that's eaten stays open, and says so" with Seeds = FixedSeed { seed: 11 } {
  set_time_limit(6m)
  tab = paused_at(50s).tab
  watch(tab, vec2(85.8, 51.4))
  expect card(tab).starts_with("Ember grazer | ") and figure(tab, "Mass") == 16
  expect tab.is_enabled("Feed")

  tab.click("Pause")
  wait(3s)
  expect card(tab) == "Ember grazer | It was swallowed by a hunter." and figure(tab, "Mass") == 16
  expect tab.is_disabled("Feed")
}

test "a tap finds one that was stranded, which can't be fed" with Seeds = FixedSeed { seed: 11 } {
  set_time_limit(20m)
  tab = paused_at(180s).tab
  watch(tab, vec2(75.8, 60))
  expect card(tab) == "Pearl grazer | The water left before its legs were ready."
  expect figure(tab, "Mass") == 21 and tab.is_disabled("Feed")
}

// The camera closes in on it, and the world then stops so that it's exactly in the middle.
fn follow(tab: BrowserTab, label: Str) -> List<TestColor> {
  tab.click("Pause")
  tab.click(count_button(label))
  wait(3s)
  look(tab)
  tab.click("Pause")
  colors_across(tab, vec2(64, 40), 0.6, count: 4)
}

test "the camera follows a grazer, a hunter and a toadlet, and the card describes each" {
  set_time_limit(10m)
  tab = open_pond()
  wait(50s)
  expect follow(tab, "Grazers").count(is_black) >= 10
  expect card(tab).contains(" grazer | ") and card(tab).contains("more water. It would settle for")

  // The ripple from its last meal may hide part of it.
  expect follow(tab, "Hunters").count(is_bronze) >= 6
  expect card(tab).contains(" hunter | ") and figure(tab, "Shrimp caught") >= 5

  wait(65s)
  expect follow(tab, "Toadlets").count(is_olive) >= 4
  expect card(tab).contains(" toadlet | Hopping") and figure(tab, "Mass") >= 30

  tab.click("Stop watching")
  expect card(tab) == ""
}

test "a tadpole that has chosen legs is seen to grow them" {
  set_time_limit(6m)
  tab = open_pond()
  wait(50s)
  expect becomes_true(40s, () => figure(tab, "With legs") > 0)
  _ = follow(tab, "With legs")
  expect becomes_true(20s, () => card(tab).contains("Its legs need 4 s"))
  tab.click("Pause")
  wait(2s)
  look(tab)
  expect colors_across(tab, vec2(64, 40), 6, count: 14).count(is_olive) >= 5
}

test "watching a tadpole, and pressing G with nobody watched, leave seed 11's figures alone"
    with Seeds = FixedSeed { seed: 11 } {
  set_time_limit(20m)
  tab = open_pond()
  wait(27s)
  tab.press("g")
  tab.click(count_button("Grazers"))
  wait(165s)
  expect card(tab) != ""
  expect ["Toadlets", "Eaten", "Stranded", "Starved"].map(label => figure(tab, label))
    == [643, 255, 61, 1]
  expect becomes_true(30s, () => story(tab).starts_with("After 12 dry months, 368 of 643"))
  wait(16s)
  expect tab.is_visible("Season 2") and figure(tab, "Eggs") == 961
}

fn is_mostly_water(tab: BrowserTab, at: Vec2) -> Bool {
  colors_across(tab, at, 3, count: 3).count(is_water) >= 5
}

// The places here are those of the window, as they would be with no zoom.
test "a pinch zooms in, a drag with Watch moves the picture, and the wheel zooms back out" {
  set_time_limit(6m)
  tab = open_pond()
  wait(20s)
  for finger in 1..=2 {
    tab.finger_down(css("canvas"), 896.0, 204.0 + 40.0 * F64(finger), finger: finger)
  }

  for finger in 1..=2 {
    tab.finger_move(css("canvas"), 896.0, -96.0 + 240.0 * F64(finger), finger: finger)
  }

  for finger in 1..=2 { tab.finger_up(finger: finger) }
  look(tab)
  expect is_mostly_water(tab, vec2(96, 33)) and not is_mostly_water(tab, vec2(30, 33))

  tab.click("Watch")
  point_at(tab, high_pool_center)
  tab.pointer_down()
  point_at(tab, vec2(50, 33))
  tab.pointer_up()
  look(tab)
  expect is_mostly_water(tab, vec2(30, 33))

  zoom_out(tab)
  look(tab)
  expect is_mostly_water(tab, high_pool_center) and is_earth(color_at(tab, vec2(96, 33)))
}
