// README.md's first visit, step by step.
import shading { vec2 }
import test_tabs { becomes_true, css, wait }
import ./pond/terrain { pond_center }
import ./sight { colors_across, is_aqua, look }
import ./viewer { card, count_button, depth_shown, figure, hold, open_pond, story }

with test_tabs

test "the first visit goes as the README says" {
  set_time_limit(20m)
  tab = open_pond()
  wait(20s)
  tab.click("Pause")
  tab.click(count_button("Grazers"))
  wait(1s)
  expect card(tab).contains(" grazer | ")

  (mass, shrimp) = (figure(tab, "Mass"), figure(tab, "Shrimp caught"))
  for _ in 0..3 { tab.click("Feed") }
  tab.click("Pause")
  wait(400ms)
  expect figure(tab, "Mass") >= mass + 6 and figure(tab, "Shrimp caught") >= shrimp + 3

  tab.press("escape")
  wait(2s)
  depth = depth_shown(tab)
  hold(tab, pond_center, 4s)
  expect card(tab) == "" and depth_shown(tab) > depth

  // Fast needs this many frames to reach its full speed.
  tab.set_frame_rate(12)
  tab.click("Fast")
  expect becomes_true(75s, () => story(tab).contains(" of the dry year"))
  tab.click("Fast")
  tab.set_frame_rate(5)
  expect becomes_true(3s, () => story(tab).starts_with("Month 2 "))
  burrows = vec2(60, 6)
  look(tab)
  expect colors_across(tab, burrows, 5).count(is_aqua) == 0
  hold(tab, burrows, 600ms)
  look(tab)
  expect colors_across(tab, burrows, 5).count(is_aqua) > 0

  expect becomes_true(30s, () => tab.is_visible("Season 2"))
  tab.click("Field notebook")
  expect tab.count(css(".seasons tbody tr")) == 2 and tab.is_visible("Keys")
}
