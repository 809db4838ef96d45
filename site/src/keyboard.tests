// All that a pointer can do to the pond or the picture can be done with the keys alone.
import shading { vec2 }
import test_tabs { BrowserTab, css, wait }
import ./pond/terrain { high_pool_center }
import ./sight { color_at, colors_across, is_earth, is_pink, is_water, look }
import ./viewer { depth_shown, is_raining, open_pond, story }

with test_tabs

// The aim starts in the middle, at (64, 40), and each step is two cells while there's no zoom.
fn steer(tab: BrowserTab, arrow: Str, steps: Int) {
  tab.key_down(arrow)
  for _ in 1..steps { tab.key_repeat(arrow) }
  tab.key_up(arrow)
}

test "the keys bring rain where they aim, until the key is let go" {
  set_time_limit(6m)
  tab = open_pond()
  wait(30s)
  look(tab)
  (near, later) = (vec2(80, 6), vec2(114, 66))
  before = (color_at(tab, near), color_at(tab, later))
  steer(tab, "right", 8)
  steer(tab, "up", 17)
  tab.key_down("e")
  wait(1s)
  tab.key_up("e")
  look(tab)
  expect color_at(tab, near).r < before.0.r - 30

  steer(tab, "right", 17)
  steer(tab, "down", 30)
  wait(1s)
  look(tab)
  expect (color_at(tab, later).r - before.1.r).abs() < 10
}

test "the keys dig a channel, and scatter shrimp" {
  set_time_limit(6m)
  tab = open_pond()
  wait(12s)
  tab.press("3")
  tab.key_down("e")
  steer(tab, "up", 17)
  tab.key_up("e")
  wait(4s)
  look(tab)
  expect colors_across(tab, vec2(64, 8), 0.6, count: 3).count(is_water) >= 4

  before = colors_across(tab, high_pool_center, 2.5, count: 8).count(is_pink)
  tab.press("2")
  steer(tab, "right", 24)
  steer(tab, "down", 14)
  tab.key_down("e")
  wait(2s)
  look(tab)
  expect colors_across(tab, high_pool_center, 2.5, count: 8).count(is_pink) > before + 8
}

test "the keys pick out the egg that they aim at" {
  set_time_limit(6m)
  tab = open_pond()
  wait(10s)
  tab.press("4")
  steer(tab, "left", 20)
  steer(tab, "down", 3)
  tab.press("e")
  wait(400ms)
  expect tab.texts(css(".card-panel h2")) == ["Amber egg"]
}

// These places are the window's, as with no zoom.
test "the keys zoom, and move the picture when the aim meets the window's edge" {
  set_time_limit(6m)
  tab = open_pond()
  wait(12s)
  steer(tab, "+", 8)
  look(tab)
  expect colors_across(tab, vec2(64, 8), 3, count: 3).count(is_water) >= 5

  steer(tab, "up", 120)
  look(tab)
  expect colors_across(tab, vec2(64, 20), 3, count: 3).count(is_earth) >= 5

  steer(tab, "-", 8)
  look(tab)
  expect colors_across(tab, high_pool_center, 3, count: 3).count(is_water) >= 5
}

test "rain doesn't stay on when its key is let go in the notebook" {
  set_time_limit(6m)
  tab = open_pond()
  wait(15s)
  dry = depth_shown(tab)
  tab.key_down("e")
  wait(4s)
  tab.press("n")
  tab.key_up("e")
  tab.press("escape")
  wait(3s)
  wet = depth_shown(tab)
  wait(4s)
  expect dry < wet and depth_shown(tab) < wet
}

// Hiding the tab takes the focus from its window. The key is never heard to be let go.
test "rain stops when the window loses the focus while its key is held" {
  set_time_limit(6m)
  tab = open_pond()
  wait(15s)
  tab.key_down("e")
  expect is_raining(tab)
  tab.hide()
  tab.show()
  expect not is_raining(tab)
}

test "keys choose tools and open the notebook, and the world waits while it's open" {
  set_time_limit(6m)
  tab = open_pond()
  tab.press("3")
  expect tab.texts(css("[aria-pressed=true]")) == ["Dig"]
  tab.press("n")
  expect tab.has_text(css(".guide"), "Legs need a mass of 30, take 16 seconds")
  wait(20s)
  tab.click("Back to the pond")
  expect story(tab).starts_with("Thunder.")
}

fn pressed(tab: BrowserTab) -> Text {
  ["Rain", "Shrimp", "Dig", "Watch", "Pause", "Fast"]
    .filter(name => tab.attribute(name, "aria-pressed") == "true")
    .join(", ")
}

test "a key that's held down works its button just once" {
  set_time_limit(6m)
  tab = open_pond()
  for key in ["2", "3", "4", "1", "f", "p"] {
    before = pressed(tab)
    tab.key_down(key)
    once = pressed(tab)
    tab.key_repeat(key)
    expect pressed(tab) == once and once != before
    tab.key_up(key)
  }
}
