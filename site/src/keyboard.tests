// All that a pointer can do to the pond or the picture can be done with the keys alone.
import shading { vec2 }
import test_tabs { BrowserTab, css, wait }
import ./pond/terrain { high_pool_center }
import ./viewer { color_at, colors_across, is_earth, is_pink, is_water, look, open_pond }

with test_tabs

// The aim starts in the middle, at (64, 40), and each step is two cells while there's no zoom.
fn steer(tab: BrowserTab, arrow: Str, steps: Int) {
  tab.key_down(arrow)
  for _ in 1..steps { tab.key_repeat(arrow) }
  tab.key_up(arrow)
}

test "the keys bring rain where they aim, until the key is let go" {
  set_time_limit(6m)
  tab = open_pond()
  wait(30s)
  look(tab)
  (near, later) = (vec2(80, 6), vec2(114, 66))
  before = (color_at(tab, near), color_at(tab, later))
  steer(tab, "right", 8)
  steer(tab, "up", 17)
  tab.key_down("e")
  wait(1s)
  tab.key_up("e")
  look(tab)
  expect color_at(tab, near).r < before.0.r - 30

  steer(tab, "right", 17)
  steer(tab, "down", 30)
  wait(1s)
  look(tab)
  expect (color_at(tab, later).r - before.1.r).abs() < 10
}
