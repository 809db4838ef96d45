// A browser that has no GPU, or loses it.
import shading { vec2 }
import test_tabs { open_tab, wait }
import ./pond/terrain { high_pool_center, pond_center }
import ./sight { color_at, colors_across, is_black, is_earth, is_olive, is_water, look }
import ./viewer { open_pond }

with test_tabs

test "a browser that has no GPU is told so" {
  tab = open_tab("/")
  expect tab.is_visible("This page needs WebGPU.")
}

test "the pond is still there after the GPU has been lost and found" {
  set_time_limit(6m)
  tab = open_pond()
  wait(15s)
  tab.lose_gpu()
  wait(3s)
  expect tab.is_visible("This page needs WebGPU.")
  wait(4s)
  look(tab)
  expect not tab.is_visible("This page needs WebGPU.") and is_earth(color_at(tab, vec2(30, 8)))
  expect colors_across(tab, pond_center, 14, count: 10).count(is_black) > 0
  expect colors_across(tab, vec2(24, 47), 2, count: 5).count(is_olive) < 6
}

test "a GPU that's lost and found while the tab is hidden does no harm" {
  set_time_limit(6m)
  tab = open_pond()
  wait(15s)
  tab.hide()
  tab.lose_gpu()
  wait(10s)
  tab.show()
  wait(1s)
  look(tab)
  expect is_water(color_at(tab, high_pool_center + vec2(0, 3)))
    and is_earth(color_at(tab, vec2(30, 8)))
}
