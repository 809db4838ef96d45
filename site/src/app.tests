import shading { vec2 }
import test_tabs { open_tab, wait }
import ./draw/garden
import ./pond/terrain { high_pool_center, pond_center }
import ./viewer { color_at, colors_across, is_earth, is_green, is_water, look, open_pond }

with test_tabs

test "a browser that has no GPU is told so" {
  tab = open_tab("/")
  expect tab.is_visible("This page needs WebGPU.")
}

test "the storm fills both pools, and leaves the desert dry" {
  set_time_limit(2m)
  tab = open_pond()
  wait(15s)
  look(tab)
  expect is_water(color_at(tab, pond_center)) and is_water(color_at(tab, high_pool_center))
  expect is_earth(color_at(tab, vec2(40, 12)))
}

test "cacti stand on the sand" {
  set_time_limit(2m)
  tab = open_pond()
  look(tab)
  pads = garden.plants()
    .filter(plant => plant.kind == :cactus_pad and 5 < plant.at.x < 120 and 5 < plant.at.y < 75)
  expect pads.count(pad => is_green(color_at(tab, pad.at))) > pads.size * 3 / 4 > 0
}

test "raindrops ring the pond in the storm, and it lies calm afterward" {
  set_time_limit(2m)
  tab = open_pond()
  wait(4s)
  look(tab)
  stormy = colors_across(tab, pond_center, 8).count(color => color.b > 180)
  wait(6s)
  look(tab)
  expect stormy > colors_across(tab, pond_center, 8).count(color => color.b > 180) + 2
}
