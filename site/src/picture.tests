// What the picture shows in a season. signs.tests, tracks.tests and drought.tests have the rest.
import shading { vec2 }
import test_tabs { BrowserTab, TestColor, wait }
import ./draw/garden
import ./pond/family { Family }
import ./pond/terrain { high_pool_center, pond_center }
import ./sight {
  color_at, colors_across, is_black, is_bronze, is_earth, is_foam, is_green, is_olive, is_pink,
  is_remains, is_track, is_water, look,
}
import ./viewer { open_pond }

with test_tabs

// The water has left this mud within a minute of the storm.
const north_shore = vec2(52, 13)

test "the storm fills both pools, and leaves the desert dry" {
  set_time_limit(6m)
  tab = open_pond()
  wait(15s)
  look(tab)
  expect is_water(color_at(tab, pond_center)) and is_water(color_at(tab, high_pool_center))
  expect is_earth(color_at(tab, vec2(30, 8)))
}

test "cacti stand on the sand" {
  set_time_limit(6m)
  tab = open_pond()
  look(tab)
  pads = garden.plants()
    .filter(plant => plant.kind == :cactus_pad and 5 < plant.at.x < 120 and 5 < plant.at.y < 75)
  expect pads.count(pad => is_green(color_at(tab, pad.at))) > pads.size * 3 / 4 > 0
}

test "raindrops ring the high pool in the storm, and it lies calm afterward" {
  set_time_limit(6m)
  tab = open_pond()
  wait(5s)
  look(tab)
  stormy = colors_across(tab, high_pool_center, 5, count: 20).count(is_foam)
  wait(6s)
  look(tab)
  expect stormy > colors_across(tab, high_pool_center, 5, count: 20).count(is_foam) + 2
}

test "lightning brightens the sand for a moment" {
  set_time_limit(6m)
  tab = open_pond()
  var views = List<List<TestColor>>()

  // It strikes 4.6 seconds into the storm, between the first look and the second.
  for pause in [800ms, 200ms, 400ms] {
    wait(pause)
    look(tab)
    views.push(colors_across(tab, vec2(110, 70), 3, count: 4))
  }

  // A streak of rain may cross a few of the 16 places.
  for calm in [views[0], views[2]] {
    expect List.filled_by(16, k => views[1][k].r - calm[k].r).count(rise => rise >= 6) >= 13
  }
}

test "a toad sits at each nest, and leaves eggs there" {
  set_time_limit(6m)
  tab = open_pond()
  wait(5s)
  look(tab)
  for family in Family.all {
    expect colors_across(tab, family.nest(), 2, count: 5).count(is_olive) >= 6
  }

  wait(5s)
  look(tab)
  for family in Family.all {
    clutch = colors_across(tab, family.nest(), 2.5, count: 8)
    expect clutch.count(is_black) >= 3 and clutch.count(is_olive) < 6
  }
}

test "soon the pond has black tadpoles and bronze hunters, and the high pool only shrimp" {
  set_time_limit(6m)
  tab = open_pond()
  wait(65s)
  look(tab)
  pond = colors_across(tab, pond_center, 14, count: 22)
  expect pond.count(is_black) > 24 and pond.count(is_bronze) >= 2
  high_pool = colors_across(tab, high_pool_center, 5, count: 12)
  expect high_pool.count(is_black) == 0 and high_pool.count(is_pink) >= 2

  // Nothing grazes there, so algae have turned its water from blue to green.
  expect high_pool.count(color => color.g > color.b + 18) > 72
}

test "toadlets hop away over the mud, which keeps their tracks once the pond has gone" {
  set_time_limit(10m)
  tab = open_pond()
  wait(65s)
  look(tab)
  expect colors_across(tab, north_shore, 2, count: 8).count(is_track) <= 4

  wait(60s)
  look(tab)
  expect colors_across(tab, pond_center, 22, count: 24).count(is_olive) >= 6

  wait(45s)
  look(tab)
  expect colors_across(tab, pond_center, 6, count: 4).all(color => not is_water(color))
  expect colors_across(tab, north_shore, 2, count: 8).count(is_track) > 10

  // The stranded lie where the western pool gave out.
  expect colors_across(tab, vec2(26.5, 45.5), 1.5, count: 5).count(is_remains) > 15
}
