// What the toolbar's tools and buttons do, with a mouse. watching.tests has Watch.
import shading { vec2 }
import test_tabs { BrowserTab, css, wait }
import ./pond/terrain { high_pool_center, pond_center }
import ./sight { color_at, colors_across, is_earth, is_pink, is_water, look }
import ./viewer { depth_shown, hold, open_pond, point_at }

with test_tabs

test "rain darkens the sand under the pointer, and nowhere else" {
  set_time_limit(6m)
  tab = open_pond()
  wait(30s)
  look(tab)
  (near, far) = (vec2(80, 6), vec2(115, 66))
  before = (color_at(tab, near), color_at(tab, far))
  expect tab.is_visible("Press and hold to rain, and buy the tadpoles time.")
  hold(tab, near, 1s)
  expect tab.count(css(".hint")) == 0
  look(tab)
  expect color_at(tab, near).r < before.0.r - 30 and (color_at(tab, far).r - before.1.r).abs() < 10
}

test "each tap of Rain on Pause has a cloud of its own, and twenty are no darker than one" {
  set_time_limit(6m)
  tab = open_pond()
  wait(20s)
  tab.click("Pause")
  look(tab)
  places = [vec2(64, 6), vec2(3, 48), vec2(25, 72)]
  clear = places.map(at => color_at(tab, at))
  for at in places { hold(tab, at, 0s) }
  look(tab)
  cloudy = places.map(at => color_at(tab, at))
  expect every k in 0..3 { cloudy[k].r < clear[k].r - 30 }

  for k in 1..20 { hold(tab, places[0] + vec2(F32(k) / 8, 0), 0s) }
  look(tab)
  expect places.map(at => color_at(tab, at)) == cloudy
}

// At dawn a ripple is paler than the water, and bluer than a shrimp's legs.
fn count_ripples(tab: BrowserTab) -> Int {
  colors_across(tab, high_pool_center, 4, count: 33)
    .count(color => color.b > 150 and color.b > color.r + 20)
}

test "scattered shrimp ripple the calm water" {
  set_time_limit(6m)
  tab = open_pond()
  wait(15s)
  look(tab)
  calm = count_ripples(tab)
  tab.click("Shrimp")
  hold(tab, high_pool_center, 1s)
  look(tab)
  expect calm == 0 and count_ripples(tab) >= 3
}

test "shrimp that are replaced leave the picture, even while the world is paused" {
  set_time_limit(6m)
  tab = open_pond()
  wait(15s)
  tab.click("Shrimp")
  hold(tab, high_pool_center, 5s)
  wait(2s)
  tab.click("Pause")
  look(tab)
  expect colors_across(tab, high_pool_center, 5, count: 12).count(is_pink) > 10

  // Each press scatters 12.
  for _ in 0..900 / 12 { hold(tab, pond_center, 0s) }
  look(tab)
  expect colors_across(tab, high_pool_center, 5, count: 12).count(is_pink) == 0
}

test "the spade digs a channel that fills, and shrimp land where they're scattered" {
  set_time_limit(6m)
  tab = open_pond()
  wait(30s)
  look(tab)
  expect is_earth(color_at(tab, vec2(60, 7)))

  tab.click("Dig")
  point_at(tab, pond_center)
  tab.pointer_down()
  point_at(tab, vec2(60, 5))
  tab.pointer_up()
  wait(4s)
  look(tab)
  expect colors_across(tab, vec2(60, 7), 0.6, count: 3).count(is_water) >= 4

  before = colors_across(tab, high_pool_center, 2.5, count: 8).count(is_pink)
  tab.click("Shrimp")
  hold(tab, high_pool_center, 2s)
  look(tab)
  expect colors_across(tab, high_pool_center, 2.5, count: 8).count(is_pink) > before + 8
}

test "the water falls by 2 mm a second, three times as fast on Fast, and not at all on Pause" {
  set_time_limit(6m)
  tab = open_pond()
  wait(30s)
  before = depth_shown(tab)
  tab.click("Pause")
  wait(5s)
  expect depth_shown(tab) == before
  tab.click("Pause")
  wait(5s)
  expect 9 <= before - depth_shown(tab) <= 11
  tab.set_frame_rate(20)
  tab.click("Fast")
  wait(5s)
  expect 36 <= before - depth_shown(tab) <= 41
}
