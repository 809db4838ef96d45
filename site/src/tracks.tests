// Tapping a track, and what water does to one, as the viewer sees it.
import shading { Vec2, vec2 }
import test_tabs { BrowserTab }
import ./page/seeds { Seeds }
import ./pond/grid
import ./pond/terrain { high_pool_center }
import ./pond/toadlets { Print }
import ./pond/world { World }
import ./sight { colors_across }
import ./twin { FixedSeed, Twins }
import ./viewer { card, figure, zoom_out }

with test_tabs, Seeds = FixedSeed { seed: 11 }

// Some toadlets cross the high pool's mud, where there are no tadpoles to get in the way.
fn lowest_print_by_high_pool(world: World) -> Print {
  world.brood.toadlets.prints
      .filter(print => (print.at - high_pool_center).length() < 10)
      .min_by(print => world.basin.height(grid.cell_at(print.at)).to_int_clamped())
    else panic("no toadlet has come that way")
}

// How much darker the darkest spot there is than most. On damp mud that's about 20 for a print, and
// 85 for a bold one. The sun's net of light gives open water up to 17.
fn contrast_at(tab: BrowserTab, at: Vec2) -> Int {
  reds = colors_across(tab, at, 0.5, count: 9).map(color => color.r).sorted()
  reds[reds.size * 3 / 4] - reds[0]
}

test "a flooded track can't be seen or tapped, and comes back when the ground dries" {
  set_time_limit(20m)
  var twins = Twins()
  twins.wait_for(143)
  (tab, print) = (twins.tab, lowest_print_by_high_pool(twins.world))
  (at, mass) = (print.at, twins.world.brood.web.bodies[print.id].mass)
  twins.watch(at)
  expect card(tab).starts_with("{print.family.label} toadlet") and figure(tab, "Mass") == mass
  zoom_out(tab)
  twins.look()
  expect contrast_at(tab, at) > 60

  tab.click("Rain")
  twins.hold_until(:rain, high_pool_center, world => world.basin.depth_at(at) >= 20)
  twins.wait_for(3)
  twins.look()

  // The last of these is where the line to a print on the shore begins.
  flooded = twins.world.brood.toadlets.prints.filter(
    other => other.id == print.id and twins.world.basin.depth_at(other.at) >= 30
  )
  expect flooded.has(print) and flooded.all(other => contrast_at(tab, other.at) < 24)
  tab.click("Stop watching")
  twins.watch(at)
  expect card(tab) == ""

  twins.wait_until(world => world.basin.depth_at(at) == 0)
  twins.look()
  expect contrast_at(tab, at) >= 16

  // By now it's asleep in the dry year.
  twins.watch(at)
  expect card(tab).starts_with("{print.family.label} toadlet") and figure(tab, "Left at") == mass
  zoom_out(tab)
  twins.look()
  expect contrast_at(tab, at) > 60
}

test "a tap on a print follows its maker, whose bold track passes through that place" {
  set_time_limit(20m)
  var twins = Twins()
  tab = twins.tab
  twins.wait_until(world => world.weather.age >= 180)
  tab.click("Pause")
  for (at, name, mass) in [(vec2(29.4, 65.5), "Violet", 40), (vec2(13.8, 29.2), "Pearl", 181)] {
    twins.look()
    plain = contrast_at(tab, at)
    twins.watch(at)
    expect card(tab).starts_with("{name} toadlet") and figure(tab, "Mass") == mass
    zoom_out(tab)
    twins.look()
    expect contrast_at(tab, at) > plain + 20
  }
}
