// The signs that mark an event, in the page's picture. The twin says where any of the hunters has
// just made one, so no test waits on what one of them happens to do.
import shading { Vec2, vec2 }
import test_tabs { BrowserTab, TestColor, css, wait }
import ./page/seeds { Seeds }
import ./pond/splashes { Kind }
import ./pond/world { World }
import ./sight { color_at, colors_across, count_around, is_blood, is_gold, is_pale, look }
import ./twin { FixedSeed, Twins }
import ./viewer { count_button, open_pond }

with test_tabs, Seeds = FixedSeed { seed: 11 }

// A sign that has spread and not yet faded, in open water.
fn clear_sign(world: World, kind: Kind) -> Vec2? {
  sign = try world.splashes.all.first_where(
    one => one.kind == kind and 0.39 < one.age < 0.59 and is_uncrowded(world, one.at)
  )
  sign.at
}

// No toad, other sign or ripple can cover it, and there's no swirl whose tails could pass for it.
fn is_uncrowded(world: World, at: Vec2) -> Bool {
  var swimmers = 0
  world.brood.crowd.each_near(at, 3, (_, _) => swimmers += 1)
  swimmers <= 3
    and world.adults.is_empty()
    and world.splashes.all.count(splash => (splash.at - at).length() < 7) == 1
}

// Returns the tab, stopped at such a sign, and the sign's place.
fn look_at_sign(kind: Kind) -> (BrowserTab, Vec2) {
  var twins = Twins()
  twins.wait_until(world => clear_sign(world, kind) is not none)
  twins.tab.click("Pause")
  look(twins.tab)
  (twins.tab, clear_sign(twins.world, kind) else panic("the sign has gone"))
}

fn has_ring(tab: BrowserTab, at: Vec2) -> Bool {
  distances = List.filled_by(25, step => 1.5 + F32(step) * 0.05)
  not is_gold(color_at(tab, at)) and count_around(tab, at, 8, distances, is_gold) >= 6
}

// A heart is the only pale thing that's wide enough to cover four neighboring places.
fn has_heart(colors: [TestColor], across: Int) -> Bool {
  any k in 0..colors.size - across - 1 {
    k % across < across - 1 and [0, 1, across, across + 1].all(step => is_pale(colors[k + step]))
  }
}

fn signs_seen(tab: BrowserTab, at: Vec2) -> List<Kind> {
  var seen = List<Kind>()
  if has_ring(tab, at) { seen.push(:new_hunter) }
  if has_heart(colors_across(tab, at, 2.3, count: 17), 17) { seen.push(:spared) }
  if colors_across(tab, at, 0.45, count: 7).count(is_blood) >= 20 { seen.push(:swallowed) }
  seen
}

test "a gold ring surrounds a new hunter" {
  set_time_limit(6m)
  (tab, at) = look_at_sign(:new_hunter)
  expect signs_seen(tab, at) == [:new_hunter]
}

test "a heart rises where a hunter has let a relative go" {
  set_time_limit(6m)
  (tab, at) = look_at_sign(:spared)
  expect signs_seen(tab, at) == [:spared]
}

test "a red cloud spreads where a hunter has swallowed a tadpole" {
  set_time_limit(6m)
  (tab, at) = look_at_sign(:swallowed)
  expect signs_seen(tab, at) == [:swallowed]
}

// The camera keeps the one that it follows in the middle of the window.
test "dashes mark the one that's followed" {
  set_time_limit(6m)
  tab = open_pond()
  wait(15s)
  tab.click("Pause")
  tab.click(count_button("Grazers"))
  wait(3s)
  look(tab)
  distances = List.filled_by(25, step => 4 + F32(step) * 0.15)
  expect 6 <= count_around(tab, vec2(64, 40), 13, distances, is_pale) <= 11
}
