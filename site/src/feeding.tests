// Feed, as the viewer uses it. pond/feeder.tests has what a meal does to a tadpole.
import shading { direction, vec2 }
import test_tabs { BrowserTab, TestColor, becomes_true, css, wait }
import ./page/seeds { Seeds }
import ./pond/family { Family }
import ./pond/terrain { pond_center }
import ./pond/world { World }
import ./sight { colors_across, colors_across_pixels, is_black, is_coral, is_lime, look }
import ./twin { FixedSeed, paused_at }
import ./viewer { card, count_button, figure, open_pond, watch }

with test_tabs, Seeds = FixedSeed { seed: 11 }

// The pond has plenty of small grazers this long after the storm broke.
const small_grazer_time = 30400ms

// These have a mass of 12, have caught no shrimp, and are clear of the panels.
fn small_grazers(world: World) -> List<Size> {
  List.filled_by(world.brood.tadpoles.size, id => Size(id)).filter(id => {
    (body, at) = (world.brood.web.bodies[id], world.brood.place_of(id))
    body.is_growing() and body.mass == 12 and body.shrimp_caught == 0 and 40 < at.y < 68
  })
}

// Whether they would eat nothing else, and not be eaten, in the seconds after these presses.
fn eat_nothing_else(world: World, presses: [Size], seconds: Int) -> Bool {
  var later = copy world
  for id in presses { later.feed(id) }
  later.run_for(seconds)
  presses.all(id => {
    body = later.brood.web.bodies[id]
    body.is_growing() and body.mass <= 12 + 2 * presses.count(other => other == id)
  })
}

fn figures(tab: BrowserTab) -> (Int, Int) { (figure(tab, "Mass"), figure(tab, "Shrimp caught")) }

test "presses wait during Pause, and each goes to the one that was being watched" {
  set_time_limit(6m)
  var twins = paused_at(small_grazer_time)
  tab = twins.tab
  pair = small_grazers(twins.world)
      .chunks(2)
      .first_where(two => eat_nothing_else(twins.world, [two[0], two[0], two[0], two[1]], 1))
    else panic("they all graze")
  (first, second) = (pair[0], pair[1])

  watch(tab, twins.world.brood.place_of(first))
  for _ in 0..3 { tab.click("Feed") }
  wait(1s)
  expect figures(tab) == (12, 0)
  watch(tab, twins.world.brood.place_of(second))
  tab.click("Feed")
  tab.click("Stop watching")

  for id in [first, first, first, second] { twins.world.feed(id) }
  tab.click("Pause")
  twins.wait_for(1)
  tab.click("Pause")
  watch(tab, twins.world.brood.place_of(first))
  expect figures(tab) == (18, 3)
  watch(tab, twins.world.brood.place_of(second))
  expect figures(tab) == (14, 1)
}

// Returns the picture of the whole pond, a while after Escape.
fn after_holding_g(tool: Str, presses_after_escape: Int) -> List<TestColor> {
  twins = paused_at(small_grazer_time)
  tab = twins.tab
  grazer = small_grazers(twins.world).first_where(id => eat_nothing_else(twins.world, [id], 2))
  watch(tab, twins.world.brood.place_of(grazer else panic("they all graze")))
  tab.click(tool)
  tab.click("Pause")
  tab.key_down("g")
  for _ in 0..10 {
    wait(200ms)
    tab.key_repeat("g")
    expect figures(tab) == (14, 1)
  }

  tab.key_up("g")
  expect tab.texts(css("[aria-pressed=true]")) == [tool]

  // Only close up does it fill the middle of the window.
  tab.click("Pause")
  wait(2s)
  look(tab)
  expect colors_across(tab, vec2(64, 40), 0.5, count: 4).count(is_black) >= 12
  tab.click("Pause")

  tab.press("escape")
  for _ in 0..presses_after_escape { tab.press("g") }
  wait(6s)
  look(tab)
  expect card(tab) == ""
  colors = colors_across(tab, pond_center, 20, count: 14)
  tab.close()
  colors
}

test "a held G feeds once and digs nothing, the camera goes on following, and Escape ends it" {
  set_time_limit(10m)
  expect after_holding_g("Dig", 10) == after_holding_g("Watch", 0)
}

test "Enter that's held on the button feeds once, and the notebook lists G" {
  set_time_limit(6m)
  twins = paused_at(small_grazer_time)
  tab = twins.tab
  grazer = small_grazers(twins.world).first_where(id => eat_nothing_else(twins.world, [id], 1))
  watch(tab, twins.world.brood.place_of(grazer else panic("they all graze")))
  tab.focus("Feed")
  tab.key_down("enter")
  for _ in 0..3 { tab.key_repeat("enter") }
  tab.key_up("enter")
  tab.press("p")
  wait(400ms)
  expect figures(tab) == (14, 1)

  tab.press("n")
  expect tab.texts(css(".shortcuts :is(dt, dd)")).join(" ").contains(" Feed G ")
}

test "an egg can't be fed until it hatches, and nor can a tadpole once its legs have begun" {
  set_time_limit(6m)
  tab = open_pond()
  wait(10s)
  watch(tab, Family.violet.nest())
  expect card(tab).contains(" egg ") and tab.is_disabled("Feed")
  tab.press("g")
  expect becomes_true(10s, () => tab.is_enabled("Feed"))
  wait(200ms)
  expect figure(tab, "Shrimp caught") == 0

  // That's more than any tadpole waits for. The keys still work once the button is disabled.
  tab.click("Feed")
  for _ in 1..100 { tab.press("g") }
  expect becomes_true(1s, () => tab.is_disabled("Feed"))
  full = figures(tab)
  tab.press("g")
  wait(1s)
  expect figures(tab) == full and full.1 == 100
  tab.press("escape")
  expect card(tab) == ""
}

// The one that's followed is in the middle of the window, whatever its size.
fn count_rays(tab: BrowserTab) -> Int {
  window = tab.bounding_box(css("canvas"))
  middle = vec2(F32(window.width), F32(window.height)) / 2
  colors_across_pixels(tab, middle, 56, count: 24).count(is_lime)
}

test "a shrimp waits at the mouth during Pause, and then goes in, amid green rays that fade" {
  set_time_limit(6m)
  twins = paused_at(small_grazer_time)
  tab = twins.tab
  id = small_grazers(twins.world)[0]
  watch(tab, twins.world.brood.place_of(id))
  wait(3s)
  look(tab)
  ahead = vec2(64, 40) + direction(twins.world.brood.tadpoles[id].heading) * 5.5
  expect colors_across(tab, ahead, 0.3, count: 3).count(is_coral) == 0

  tab.click("Feed")
  look(tab)
  expect colors_across(tab, ahead, 0.3, count: 3).count(is_coral) >= 6
  expect count_rays(tab) == 0

  tab.click("Pause")
  wait(200ms)
  look(tab)
  expect count_rays(tab) >= 15
  wait(800ms)
  look(tab)
  expect count_rays(tab) == 0
}

test "on a phone, Feed is wholly in the window, and a tap on it shows a meal and brings no rain" {
  set_time_limit(6m)
  tab = open_pond(is_phone: true)
  wait(27s)
  tab.tap(count_button("Grazers"))
  wait(1s)
  box = tab.bounding_box("Feed")
  expect box.x >= 0 and box.y >= 0 and box.x + box.width <= 390 and box.y + box.height <= 800

  before = figure(tab, "Shrimp caught")
  tab.tap("Feed")
  wait(200ms)
  look(tab)
  expect figure(tab, "Shrimp caught") == before + 1
  expect count_rays(tab) >= 6

  // A finger may still be tapping when the legs begin.
  for _ in 0..100 { tab.press("g") }
  expect becomes_true(1s, () => tab.is_disabled("Feed"))
  (button, panel) = (tab.bounding_box("Feed"), tab.bounding_box(css(".card-panel")))
  tab.finger_down(css(".card-panel"), button.x - panel.x + 20.0, button.y - panel.y + 20.0)
  tab.finger_up()
  wait(400ms)

  // This hint goes at the first touch on the pond.
  expect tab.is_visible("Press and hold to rain, and buy the tadpoles time.")
}
