// How the camera keeps the one that's followed in view, and what stops it.
import random { Rng }
import shading { vec2 }
import test_tabs { BoundingBox, BrowserTab, TestColor, css, wait }
import ./layout { expect_tidy, panels }
import ./page/seeds { Seeds }
import ./pond/census { Census }
import ./pond/tadpole { length_of }
import ./sight { box_around, color_at_pixel, count_around, is_earth, is_lime, is_pale, look }
import ./twin { FixedSeed, Twins }
import ./viewer { card, count_button, figure, open_pond, watch }

with test_tabs, Seeds = FixedSeed { seed: 11 }

fn expect_in_clear_view(tab: BrowserTab, seen: BoundingBox) {
  expect seen.width > 20 and seen.height > 20
  expect (seen, panels(tab).filter(panel => panel.overlaps(seen))) == (seen, [])
}

test "on a small phone, the one that's fed shows amid its rays, and no panel covers another" {
  set_time_limit(10m)
  tab = open_pond(is_phone: true)
  (width, height) = each((667, 375), (375, 553))
  tab.resize(width, height)
  wait(27s)
  tab.tap(count_button("Grazers"))
  wait(3s)
  tab.tap("Feed")
  wait(200ms)
  look(tab)
  expect_in_clear_view(tab, box_around(tab, 85, is_lime))
  expect_tidy(tab)
}

test "a sleeper at the southern edge settles clear of the toolbar, with desert beyond it" {
  set_time_limit(20m)
  var twins = Twins()
  tab = twins.tab
  twins.wait_until(world => world.weather.months_passed() == 1)
  at = vec2(95.3, 78.7)
  sleeper = twins.world.brood.toadlets.all.min_by(one => (one.toad.at - at).length().bits())
    else panic("nobody left the pond")
  watch(tab, at)
  wait(2600ms)
  look(tab)
  expect card(tab).contains(" toadlet | Asleep")

  // The middle is clear in this window, so that's where its ring of dashes should be.
  ring = (0.5 + length_of(twins.world.brood.web.bodies[sleeper.id]) * 0.75) * 3.5
  expect count_around(tab, vec2(64, 40), 40, [ring], is_pale) >= 16
  expect_in_clear_view(tab, BoundingBox { x: 412, y: 220, width: 200, height: 200 })
  expect List.filled_by(32, k => color_at_pixel(tab, vec2(F32(k) * 33, 639))).count(is_earth) >= 24
}

// ## Pinching

test "a pinch brings a hunter closer, and the camera goes on following it" {
  set_time_limit(10m)
  var twins = Twins(is_phone: true)
  tab = twins.tab
  twins.wait_for(27)
  tab.tap(count_button("Hunters"))
  twins.wait_for(3)
  tab.finger_down(css("canvas"), 150.0, 400.0)
  tab.finger_down(css("canvas"), 240.0, 400.0, finger: 2)
  tab.finger_move(css("canvas"), 110.0, 400.0)
  tab.finger_move(css("canvas"), 264.0, 400.0, finger: 2)
  tab.finger_up()
  tab.finger_move(css("canvas"), 274.0, 400.0, finger: 2)
  tab.finger_up(finger: 2)
  twins.wait_for(10)

  // Any rain would have changed everyone's luck.
  census = Census(twins.world.brood.web.bodies)
  expect (figure(tab, "Grazers"), figure(tab, "Hunters")) == (census.grazers, census.hunters)

  // Its rays show where it is. Before the pinch, they would have been about 85 pixels across.
  tab.tap("Feed")
  wait(200ms)
  look(tab)
  rays = box_around(tab, 160, is_lime)
  expect_in_clear_view(tab, rays)
  expect card(tab).contains(" hunter | ") and rays.width > 100 and rays.height > 100

  // The clear part of this window is as wide as the window, and the camera lags by a cell or so.
  expect (rays.x + rays.width / 2).is_near(195, 45)
}

// The world is paused, so the picture only changes if the camera moves or a tool is used.
fn paused_on_a_grazer() -> BrowserTab {
  tab = open_pond(is_phone: true)
  wait(20s)
  tab.tap("Pause")

  // Each tool's hint goes at its first touch, which could move the camera. These are canceled.
  for tool in ["Rain", "Shrimp", "Dig", "Watch"] {
    tab.tap(tool)
    tab.finger_down(css("canvas"), 195.0, 400.0)
    tab.cancel_touch()
  }

  tab.tap(count_button("Grazers"))
  wait(5s)
  tab
}

fn picture(tab: BrowserTab) -> List<TestColor> {
  look(tab)
  List.filled_by(60, k => color_at_pixel(tab, vec2(F32(k % 6) * 60 + 45, F32(k / 6) * 80 + 40)))
}

fn is_alike(one: [TestColor], other: [TestColor]) -> Bool {
  every k, color in one {
    (color.r - other[k].r).abs() + (color.g - other[k].g).abs() < 8
  }
}

fn picture_at_closest(tab: BrowserTab) -> List<TestColor> {
  for _ in 0..20 { tab.scroll_by(css("canvas"), 0.0, -300.0) }
  wait(4s)
  picture(tab)
}

// Fingers land, wander and lift at random, and at least one is down until the end.
fn fumble(tab: BrowserTab, edit rng: Rng) {
  var down = List<Int>()
  for step in 0..12 {
    finger = if step < 2 { step + 1 } else { rng.between(1, 3) }
    (x, y) = (F64(rng.between(20, 370)), F64(rng.between(340, 620)))
    if not down.has(finger) {
      tab.finger_down(css("canvas"), x, y, finger: finger)
      down.push(finger)
    } else if down.size > 1 and rng.chance(0.4) {
      tab.finger_up(finger: finger)
      down.retain(other => other != finger)
    } else {
      tab.finger_move(css("canvas"), x, y, finger: finger)
    }

    if step > 0 and rng.chance(0.3) { wait(200ms) }
  }

  for finger in down { tab.finger_up(finger: finger) }
}

test "whatever several fingers do, with any tool, the camera goes on following" {
  set_time_limit(10m)
  tab = paused_on_a_grazer()
  followed = picture_at_closest(tab)
  var rng = random.new(1)
  for round in 0..12 {
    tab.tap(["Rain", "Shrimp", "Dig", "Watch"][round % 4])
    fumble(tab, edit rng)
    expect (round, is_alike(picture_at_closest(tab), followed)) == (round, true)
  }
}

// They go down the window side by side.
fn slide(tab: BrowserTab, fingers: Int) {
  for finger in 1..=fingers {
    tab.finger_down(css("canvas"), 130.0 * F64(finger), 400.0, finger: finger)
  }

  for finger in 1..=fingers {
    tab.finger_move(css("canvas"), 130.0 * F64(finger), 500.0, finger: finger)
  }

  for finger in 1..=fingers { tab.finger_up(finger: finger) }
}

test "two fingers don't move the picture while it follows, but do once one has looked away" {
  set_time_limit(10m)
  tab = paused_on_a_grazer()
  followed = picture(tab)
  slide(tab, 2)
  expect is_alike(picture(tab), followed)

  slide(tab, 1)
  wait(3s)
  away = picture(tab)
  slide(tab, 2)
  wait(3s)
  further = picture(tab)
  expect not is_alike(away, followed) and not is_alike(further, away)
  expect not is_alike(further, followed)
}
