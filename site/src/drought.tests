// The dry year, as the viewer sees it.
import shading { direction, vec2 }
import test_tabs { BrowserTab, becomes_true, css, in_row, wait }
import ./draw/garden { Kind, Plant }
import ./layout { is_inside }
import ./page/seeds { Seeds }
import ./pond/family { Family }
import ./pond/toadlets { Toadlet }
import ./pond/world { World }
import ./sight { color_at, colors_across, count_around, has_color_of, is_aqua, is_ash }
import ./twin { FixedSeed, Twins }
import ./viewer { card, count_button, figure, hold, story }

with test_tabs, Seeds = FixedSeed { seed: 11 }

fn wait_for_month(edit twins: Twins, month: Int) {
  twins.wait_until(
    world => world.weather.phase() == :dry_year and world.weather.months_passed() == month - 1
  )
}

fn wait_for_gathering(edit twins: Twins) {
  twins.wait_until(world => world.weather.phase() == :gathering)
}

fn hint(tab: BrowserTab) -> Text { tab.texts(css(".hint")).join("") }

fn numbers(tab: BrowserTab, selector: Str) -> List<Int> {
  tab.texts(css(selector)).map(text => text.to_int() else panic("{text} isn't a number"))
}

// ## The panels

test "the story, the bars and Rain's hint follow the year, on a phone too, and it can be paused or hurried" {
  set_time_limit(20m)
  var twins = Twins()
  tab = twins.tab
  twins.wait_until(world => world.weather.phase() == :evening)

  // This shower is far from any burrow.
  twins.hold_until(:rain, vec2(60, 40), world => world.basin.deepest() > 0)
  bars = numbers(tab, ".sizes b")
  expect story(tab).starts_with("643 of 960 made it out") and hint(tab) == ""
  expect tab.count(css(".sizes em")) == 0

  wait_for_month(edit twins, 1)
  expect story(tab) == "Month 1 of the dry year. Under the sand: 643 alive, of 643 toadlets."
  expect hint(tab).contains("damp") and numbers(tab, ".sizes li em") == bars

  // By now, those that left at under 40 have died, and no others.
  wait_for_month(edit twins, 11)
  expect numbers(tab, ".sizes b") == bars and bars[0] == 643 - 488
  expect numbers(tab, ".sizes li em") == [0] + bars[1..] and figure(tab, "Toadlets") == 643

  tab.click("Pause")
  tab.resize(390, 800)
  wait(5s)
  expect tab.is_visible("Month 11 of the dry year. Under the sand: 488 alive, of 643 toadlets.")
  box = tab.bounding_box(css(".story [role=status]"))
  expect box.x >= 0 and box.y >= 0 and box.x + box.width <= 390

  // Two months take a second and a third.
  tab.set_frame_rate(20)
  tab.click("Fast")
  wait(1s)
  expect story(tab).starts_with("Month 12 ")
  wait(600ms)
  expect story(tab) == "After 12 dry months, 368 of 643 survived. The parents are ringed in gold."
  expect hint(tab) == ""
}

test "Rain's hint goes once it has rained in that dry year, and is back in the next" {
  set_time_limit(20m)
  var twins = Twins()
  tab = twins.tab
  twins.wait_for(27)
  twins.hold_until(:rain, vec2(60, 40), world => world.weather.age > 31)
  wait_for_month(edit twins, 1)
  tab.click("Rain")
  twins.wait_for(1)
  expect story(tab).starts_with("Month 1 ") and hint(tab).contains("damp")

  hold(tab, vec2(60, 40), 0s)
  while not tab.is_visible("Season 2") {
    wait(1s)
    expect hint(tab) == ""
  }

  wait(120s)
  expect becomes_true(150s, () => story(tab).starts_with("Month 1 "))
  expect hint(tab).contains("damp")
}

// The distance to its nearest neighbor.
fn room_around(world: World, toadlet: Toadlet) -> F32 {
  var least: F32 = 128
  for other in world.brood.toadlets.all {
    if other.id != toadlet.id {
      least = min(least, (other.toad.at - toadlet.toad.at).length())
    }
  }

  least
}

// It's chosen from the part of the window that no panel covers.
fn loneliest(world: World, is_wanted: fn(Size) -> Bool) -> Toadlet {
  in_view = world.brood.toadlets.all.filter(one => 24 < one.toad.at.y < 68 and one.toad.at.x < 100)
  found = in_view.filter(one => is_wanted(one.id)).max_by(one => room_around(world, one).bits())
  found else panic("there's no such toadlet")
}

fn left_at(world: World, mass: Int) -> Toadlet {
  loneliest(world, id => world.brood.web.bodies[id].mass == mass)
}

test "a sleeper's card gives its masses, and how long it could last or when it died" {
  set_time_limit(20m)
  var twins = Twins()
  tab = twins.tab
  wait_for_month(edit twins, 3)
  twins.watch(left_at(twins.world, 45).toad.at)
  expect figure(tab, "Left at") == 45 and figure(tab, "Mass now") == 41
  expect card(tab).ends_with("It could last 10 more months without rain.")

  wait_for_month(edit twins, 8)
  twins.watch(left_at(twins.world, 30).toad.at)
  expect figure(tab, "Left at") == 30 and figure(tab, "Mass now") == 18
  expect card(tab).ends_with("toadlet | It died in its burrow, in month 6.")

  wait_for_gathering(edit twins)
  tab.click(count_button("Toadlets"))
  twins.wait_for(1)
  expect figure(tab, "Mass now") == figure(tab, "Left at") - 24 >= 20
  parent = loneliest(twins.world, id => twins.world.brood.pairs.any(pair => pair.has(id)))
  twins.watch(parent.toad.at)
  expect card(tab).contains("It’s a parent")

  twins.wait_for(3)
  expect tab.is_visible("Season 2") and card(tab) == ""
}

test "the notebook gives the finished year, and each family's part in it" {
  set_time_limit(20m)
  var twins = Twins()
  tab = twins.tab
  wait_for_month(edit twins, 12)
  tab.click("Field notebook")
  expect tab.has_text(css(".guide"), "lasts 10 to 14 months")
  expect tab.has_text(css(".guide"), "burn 2 units a month") and tab.count(css(".families")) == 0
  expect tab.texts(css(".seasons tbody td"))[8..] == ["", ""]
  tab.click("Back to the pond")

  wait(20s)
  tab.click("Field notebook")
  seasons = tab.texts(css(".seasons tbody td"))
  expect seasons[4] == "643" and seasons[8..10] == ["12", "368"]
  expect seasons[10] == "2" and seasons[12] == "961" and seasons[18..] == ["", ""]
  expect tab.is_visible("The dry year after season 1")
  expect tab.texts(css(".families tbody td")).chunks(4).map(row => row.join(" ")) == [
    "Amber 105 18 118",
    "Rose 132 82 182",
    "Violet 120 97 190",
    "Cobalt 95 79 179",
    "Ember 103 54 154",
    "Pearl 88 38 138",
  ]
  swatch = in_row("Cobalt", css(".swatch"))
  expect tab.attribute(swatch, "style") == "background-color: rgb(42, 108, 255);"

  // The families' table needs no scrolling sideways, even on a phone.
  for (width, height) in [(1280, 1000), (390, 1800)] {
    tab.resize(width, height)
    wait(400ms)
    frame = tab.bounding_box(css(".families"))
    cells = tab.bounding_boxes(css(".families tbody td"))
    expect frame.x >= 0 and frame.x + frame.width <= F64(width)
    expect cells.size == 24 and cells.all(cell => is_inside(cell, frame))
  }
}

// ## The picture

fn area_of(tab: BrowserTab, toadlet: Toadlet) -> Int {
  colors_across(tab, toadlet.toad.at, 1, count: 15)
    .count(color => has_color_of(color, toadlet.toad.family))
}

fn looks_damp(tab: BrowserTab, toadlet: Toadlet) -> Bool {
  colors_across(tab, toadlet.toad.at, 1.4, count: 10).count(is_aqua) >= 10
}

fn is_showering(world: World) -> Bool { not world.hand.showers.this_tick().falling.is_empty() }

// In how many of 8 directions there's a gold ring around it.
fn gold_around(tab: BrowserTab, toadlet: Toadlet) -> Int {
  distances = List.filled_by(10, step => 1.5 + F32(step) / 4)
  count_around(tab, toadlet.toad.at, 8, distances, color => has_color_of(color, :amber))
}

test "the picture shows sleepers shrinking, the dead, damp burrows and the parents, until the storm" {
  set_time_limit(30m)
  var twins = Twins()
  tab = twins.tab
  wait_for_month(edit twins, 1)
  twins.wait_for(1)
  twins.look()
  (lean, doomed) = (left_at(twins.world, 45), left_at(twins.world, 35))
  at_first = area_of(tab, lean)
  expect has_color_of(color_at(tab, doomed.toad.at), doomed.toad.family)

  wait_for_month(edit twins, 11)
  twins.look()
  expect 0 < area_of(tab, lean) < at_first * 3 / 4 and not looks_damp(tab, lean)
  apart = twins.world.brood.toadlets.all.filter(
    one => room_around(twins.world, one) > 1.8 and one.toad.at.x < 127 and one.toad.at.y < 79
  )
  living = apart.filter(one => twins.world.brood.web.bodies[one.id].mass >= 40)
  dead = apart.filter(one => not living.has(one))
  expect dead.size > 5 and dead.all(one => is_ash(color_at(tab, one.toad.at)))
  expect living.all(one => has_color_of(color_at(tab, one.toad.at), one.toad.family))
  expect Family.all.all(family => living.any(one => one.toad.family == family))

  twins.hold_until(
    :rain,
    lean.toad.at,
    world => is_showering(world) and world.weather.month_age() > 0.5,
  )
  twins.wait_until(world => not is_showering(world))
  twins.look()
  far = loneliest(twins.world, id => (twins.world.brood.place_of(id) - lean.toad.at).length() > 12)
  expect twins.world.weather.months_passed() == 10
    and looks_damp(tab, lean)
    and not looks_damp(tab, far)

  wait_for_gathering(edit twins)
  twins.look()
  pairs = copy twins.world.brood.pairs

  // The whole of a ring has to be in the window.
  inland =
    twins.world.brood.toadlets.all.filter(one => 4 < one.toad.at.x < 124 and 4 < one.toad.at.y < 76)
  parents = inland.filter(one => pairs.any(pair => pair.has(one.id)))
  other = loneliest(twins.world, id => inland.any(one => one.id == id and not parents.has(one)))
  expect parents.size >= 3 and parents.all(parent => gold_around(tab, parent) >= 7)
  expect gold_around(tab, other) <= 2 and not looks_damp(tab, lean)

  twins.wait_for(24)
  twins.look()
  expect dead.count(one => is_ash(color_at(tab, one.toad.at))) <= 1
  expect living.count(one => has_color_of(color_at(tab, one.toad.at), one.toad.family)) == 0
}

fn plants_in_view(kind: Kind) -> List<Plant> {
  garden.plants()
    .filter(plant => plant.kind == kind and 2 < plant.at.x < 126 and 2 < plant.at.y < 78)
}

// How much of these plants is green, in percent.
fn greenness(tab: BrowserTab, kind: Kind) -> Int {
  colors = plants_in_view(kind)
    .flat_map(plant => colors_across(tab, plant.at, plant.radius * 0.3, count: 3))
  colors.count(color => color.g > color.r and color.g > color.b + 10) * 100 / colors.size
}

// A petal is a stronger gold or purple than any sand.
fn count_flowers(tab: BrowserTab, poppies: [Plant]) -> Int {
  poppies
    .map(poppy => color_at(tab, poppy.at + direction(0.6 - poppy.angle) * poppy.radius * 0.35))
    .count(color => color.r > color.b + 130 or color.b > color.g + 30)
}

test "the flowers fade and the bushes wither, until the storm revives them" {
  set_time_limit(30m)
  var twins = Twins()
  tab = twins.tab
  wait_for_month(edit twins, 2)
  twins.look()
  toadlets = copy twins.world.brood.toadlets.all
  poppies = plants_in_view(:poppy)
    .filter(poppy => toadlets.all(one => (one.toad.at - poppy.at).length() > 3))
  expect count_flowers(tab, poppies) > poppies.size / 2 and greenness(tab, :creosote) > 25

  wait_for_month(edit twins, 11)
  twins.look()
  expect count_flowers(tab, poppies) == 0
  expect greenness(tab, :creosote) == 0 and greenness(tab, :cactus_pad) == 0

  // The storm has just passed.
  twins.wait_for(8 + 13)
  twins.look()
  expect tab.is_visible("Season 2")
  expect greenness(tab, :creosote) > 70 and greenness(tab, :cactus_pad) > 70

  twins.wait_for(50)
  twins.look()
  expect count_flowers(tab, poppies) > poppies.size / 2
}
