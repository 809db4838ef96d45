import shading { Vec2, vec2 }
import test_tabs { BrowserTab, TestColor, becomes_true, css, open_tab, wait }
import ./draw/garden
import ./pond/family { Family }
import ./pond/terrain { high_pool_center, pond_center }
import ./sight {
  color_at, colors_across, is_black, is_bronze, is_earth, is_foam, is_green, is_olive, is_pink,
  is_remains, is_track, is_water, look,
}
import ./viewer {
  card, count_button, depth_shown, figure, hold, open_pond, point_at, story, watch, zoom_out,
}

with test_tabs

// The water has left this mud within a minute of the storm.
const north_shore = vec2(52, 13)

test "a browser that has no GPU is told so" {
  tab = open_tab("/")
  expect tab.is_visible("This page needs WebGPU.")
}

// ## What the picture shows

test "the storm fills both pools, and leaves the desert dry" {
  set_time_limit(6m)
  tab = open_pond()
  wait(15s)
  look(tab)
  expect is_water(color_at(tab, pond_center)) and is_water(color_at(tab, high_pool_center))
  expect is_earth(color_at(tab, vec2(30, 8)))
}

test "cacti stand on the sand" {
  set_time_limit(6m)
  tab = open_pond()
  look(tab)
  pads = garden.plants()
    .filter(plant => plant.kind == :cactus_pad and 5 < plant.at.x < 120 and 5 < plant.at.y < 75)
  expect pads.count(pad => is_green(color_at(tab, pad.at))) > pads.size * 3 / 4 > 0
}

test "raindrops ring the high pool in the storm, and it lies calm afterward" {
  set_time_limit(6m)
  tab = open_pond()
  wait(5s)
  look(tab)
  stormy = colors_across(tab, high_pool_center, 5, count: 20).count(is_foam)
  wait(6s)
  look(tab)
  expect stormy > colors_across(tab, high_pool_center, 5, count: 20).count(is_foam) + 2
}

// At dawn a ripple is paler than the water, and bluer than a shrimp's legs.
fn count_ripples(tab: BrowserTab) -> Int {
  colors_across(tab, high_pool_center, 4, count: 33)
    .count(color => color.b > 150 and color.b > color.r + 20)
}

test "scattered shrimp ripple the calm water" {
  set_time_limit(6m)
  tab = open_pond()
  wait(15s)
  look(tab)
  calm = count_ripples(tab)
  tab.click("Shrimp")
  hold(tab, high_pool_center, 1s)
  look(tab)
  expect calm == 0 and count_ripples(tab) >= 3
}

test "a toad sits at each nest, and leaves eggs there" {
  set_time_limit(6m)
  tab = open_pond()
  wait(5s)
  look(tab)
  for family in Family.all {
    expect colors_across(tab, family.nest(), 2, count: 5).count(is_olive) >= 6
  }

  wait(5s)
  look(tab)
  for family in Family.all {
    clutch = colors_across(tab, family.nest(), 2.5, count: 8)
    expect clutch.count(is_black) >= 3 and clutch.count(is_olive) < 6
  }
}

test "soon the pond has black tadpoles and bronze hunters, and the high pool only shrimp" {
  set_time_limit(6m)
  tab = open_pond()
  wait(65s)
  look(tab)
  pond = colors_across(tab, pond_center, 14, count: 22)
  expect pond.count(is_black) > 24 and pond.count(is_bronze) >= 2
  high_pool = colors_across(tab, high_pool_center, 5, count: 12)
  expect high_pool.count(is_black) == 0 and high_pool.count(is_pink) >= 2

  // Nothing grazes there, so algae have turned its water from blue to green.
  expect high_pool.count(color => color.g > color.b + 18) > 72
}

test "toadlets hop away over the mud, which keeps their tracks once the pond has gone" {
  set_time_limit(10m)
  tab = open_pond()
  wait(65s)
  look(tab)
  expect colors_across(tab, north_shore, 2, count: 8).count(is_track) <= 4

  wait(60s)
  look(tab)
  expect colors_across(tab, pond_center, 22, count: 24).count(is_olive) >= 6

  wait(45s)
  look(tab)
  expect colors_across(tab, pond_center, 6, count: 4).all(color => not is_water(color))
  expect colors_across(tab, north_shore, 2, count: 8).count(is_track) > 10

  // The stranded lie where the western pool gave out.
  expect colors_across(tab, vec2(26.5, 45.5), 1.5, count: 5).count(is_remains) > 15
}

test "lightning brightens the sand for a moment" {
  set_time_limit(6m)
  tab = open_pond()
  var views = List<List<TestColor>>()

  // It strikes 4.6 seconds into the storm, between the first look and the second.
  for pause in [800ms, 200ms, 400ms] {
    wait(pause)
    look(tab)
    views.push(colors_across(tab, vec2(110, 70), 3, count: 4))
  }

  // A streak of rain may cross a few of the 16 places.
  for calm in [views[0], views[2]] {
    expect List.filled_by(16, k => views[1][k].r - calm[k].r).count(rise => rise >= 6) >= 13
  }
}

// ## What the viewer can do

test "the spade digs a channel that fills, and shrimp land where they're scattered" {
  set_time_limit(6m)
  tab = open_pond()
  wait(30s)
  look(tab)
  expect is_earth(color_at(tab, vec2(60, 7)))

  tab.click("Dig")
  point_at(tab, pond_center)
  tab.pointer_down()
  point_at(tab, vec2(60, 5))
  tab.pointer_up()
  wait(4s)
  look(tab)
  expect colors_across(tab, vec2(60, 7), 0.6, count: 3).count(is_water) >= 4

  before = colors_across(tab, high_pool_center, 2.5, count: 8).count(is_pink)
  tab.click("Shrimp")
  hold(tab, high_pool_center, 2s)
  look(tab)
  expect colors_across(tab, high_pool_center, 2.5, count: 8).count(is_pink) > before + 8
}

test "shrimp that are replaced leave the picture, even while the world is paused" {
  set_time_limit(6m)
  tab = open_pond()
  wait(15s)
  tab.click("Shrimp")
  hold(tab, high_pool_center, 5s)
  wait(2s)
  tab.click("Pause")
  look(tab)
  expect colors_across(tab, high_pool_center, 5, count: 12).count(is_pink) > 10

  // Each press scatters 12.
  for _ in 0..900 / 12 { hold(tab, pond_center, 0s) }
  look(tab)
  expect colors_across(tab, high_pool_center, 5, count: 12).count(is_pink) == 0
}

test "a mouse that's nudged while a finger holds the spade digs nothing" {
  set_time_limit(6m)
  tab = open_pond()
  wait(12s)
  tab.click("Dig")
  tab.finger_down(css("canvas"), 480.0, 320.0)
  point_at(tab, vec2(60, 5))
  tab.finger_up()
  wait(4s)
  look(tab)
  expect colors_across(tab, vec2(60, 7), 0.6, count: 3).count(is_water) == 0
}

test "rain darkens the sand under the pointer, and nowhere else" {
  set_time_limit(6m)
  tab = open_pond()
  wait(30s)
  look(tab)
  (near, far) = (vec2(80, 6), vec2(115, 66))
  before = (color_at(tab, near), color_at(tab, far))
  expect tab.is_visible("Press and hold to rain, and buy the tadpoles time.")
  hold(tab, near, 1s)
  expect tab.count(css(".hint")) == 0
  look(tab)
  expect color_at(tab, near).r < before.0.r - 30 and (color_at(tab, far).r - before.1.r).abs() < 10
}

test "each tap of Rain on Pause has a cloud of its own, and twenty are no darker than one" {
  set_time_limit(6m)
  tab = open_pond()
  wait(20s)
  tab.click("Pause")
  look(tab)
  places = [vec2(64, 6), vec2(3, 48), vec2(25, 72)]
  clear = places.map(at => color_at(tab, at))
  for at in places { hold(tab, at, 0s) }
  look(tab)
  cloudy = places.map(at => color_at(tab, at))
  expect every k in 0..3 { cloudy[k].r < clear[k].r - 30 }

  for k in 1..20 { hold(tab, places[0] + vec2(F32(k) / 8, 0), 0s) }
  look(tab)
  expect places.map(at => color_at(tab, at)) == cloudy
}

// ## Losing the GPU

test "the pond is still there after the GPU has been lost and found" {
  set_time_limit(6m)
  tab = open_pond()
  wait(15s)
  tab.lose_gpu()
  wait(3s)
  expect tab.is_visible("This page needs WebGPU.")
  wait(4s)
  look(tab)
  expect not tab.is_visible("This page needs WebGPU.") and is_earth(color_at(tab, vec2(30, 8)))
  expect colors_across(tab, pond_center, 14, count: 10).count(is_black) > 0
  expect colors_across(tab, vec2(24, 47), 2, count: 5).count(is_olive) < 6
}

test "a GPU that's lost and found while the tab is hidden does no harm" {
  set_time_limit(6m)
  tab = open_pond()
  wait(15s)
  tab.hide()
  tab.lose_gpu()
  wait(10s)
  tab.show()
  wait(1s)
  look(tab)
  expect is_water(color_at(tab, high_pool_center + vec2(0, 3)))
    and is_earth(color_at(tab, vec2(30, 8)))
}

// ## The panels and the controls

test "the panels tell a whole season's story, and account for every egg" {
  set_time_limit(10m)
  tab = open_pond()
  expect story(tab).starts_with("Thunder.")
  wait(9s)
  expect story(tab).starts_with("Six families") and figure(tab, "Eggs") == 960
  wait(11s)
  expect story(tab).starts_with("Tadpoles swirl") and figure(tab, "Grazers") > 900
  wait(30s)
  expect story(tab).starts_with("Shrimp have made") and 10 < figure(tab, "Hunters") < 100
  expect figure(tab, "Kin let go") > figure(tab, "… kin, unrecognized")
  expect becomes_true(60s, () => story(tab).starts_with("The water is falling"))
  expect figure(tab, "With legs") > figure(tab, "Toadlets")
  expect becomes_true(60s, () => story(tab).starts_with("Toadlets are leaving"))
  expect becomes_true(80s, () => story(tab).contains("made it out"))

  toadlets = figure(tab, "Toadlets")
  expect story(tab).starts_with("{toadlets} of 960")
  expect toadlets + figure(tab, "Eaten") + figure(tab, "Stranded") + figure(tab, "Starved") == 960
  expect tab.texts(css(".sizes b")).sum(text => text.to_int() else -1) == toadlets
  expect becomes_true(10s, () => tab.texts(css(".gauge span")) == ["Season 1", "0 mm deep"])
  expect becomes_true(80s, () => tab.is_visible("Season 2"))

  tab.click("Field notebook")
  cells = tab.texts(css(".seasons tbody td"))
  expect cells.size == 20 and cells[..3] == ["1", "145", "960"] and cells[4] == "{toadlets}"
  expect 35 <= (cells[5].to_int() else 0) <= 60 and cells[10] == "2"
}

test "the water falls by 2 mm a second, three times as fast on Fast, and not at all on Pause" {
  set_time_limit(6m)
  tab = open_pond()
  wait(30s)
  before = depth_shown(tab)
  tab.click("Pause")
  wait(5s)
  expect depth_shown(tab) == before
  tab.click("Pause")
  wait(5s)
  expect 9 <= before - depth_shown(tab) <= 11
  tab.set_frame_rate(20)
  tab.click("Fast")
  wait(5s)
  expect 36 <= before - depth_shown(tab) <= 41
}

fn is_mostly_water(tab: BrowserTab, at: Vec2) -> Bool {
  colors_across(tab, at, 3, count: 3).count(is_water) >= 5
}

// The places here are those of the window, as they would be with no zoom.
test "a pinch zooms in, a drag with Watch moves the picture, and the wheel zooms back out" {
  set_time_limit(6m)
  tab = open_pond()
  wait(20s)
  for finger in 1..=2 {
    tab.finger_down(css("canvas"), 896.0, 204.0 + 40.0 * F64(finger), finger: finger)
  }

  for finger in 1..=2 {
    tab.finger_move(css("canvas"), 896.0, -96.0 + 240.0 * F64(finger), finger: finger)
  }

  for finger in 1..=2 { tab.finger_up(finger: finger) }
  look(tab)
  expect is_mostly_water(tab, vec2(96, 33)) and not is_mostly_water(tab, vec2(30, 33))

  tab.click("Watch")
  point_at(tab, high_pool_center)
  tab.pointer_down()
  point_at(tab, vec2(50, 33))
  tab.pointer_up()
  look(tab)
  expect is_mostly_water(tab, vec2(30, 33))

  zoom_out(tab)
  look(tab)
  expect is_mostly_water(tab, high_pool_center) and is_earth(color_at(tab, vec2(96, 33)))
}

// The camera closes in on it, and the world then stops so that it's exactly in the middle.
fn follow(tab: BrowserTab, label: Str) -> List<TestColor> {
  tab.click("Pause")
  tab.click(count_button(label))
  wait(3s)
  look(tab)
  tab.click("Pause")
  colors_across(tab, vec2(64, 40), 0.6, count: 4)
}

test "the camera follows a grazer, a hunter and a toadlet, and the card describes each" {
  set_time_limit(10m)
  tab = open_pond()
  wait(50s)
  expect follow(tab, "Grazers").count(is_black) >= 10
  expect card(tab).contains(" grazer | ") and card(tab).contains("more water. It would settle for")

  // The ripple from its last meal may hide part of it.
  expect follow(tab, "Hunters").count(is_bronze) >= 6
  expect card(tab).contains(" hunter | ") and figure(tab, "Shrimp caught") >= 5

  wait(65s)
  expect follow(tab, "Toadlets").count(is_olive) >= 4
  expect card(tab).contains(" toadlet | Hopping") and figure(tab, "Mass") >= 30

  tab.click("Stop watching")
  expect card(tab) == ""
}

test "a tadpole that has chosen legs is seen to grow them" {
  set_time_limit(6m)
  tab = open_pond()
  wait(50s)
  expect becomes_true(40s, () => figure(tab, "With legs") > 0)
  _ = follow(tab, "With legs")
  expect becomes_true(20s, () => card(tab).contains("Its legs need 4 s"))
  tab.click("Pause")
  wait(2s)
  look(tab)
  expect colors_across(tab, vec2(64, 40), 6, count: 14).count(is_olive) >= 5
}

test "a tap with Watch picks out the egg under the pointer" {
  set_time_limit(6m)
  tab = open_pond()
  wait(10s)
  watch(tab, Family.violet.nest())
  expect card(tab) == "Violet egg | About to hatch." and figure(tab, "Mass") == 0
}

test "keys choose tools and open the notebook, and the world waits while it's open" {
  set_time_limit(6m)
  tab = open_pond()
  tab.press("3")
  expect tab.texts(css("[aria-pressed=true]")) == ["Dig"]
  tab.press("n")
  expect tab.has_text(css(".guide"), "Legs need a mass of 30, take 16 seconds")
  wait(20s)
  tab.click("Back to the pond")
  expect story(tab).starts_with("Thunder.")
}

fn pressed(tab: BrowserTab) -> Text {
  ["Rain", "Shrimp", "Dig", "Watch", "Pause", "Fast"]
    .filter(name => tab.attribute(name, "aria-pressed") == "true")
    .join(", ")
}

test "a key that's held down works its button just once" {
  set_time_limit(6m)
  tab = open_pond()
  for key in ["2", "3", "4", "1", "f", "p"] {
    before = pressed(tab)
    tab.key_down(key)
    once = pressed(tab)
    tab.key_repeat(key)
    expect pressed(tab) == once and once != before
    tab.key_up(key)
  }
}
