// What fingers do. The same seed and the same waits give the same picture, to the last pixel, so
// anything that a tool does to the ground, the water or the animals shows as a difference.
import shading { vec2 }
import test_tabs { BrowserTab, TestColor, wait }
import ./page/seeds { Seeds }
import ./pond/terrain { pond_center }
import ./twin { FixedSeed }
import ./viewer { colors_across, finger_down, finger_move, is_black, look, open_pond, zoom_out }

with test_tabs, Seeds = FixedSeed { seed: 11 }

// The water has left it by 100 seconds.
const dry_clay = vec2(56, 17)

fn picture(tab: BrowserTab) -> List<TestColor> {
  look(tab)
  colors_across(tab, dry_clay, 3, count: 5) + colors_across(tab, pond_center, 18, count: 10)
}

// Pinches with each tool in turn, and returns the picture before, zoomed in, and zoomed out again.
fn pinch_at_100_seconds(tools: [Str]) -> List<List<TestColor>> {
  tab = open_pond()
  wait(96400ms)
  var pictures: List<List<TestColor>> = [picture(tab)]
  for tool in tools {
    tab.click(tool)
    finger_down(tab, dry_clay)
    wait(50ms)
    finger_down(tab, dry_clay + vec2(4, 0), finger: 2)
    finger_move(tab, dry_clay - vec2(10, 0))
    finger_move(tab, dry_clay + vec2(14, 0), finger: 2)
    for finger in 1..=2 { tab.finger_up(finger: finger) }
    pictures.push(picture(tab))
    zoom_out(tab)
  }

  pictures.push(picture(tab))
  tab.close()
  pictures
}

test "a pinch with any tool only zooms, just as it does with Watch" {
  set_time_limit(10m)
  watched = pinch_at_100_seconds(["Watch", "Watch", "Watch"])
  with_tools = pinch_at_100_seconds(["Rain", "Shrimp", "Dig"])
  for k, colors in with_tools { expect colors == watched[k] }

  // Once it has zoomed in, the mud has taken the pond's place in the window.
  expect with_tools.map(colors => colors.any(is_black)) == [true, false, false, false, true]
}
