// What the panels say in a season. drought.tests has the dry year, and layout.tests where they lie.
import test_tabs { becomes_true, css, wait }
import ./viewer { figure, open_pond, story }

with test_tabs

test "the panels tell a whole season's story, and account for every egg" {
  set_time_limit(10m)
  tab = open_pond()
  expect story(tab).starts_with("Thunder.")
  wait(9s)
  expect story(tab).starts_with("Six families") and figure(tab, "Eggs") == 960
  wait(11s)
  expect story(tab).starts_with("Tadpoles swirl") and figure(tab, "Grazers") > 900
  wait(30s)
  expect story(tab).starts_with("Shrimp have made") and 10 < figure(tab, "Hunters") < 100
  expect figure(tab, "Kin let go") > figure(tab, "… kin, unrecognized")
  expect becomes_true(60s, () => story(tab).starts_with("The water is falling"))
  expect figure(tab, "With legs") > figure(tab, "Toadlets")
  expect becomes_true(60s, () => story(tab).starts_with("Toadlets are leaving"))
  expect becomes_true(80s, () => story(tab).contains("made it out"))

  toadlets = figure(tab, "Toadlets")
  expect story(tab).starts_with("{toadlets} of 960")
  expect toadlets + figure(tab, "Eaten") + figure(tab, "Stranded") + figure(tab, "Starved") == 960
  expect tab.texts(css(".sizes b")).sum(text => text.to_int() else -1) == toadlets
  expect becomes_true(10s, () => tab.texts(css(".gauge span")) == ["Season 1", "0 mm deep"])
  expect becomes_true(80s, () => tab.is_visible("Season 2"))

  tab.click("Field notebook")
  cells = tab.texts(css(".seasons tbody td"))
  expect cells.size == 20 and cells[..3] == ["1", "145", "960"] and cells[4] == "{toadlets}"
  expect 35 <= (cells[5].to_int() else 0) <= 60 and cells[10] == "2"
}
