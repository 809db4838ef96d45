import random
import shading { vec2 }
import ../pond/chance
import ../pond/grid
import ../pond/helpers { after, at_new_year }
import ../pond/world { World }
import ./card { Card }

test "nobody can be found before there are eggs" {
  expect find(:near(vec2(60, 40)), Brood {}, Basin()) is none
  expect Kind.all.all(kind => one_of(kind, Brood {}) is none)
}

// ## By a tap

fn flooded(millimeters: F32) -> Basin {
  var basin = Basin()
  for cell in 0..grid.cell_count { basin.rain_on(cell, millimeters) }
  basin
}

test "a tap on a track finds its toadlet, unless it's flooded, and one on bare sand finds nobody" {
  set_time_limit(2m)
  brood = after(100).brood
  print = brood.toadlets.prints.first_where(
    print => brood.tadpoles.all(tadpole => (tadpole.at - print.at).length() > 4)
      and brood.toadlets.all.all(toadlet => (toadlet.toad.at - print.at).length() > 4)
  ) else panic("no lone track")
  expect find(:near(print.at), brood, flooded(each(0, 19.99))) == print.id
  expect find(:near(print.at), brood, flooded(20)) is none
  expect find(:near(vec2(-10, -10)), brood, Basin()) is none
}

// The name and the mass of the one that a tap finds.
fn tapped(world: World, at: Vec2) -> (Text, Int)? {
  card = Card(try find(:near(at), world.brood, world.basin), world.brood)
  (card.name, card.mass)
}

test "a tap on a print finds its maker, and not a toadlet that's underground nearby" {
  set_time_limit(2m)
  var world = after(180, seed: 11)
  expect tapped(world, vec2(29.4, 65.5)) == ("Violet toadlet", 40)
  expect tapped(world, vec2(13.8, 29.2)) == ("Pearl toadlet", 181)

  while world.weather.months_passed() < 4 { world.step() }
  expect tapped(world, vec2(29.4, 65.5)) == ("Violet toadlet", 40)
  expect tapped(world, vec2(30.7, 68.5)) == ("Rose toadlet", 51)
}

// The eggs, tadpoles, remains, toadlets and burrows that the picture has, and whose each is.
fn animals_seen(world: World) -> List<(Size, Vec2)> {
  var seen = List<(Size, Vec2)>()
  for id, body in world.brood.web.bodies {
    if body.fate is :in_pond | :stranded | :starved { seen.push((id, world.brood.tadpoles[id].at)) }
  }

  for toadlet in world.brood.toadlets.all {
    if toadlet.toad.buried < 1 or world.weather.phase() is :dry_year | :gathering {
      seen.push((toadlet.id, toadlet.toad.at))
    }
  }

  seen
}

// Everyone that a tap may rightly find. There's more than one only if they're equally near.
fn right_answers(at: Vec2, animals: [(Size, Vec2)], prints: [(Size, Vec2)]) -> List<Size> {
  is_on_animal = animals.any(one => (one.1 - at).length() <= 1.5)
  near = (animals + prints[..if is_on_animal { 0 } else { prints.size }]).filter(
    one => (one.1 - at).length() <= 4
  )
  near
    .filter(one => near.all(other => (one.1 - at).length() <= (other.1 - at).length()))
    .map(one => one.0)
}

test "all through a season, a tap finds the nearest of what shows, and an animal under it first" {
  set_time_limit(5m)
  var world = World.new(11), rng = random.new(1)
  while world.season == 1 {
    // The rain floods some of the tracks.
    world.follow(if 155 < world.weather.age < 170 { :press(:rain, vec2(60, 40)) } else { :release })
    world.run_for(3)
    (brood, animals) = (world.brood, animals_seen(world))
    prints = brood.toadlets.prints
      .filter(print => world.basin.depth_at(print.at) < 20)
      .map(print => (print.id, print.at))

    // Most taps are near someone or its track, whether or not that shows.
    places = List.filled_by(brood.tadpoles.size, id => brood.place_of(id))
    for aims in [places, brood.toadlets.prints.map(print => print.at)] {
      for _ in 0..min(aims.size, 40) {
        at = chance.near(edit rng, aims[rng.below(aims.size)], F32([0, 2, 8][rng.below(3)]))
        right = right_answers(at, animals, prints)
        found = find(:near(at), brood, world.basin)
        expect if found is some(id) { right.has(id) } else { right.is_empty() }
      }
    }
  }
}

test "a tap finds any sleeper" {
  set_time_limit(2m)
  var world = at_new_year(11)
  world.run_for(25)
  for toadlet in world.brood.toadlets.all[..40] {
    expect find(:near(toadlet.toad.at), world.brood, world.basin) == toadlet.id
  }
}

// ## By a count

test "the Toadlets count finds a living one for as long as there is one" {
  set_time_limit(2m)
  world = at_new_year(11)
  var brood = copy world.brood
  while brood.sleepers.living() > 0 {
    found = one_of(:toadlet, brood) else panic("none found")
    expect brood.sleepers.all.get(found)?.is_alive() == true
    brood.sleepers.end_month()
  }

  expect one_of(:toadlet, brood) is not none
}
