import ./helpers { after, at_dusk, run_to_dusk }
import ./tadpole { Tadpole }
import ./weather { least_rainfall, most_rainfall }
import ./grid

test "thunder brings the toads out, and they lay in the water and go back underground" {
  var world = World.new(1)
  expect world.adults.size == 12 and world.adults.all(adult => adult.toad.buried == 1)

  world.run_for(4)
  expect world.adults.all(adult => adult.toad.buried == 0)

  world.run_for(8)
  expect world.brood.tadpoles.size == 6 * 160
  expect world.brood.tadpoles.all(egg => world.basin.is_wet(egg.at))

  world.run_for(12)
  expect world.adults.is_empty()
}

test "tadpoles swirl with their own relatives, and grow on what they stir up" {
  set_time_limit(2m)
  world = after(45)
  brood = world.brood
  var living = List<Tadpole>()
  for id, tadpole in brood.tadpoles {
    if brood.web.bodies[id].is_swimming() { living.push(tadpole) }
  }

  swirling = living.filter(tadpole => tadpole.intent == :swirling and tadpole.company > 20)
  expect swirling.size > 500
  expect swirling.all(
    tadpole => brood.swirls.all.any(
      swirl => swirl.family == tadpole.family and (swirl.center - tadpole.goal).length() < 8
    )
  )
  expect brood.web.bodies.count(body => body.mass > 12) > 500
}

test "a few catch enough shrimp to become hunters, and outgrow the rest" {
  set_time_limit(2m)
  world = after(70)
  alive = world.brood.web.bodies.filter(body => body.fate == :in_pond)
  (hunters, grazers) =
    (alive.filter(body => body.is_hunter), alive.filter(body => not body.is_hunter))
  expect 10 < hunters.size < grazers.size / 8
  expect hunters.sum(body => body.mass) / hunters.size
    > 2 * grazers.sum(body => body.mass) / grazers.size
}

test "as the pond dries, toadlets of many sizes leave it, and the mud keeps the tracks of each" {
  set_time_limit(2m)
  world = at_dusk(1)
  (bodies, toadlets) = (world.brood.web.bodies, world.brood.toadlets)
  expect bodies.all(body => body.fate != :in_pond)
  expect bodies.count(body => body.fate == :stranded) > 10

  expect toadlets.all.size == bodies.count(body => body.fate == :left) > 300
  masses = toadlets.all.map(toadlet => bodies[toadlet.id].mass)
  expect masses.min() == 30 and masses.any(mass => mass > 150)
  for toadlet in toadlets.all {
    expect toadlet.is_underground() and world.basin.ground[grid.cell_at(toadlet.toad.at)].clay < 0.6
    expect toadlets.prints.count(print => print.id == toadlet.id) >= 3
  }
}

test "the next storm wakes a new generation" {
  set_time_limit(2m)
  var world = at_dusk(2)
  (before, toadlets) = (copy world.clutches, toadlet_masses(world).size)
  world.run_for(29)
  expect world.season == 1 and world.brood.toadlets.prints.size > 1000

  world.run_for(25)
  expect world.season == 2 and world.brood.toadlets.prints.is_empty()
  expect world.brood.tadpoles.size == world.clutches.sum(clutch => clutch.eggs)
  for k in 0..6 { expect world.clutches[k].genes != before[k].genes }
  expect world.journal().map(entry => (entry.season, entry.toadlets)) == [(1, toadlets), (2, 0)]
}

test "a light storm sends out fewer and smaller toadlets than a heavy one" {
  set_time_limit(2m)
  var dry = World.new(3), wet = World.new(3)
  (dry.weather, wet.weather) = (Weather.new(least_rainfall, 12), Weather.new(most_rainfall, 12))
  run_to_dusk(edit dry)
  run_to_dusk(edit wet)
  (few, many) = (toadlet_masses(dry), toadlet_masses(wet))
  expect 100 < few.size < many.size and few[few.size / 2] < many[many.size / 2]
}

fn toadlet_masses(world: World) -> List<Size> {
  world.brood.web.bodies.filter(body => body.fate == :left).map(body => body.mass).sorted()
}

test "legs take 16 seconds, and starving takes 12 from the last meal, to the tick" {
  set_time_limit(2m)
  var world = World.new(1), fed_at = List.filled(960, 0), legs_at = List.filled(960, 0)
  var fasts = Set<Int>(), leg_times = Set<Int>()
  for tick in 0..130 * 30 {
    before = copy world.brood.web.bodies
    world.step()
    for id, was in before {
      now = world.brood.web.bodies[id]
      if now.eaten > was.eaten { fed_at[id] = tick }
      if now.stage == :legs and was.stage != :legs { legs_at[id] = tick }
      if now.is_starving() and not was.is_starving() { fasts.add(tick - fed_at[id]) }
      if now.has_finished_legs() and not was.has_finished_legs() {
        leg_times.add(tick - legs_at[id])
      }
    }
  }

  expect fasts == Set.of([12 * 30])
  expect leg_times == Set.of([16 * 30])
}

test "season 2 begins 34 seconds after the evening did, and every print is there until then" {
  set_time_limit(2m)
  var world = at_dusk(11)
  prints = copy world.brood.toadlets.prints
  for _ in 0..34 * 30 {
    expect world.season == 1 and world.brood.toadlets.prints == prints
    world.step()
  }

  expect world.season == 2 and world.brood.toadlets.prints.is_empty()
}

// Returns the ticks that it took. Adults that haven't laid yet never do.
fn skip_to_next_storm(edit world: World) -> Int {
  world.adults = []
  var season = world.season, ticks = 0
  while world.season == season {
    world.step()
    ticks += 1
  }

  ticks
}

test "the first year has 12 months, and each later one has 10 to 14" {
  set_time_limit(2m)
  var world = World.new(1), seconds = Set<Int>()
  expect skip_to_next_storm(edit world) == 34 * 30
  for _ in 0..20 { seconds.add(skip_to_next_storm(edit world) / 30) }
  expect seconds == Set.of([30, 32, 34, 36, 38])
}

test "if no toadlet leaves the pond, the year still runs, and the old pairs lay 600 eggs" {
  set_time_limit(2m)
  var world = World.new(1)
  genes = world.clutches.map(clutch => clutch.genes)
  world.weather = Weather.new(0, 12)
  run_to_dusk(edit world)
  expect world.brood.web.bodies.size == 960 and world.brood.toadlets.all.is_empty()
  expect skip_to_next_storm(edit world) == 34 * 30
  world.run_for(14)
  expect world.brood.tadpoles.size == 600 and world.clutches.map(clutch => clutch.genes) == genes
}
