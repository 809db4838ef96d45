// The dry year, in the whole world.
import random
import shading { Vec2, vec2 }
import ./census { Census }
import ./family { Family }
import ./hand { Tool }
import ./helpers { after, any_gesture, at_dusk, at_new_year, run_ticks, use_tool }
import ./showers { Sky }
import ./toadlets { Toadlet }
import ./world { World }

test "left alone, 368 of seed 11's 643 toadlets last the year" {
  set_time_limit(2m)
  var world = at_new_year(11), living = List<Int>()
  bodies = copy world.brood.web.bodies
  for _ in 1..=12 {
    world.run_for(2)
    living.push(world.brood.sleepers.living())
  }

  expect living == [643, 643, 643, 643, 643, 625, 606, 578, 543, 488, 428, 368]
  expect world.brood.web.bodies == bodies and Census(bodies).toadlets == 643
}

test "rain that's held into the year is rain in that year, but a shower that fades into it isn't" {
  set_time_limit(2m)
  var world = at_dusk(11)
  world.follow(:press(:rain, vec2(60, 40)))
  run_ticks(edit world, 6 * 30 - 1)
  expect not has_had_shower(world.weather, world.hand.showers)

  is_held = each(true, false)
  if not is_held { world.follow(:release) }
  run_ticks(edit world, 10)
  expect world.weather.phase() == :dry_year and world.hand.showers.this_tick().falling.size == 1
  expect has_had_shower(world.weather, world.hand.showers) == is_held

  for tool in [Tool.shrimp, :spade] { world.follow(:press(tool, vec2(60, 40))) }
  world.run_for(20)
  expect has_had_shower(world.weather, world.hand.showers) == is_held
}

test "a shower is the year's if it's still held as the year begins, however soon it's let go" {
  set_time_limit(2m)
  var start = at_dusk(11)
  start.follow(:press(:rain, vec2(60, 40)))
  run_ticks(edit start, 6 * 30 - 1)
  for ticks_held in [0, 1] {
    var world = copy start
    run_ticks(edit world, ticks_held)
    world.follow(:release)
    run_ticks(edit world, 1 - ticks_held)
    while world.weather.phase() == :dry_year {
      expect has_had_shower(world.weather, world.hand.showers) == (ticks_held == 1)
      world.step()
    }
  }
}

// ## The next generation

fn eggs_by_family(world: World) -> List<Int> {
  Family.all.map(family => world.brood.tadpoles.count(egg => egg.family == family))
}

test "the parents are chosen once, as the storm gathers, and seed 11's survivors lay 961 eggs" {
  set_time_limit(2m)
  var world = at_new_year(11)
  run_ticks(edit world, 24 * 30 - 1)
  expect world.brood.pairs.is_empty()
  world.step()
  pairs = copy world.brood.pairs
  expect pairs.map(pair => pair.family) == Family.all and pairs.all(pair => pair.father is not none)
  expect Family.all.map(family => world.brood.sleepers.living_in(Int(family)))
    == [18, 82, 97, 79, 54, 38]

  run_ticks(edit world, 4 * 30 - 1)
  expect world.brood.pairs == pairs
  tadpoles = copy world.brood.tadpoles
  world.step()
  for pair in pairs {
    (mother, father) = (tadpoles[pair.mother], tadpoles[pair.father else pair.mother])
    expect world.adults[2 * Int(pair.family)].clutch.genes
      == mother.genes.blended_with(father.genes)
  }

  world.run_for(14)
  expect eggs_by_family(world) == [118, 182, 190, 179, 154, 138]
  expect world.brood.sleepers.all.is_empty() and world.brood.pairs.is_empty()
}

test "half a minute of rain on seed 11's pond fills every one of the next clutches" {
  set_time_limit(2m)
  var world = after(60, seed: 11)
  use_tool(edit world, :rain, [vec2(60, 40)], seconds: 30)
  while world.weather.phase() != :gathering { world.step() }
  expect Census(world.brood.web.bodies).toadlets == 658 and world.brood.sleepers.living() == 654
  world.run_for(18)
  expect eggs_by_family(world) == List.filled(6, 190)
}

test "the journal only gives a year once it's over, and keeps the last one's families until then" {
  set_time_limit(2m)
  var world = at_new_year(11)
  run_ticks(edit world, 24 * 30 - 1)
  expect years(world) == [(none, none)] and world.last_year.is_empty()
  world.step()
  first = copy world.last_year
  expect years(world) == [(12, 368)] and first.size == 6

  world.run_for(4)
  while world.weather.phase() != :gathering {
    expect years(world) == [(12, 368), (none, none)] and world.last_year == first
    world.run_for(1)
  }

  expect world.last_year.all(outcome => outcome.season == 2)
  expect years(world)[1]
    == (world.weather.months_passed(), world.last_year.sum(outcome => outcome.survivors))
}

fn years(world: World) -> List<(Int?, Int?)> {
  world.journal().map(entry => (entry.months, entry.survivors))
}

// ## Rain

fn burned(world: World, toadlet: Toadlet) -> Int {
  world.brood.sleepers.all.get(toadlet.id)?.burned else panic("it isn't asleep")
}

fn burrow_near(world: World, at: Vec2) -> Toadlet {
  world.brood.toadlets.all.min_by(toadlet => (toadlet.toad.at - at).length().bits())
    else panic("nobody left the pond")
}

const north_shore = vec2(60, 6)
const far_away = vec2(60, 40)

test "a tap damps a burrow 7.5 cells away and not one 8.5 away, at the edge too, for one month" {
  set_time_limit(2m)
  start = at_new_year(11)
  (inland, at_edge) = (burrow_near(start, north_shore), burrow_near(start, vec2(1, 65)))
  expect at_edge.toad.at.x < 1.5
  for toadlet in [inland, at_edge] {
    for (away, units) in [
      (vec2(0, 7.5), 1), (vec2(0, 8.5), 2), (vec2(-7.5, 0), 1), (vec2(0, 0), 1),
    ] {
      var world = copy start
      world.step()
      use_tool(edit world, :rain, [toadlet.toad.at + away])
      run_ticks(edit world, 59)
      expect burned(world, toadlet) == units
      run_ticks(edit world, 60)
      expect burned(world, toadlet) == units + 2
    }
  }
}

test "three quick taps damp the 88 burrows under all three, and no others" {
  set_time_limit(2m)
  var world = at_new_year(11)
  world.run_for(4)
  (places, ticks_between) = ([vec2(64, 6), vec2(3, 48), vec2(25, 72)], each(0, 10))
  for at in places {
    use_tool(edit world, :rain, [at])
    run_ticks(edit world, ticks_between)
  }

  run_ticks(edit world, 30 - ticks_between)
  toadlets = copy world.brood.toadlets.all
  under = toadlets.filter(one => places.any(at => (one.toad.at - at).length() <= 8))
  damp = toadlets.filter(one => world.brood.sleepers.all.get(one.id)?.is_damp() == true)
  expect damp.size == 88 and damp == under

  run_ticks(edit world, 30 - 2 * ticks_between)
  expect toadlets.all(one => burned(world, one) == 4 + (if under.has(one) { 1 } else { 2 }))
}

// What it has burned after two months, if the shower is over it in these ticks of them.
fn burned_with_rain(start: World, is_overhead: fn(Int) -> Bool) -> Int {
  var world = copy start
  toadlet = burrow_near(world, north_shore)
  world.follow(:press(:rain, far_away))
  for tick in 0..120 {
    world.follow(:move(if is_overhead(tick) { toadlet.toad.at } else { far_away }))
    world.step()
  }

  burned(world, toadlet)
}

test "it takes 15 ticks of rain to damp a burrow, in all, and within one month" {
  set_time_limit(2m)
  start = at_new_year(11)
  expect burned_with_rain(start, tick => tick < 14) == 4
  expect burned_with_rain(start, tick => tick < 15) == 3
  expect burned_with_rain(start, tick => tick < 8 or 40 <= tick < 47) == 3
  expect burned_with_rain(start, tick => 45 <= tick < 60) == 3
  expect burned_with_rain(start, tick => 46 <= tick < 74) == 4
  expect burned_with_rain(start, tick => 45 <= tick < 75) == 2
}

test "the evening's rain damps no burrow for the first month" {
  set_time_limit(2m)
  var world = at_dusk(11)
  toadlet = burrow_near(world, north_shore)
  world.follow(:press(:rain, toadlet.toad.at))
  run_ticks(edit world, 6 * 30 + 14)
  world.follow(:move(far_away))
  run_ticks(edit world, 46)
  expect burned(world, toadlet) == 2
}

test "the rain that a finger catches up on counts, as a mouse's would have" {
  set_time_limit(2m)
  var world = at_new_year(11)
  toadlet = burrow_near(world, north_shore)
  run_ticks(edit world, 5)
  world.follow(:press(:rain, toadlet.toad.at))
  for ticks_ago in reverse 0..5 { world.follow(:linger(ticks_ago)) }
  run_ticks(edit world, 10)
  world.follow(:move(far_away))
  run_ticks(edit world, 45)
  expect burned(world, toadlet) == 1
}

test "standing water, shrimp and the spade neither help nor harm a sleeper" {
  set_time_limit(2m)
  var left_alone = at_dusk(11), meddled = copy left_alone
  at = burrow_near(meddled, north_shore).toad.at
  meddled.follow(:press(:spade, at))
  meddled.follow(:press(:rain, at))
  meddled.run_for(4)
  meddled.follow(:press(:shrimp, at))
  meddled.run_for(6)
  expect meddled.basin.is_wet(at) and meddled.brood.web.shrimp > 0
  meddled.follow(:press(:spade, at))
  meddled.follow(:move(far_away))
  meddled.run_for(20)
  left_alone.run_for(30)
  expect meddled.brood.sleepers == left_alone.brood.sleepers
}

// ## A plain model

// It keeps its own clock and writes out its own numbers, and has a sky of its own.
data Burrow { id: Size, at: Vec2, mass: Int, rain_ticks: Int = 0, died_in: Int? = none }

fn count_rain(edit burrows: List<Burrow>, sky: Sky, counted: Sky = Sky {}) {
  for edit burrow in burrows {
    if sky.weight_at(burrow.at) > 0 and counted.weight_at(burrow.at) == 0 { burrow.rain_ticks += 1 }
  }
}

fn end_month(edit burrows: List<Burrow>, month: Int) {
  for edit burrow in burrows {
    if burrow.died_in is none {
      burrow.mass -= if burrow.rain_ticks >= 15 { 1 } else { 2 }
      if burrow.mass < 20 { burrow.died_in = month }
    }

    burrow.rain_ticks = 0
  }
}

test "in every tick of the year, whatever the viewer does, the sleepers agree with a plain model" {
  set_time_limit(5m)
  seed = each(1, 2, 3)
  var world = at_dusk(seed), rng = random.new(seed), sky = Sky {}
  bodies = copy world.brood.web.bodies
  var burrows = world.brood.toadlets.all.map(toadlet => Burrow {
    id: toadlet.id,
    at: toadlet.toad.at,
    mass: bodies[toadlet.id].mass,
  })

  for tick in 1..34 * 30 {
    is_in_year = 6 * 30 < tick <= 30 * 30
    if rng.chance(0.15) {
      gesture = any_gesture(edit rng)
      world.follow(gesture)
      sky.follow(gesture)
      if is_in_year and gesture is :linger(_) {
        count_rain(edit burrows, sky, counted: Sky { ..sky, held: none })
      }
    }

    world.step()
    sky.tick += 1
    if is_in_year { count_rain(edit burrows, sky) }
    if is_in_year and tick % 60 == 0 { end_month(edit burrows, tick / 60 - 3) }
    if tick < 6 * 30 { continue }

    expect world.brood.sleepers.all.size == burrows.size
    for burrow in burrows {
      sleeper = world.brood.sleepers.all.get(burrow.id) else panic("it isn't asleep")
      expect sleeper.mass == burrow.mass and sleeper.died_in == burrow.died_in
      expect sleeper.is_damp() == (burrow.rain_ticks >= 15)
    }
  }

  expect world.brood.pairs.size == 6
  expect burrows.all(
    burrow => burrow.died_in is none or not world.brood.pairs.any(pair => pair.has(burrow.id))
  )

  // A year with no deaths or no rain would agree too.
  expect burrows.any(burrow => burrow.died_in is not none)
  expect burrows.any(burrow => (bodies[burrow.id].mass - burrow.mass) % 2 == 1)
}
