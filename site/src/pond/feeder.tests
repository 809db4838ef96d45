import ./helpers { after, run_ticks }
import ./tadpole { Intent }
import ./tank { Tank }
import ./terrain { high_pool_center, pond_center }
import ./world { World }

test "a grazer eats what it's fed, whatever it's doing, and a keen hunter beside it gains nothing" {
  var tank = Tank()
  (hunter, grazer) = (tank.add(24, 1, shrimp: 5), tank.add(12, 0.2))
  swimming = each(5, 900)
  for _ in 0..swimming {
    tank.brood.shoal.scatter(high_pool_center, edit tank.brood.web, tank.basin, edit tank.rng)
  }

  tank.brood.tadpoles[grazer].head_for(each(Intent.swirling, :fleeing), pond_center, seconds: 1)
  tank.brood.feeder.offer(grazer)
  tank.run_ticks(15)
  expect tank.figures(grazer) == (14, 1) and tank.figures(hunter) == (24, 5)
  expect tank.brood.shoal.all.size == tank.brood.web.shrimp == swimming
}

test "five feeds make a hunter of a grazer that has a taste for meat, but not of one that hasn't" {
  var tank = Tank()
  (mild, keen) = (tank.add(12, 0.2), tank.add(12, 0.7))
  for _ in 0..5 {
    expect not tank.body(keen).is_hunter
    for id in [mild, keen] { tank.brood.feeder.offer(id) }
    tank.run_ticks(30)
  }

  expect tank.figures(mild) == (22, 5) and tank.figures(keen) == (22, 5)
  expect not tank.body(mild).is_hunter and tank.body(keen).is_hunter
}

test "a starving hunter that's fed burns nothing, and lets its relatives go, for 12 seconds" {
  var tank = Tank()
  hunter = tank.add(26, 1, shrimp: 5)
  tank.run_ticks(13 * 30)

  // It has just burned a unit, and set off after some relatives.
  for _ in 0..10 { _ = tank.add(12, 0) }
  tank.brood.tadpoles[hunter].head_for(:desperate, pond_center)
  expect tank.body(hunter).mass == 24 and tank.body(hunter).is_starving()

  tank.brood.feeder.offer(hunter)
  for _ in 0..12 * 30 {
    tank.run_ticks(1)
    expect tank.body(hunter).mass == 26 and tank.brood.tadpoles[hunter].intent != :desperate
  }

  expect tank.brood.kin.spared > 0 and tank.brood.web.bodies.all(body => body.fate == :in_pond)
  tank.run_ticks(1)
  expect tank.body(hunter).burned == 3
}

test "a hunter that's digesting eats what it's fed, and goes on digesting" {
  var tank = Tank()
  hunter = tank.add(24, 1, shrimp: 5)
  tank.brood.tadpoles[hunter].head_for(:digesting, pond_center, seconds: 5)
  tank.brood.feeder.offer(hunter)
  tank.run_ticks(15)
  expect tank.figures(hunter) == (26, 6) and tank.brood.tadpoles[hunter].intent == :digesting
}

test "presses that wait together all count, once each, for their own tadpoles" {
  var tank = Tank()
  (first, second, other) = (tank.add(12, 0.2), tank.add(12, 0.2), tank.add(12, 0.2))
  for id in [first, first, first, second] { tank.brood.feeder.offer(id) }
  tank.run_ticks(30)
  expect [first, second, other].map(id => tank.figures(id)) == [(18, 3), (14, 1), (12, 0)]
}

// ## In the whole world

test "feeding an egg, one with legs, a toadlet or the dead changes nothing, then or later" {
  set_time_limit(2m)
  var fed = after(each(12, 150), seed: 11)
  var left_alone = copy fed, presses = 0
  for id, body in left_alone.brood.web.bodies {
    if body.stage != :tadpole or body.fate != :in_pond {
      fed.feed(id)
      presses += 1
    }
  }

  fed.run_for(10)
  left_alone.run_for(10)
  expect presses > 800 and fed.brood.web == left_alone.brood.web
}

test "a grazer that's fed a thousand times at once eats them all, leaves the pond and lasts the year" {
  set_time_limit(2m)
  var world = after(30, seed: 11)
  id = each(0, 300, 700)
  before = copy world.brood.web.bodies[id]
  for _ in 0..1000 { world.feed(id) }
  world.step()
  expect world.brood.web.bodies[id].shrimp_caught == before.shrimp_caught + 1000

  while world.weather.phase() != :gathering {
    world.run_for(1)
    at = world.brood.place_of(id)
    expect 0 < at.x < 128 and 0 < at.y < 80 and world.weather.age < 300
  }

  expect world.brood.sleepers.all.get(id)?.is_alive() == true
}

// Tadpole 602 has no mass left after 1,514 ticks, and its next unit is due in the 1,516th.
pub fn after_feeding_602(ticks: Int) -> World {
  var world = World.new(11)
  run_ticks(edit world, ticks)
  body = copy world.brood.web.bodies[602]
  expect body.is_growing() and not body.is_hunter and body.mass == 0
  for _ in 0..5 { world.feed(602) }
  world.run_for(1)
  world
}

test "Feed saves a tadpole that has no mass, unless a unit is due in the very next tick" {
  set_time_limit(2m)
  saved = after_feeding_602(1514).brood.web.bodies[602]
  expect saved.fate == :in_pond and saved.is_hunter and saved.mass == 12
  lost = after_feeding_602(1515).brood.web.bodies[602]
  expect lost.fate == :starved and lost.mass == 0
}
