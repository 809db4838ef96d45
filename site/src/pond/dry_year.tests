// The dry year, in the whole world.
import ./census { Census }
import ./world { World, at_dusk }

// The world as seed 11's first month begins.
fn at_new_year() -> World {
  var world = at_dusk(11)
  world.run_for(6)
  world
}

test "left alone, 368 of seed 11's 643 toadlets last the year" {
  set_time_limit(2m)
  var world = at_new_year(), living = List<Int>()
  bodies = copy world.brood.web.bodies
  for _ in 1..=12 {
    world.run_for(2)
    living.push(world.brood.sleepers.living())
  }

  expect living == [643, 643, 643, 643, 643, 625, 606, 578, 543, 488, 428, 368]
  expect world.brood.web.bodies == bodies and Census(bodies).toadlets == 643
}
