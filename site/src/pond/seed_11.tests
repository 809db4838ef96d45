// Whole seasons of one seed, figure by figure. The world has one stream of random numbers, so
// almost any change to what it does, or to the order that it does things in, shows here.
import shading { vec2 }
import ./census { Census }
import ./helpers { after, at_dusk, at_new_year, use_tool }
import ./world { World }

// How many have left, been eaten, been stranded and starved.
fn fates(world: World) -> (Int, Int, Int, Int) {
  census = Census(world.brood.web.bodies)
  (census.toadlets, census.eaten, census.stranded, census.starved)
}

// Runs until the next storm gathers, and returns the survivors and the year's months.
fn finish_year(edit world: World) -> (Int, Int) {
  while world.weather.phase() != :gathering { world.step() }
  (world.brood.sleepers.living(), world.weather.months_passed())
}

test "left alone, the first season's day lasts 5,569 ticks, and 643 toadlets leave the pond" {
  set_time_limit(2m)
  world = at_dusk(11)
  web = world.brood.web
  expect world.tick == 5569 and (web.supplied, web.spoiled) == (62_477, 26_068)
  expect web.bodies.sum(body => body.mass) == 41_935 and world.brood.toadlets.prints.size == 11_924
  expect fates(world) == (643, 255, 61, 1)
}

test "left alone, 491 survive the second dry year, and 237 the third" {
  set_time_limit(5m)
  var world = World.new(11)
  for (season, eggs, ends, year) in [
    (2, 961, (563, 350, 44, 4), (491, 10)), (3, 1043, (581, 257, 204, 1), (237, 13)),
  ] {
    while world.season < season { world.step() }
    expect finish_year(edit world) == year
    expect world.brood.web.bodies.size == eggs and fates(world) == ends
  }
}

test "with some shrimp, a channel and a shower, 628 leave the pond and 459 survive the year" {
  set_time_limit(2m)
  var world = after(20, seed: 11)
  use_tool(edit world, :shrimp, [vec2(24, 48)], seconds: 5)
  world.run_for(15)
  use_tool(edit world, :spade, [vec2(112, 33), vec2(84, 39)])
  world.run_for(60)
  use_tool(edit world, :rain, [vec2(60, 40)], seconds: 5)
  expect finish_year(edit world) == (459, 12) and fates(world) == (628, 286, 43, 3)
}

test "the next storm clears away the dry year's 211 shrimp, though their water still stands" {
  set_time_limit(2m)
  var world = at_new_year(11), shrimp = 0
  use_tool(edit world, :rain, [vec2(60, 40)], seconds: 20)
  use_tool(edit world, :shrimp, [vec2(60, 40)], seconds: 6)
  while world.season == 1 {
    shrimp = world.brood.web.shrimp
    world.step()
  }

  expect shrimp == 211 and world.brood.web.shrimp == 0 and world.brood.shoal.all.is_empty()
  expect world.basin.depth_at(vec2(60, 40)).round() == 179
}
