import shading { vec2 }
import ./helpers { after, at_dusk, use_tool }
import ./terrain { pond_center }

test "every toadlet digs in within the grid" {
  set_time_limit(2m)
  world = at_dusk(1)
  places = world.brood.toadlets.all.map(toadlet => toadlet.toad.at)
  expect places.count(at => not (0 < at.x < 128 and 0 < at.y < 80)) == 0
}

test "tracks outlast a flood and a channel, and the next storm wipes them all" {
  set_time_limit(2m)
  var world = after(150, seed: 11)
  before = copy world.brood.toadlets.prints
  if each(false, true) {
    world.follow(:press(:spade, pond_center))
    world.follow(:move(vec2(60, 5)))
  }

  use_tool(edit world, :rain, [pond_center], seconds: 15)
  expect before.count(print => world.basin.depth_at(print.at) >= 20) > 1000

  while world.weather.phase() == :day { world.run_for(1) }
  kept = world.brood.toadlets.prints
  expect before.count(print => not kept.has(print)) == 0

  world.run_for(35)
  expect world.season == 2 and world.brood.toadlets.prints.is_empty()
}
