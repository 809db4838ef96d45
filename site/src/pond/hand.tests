import shading { vec2 }
import ../rules/body { Body }
import ./helpers { after, any_gesture, use_tool }
import ./terrain { high_pool_center, pond_center }
import ./world { World }

fn count(world: World, is_counted: fn(Body) -> Bool) -> Int {
  world.brood.web.bodies.count(is_counted)
}

test "rain raises the pond, and tadpoles put off their legs, but none takes them back" {
  set_time_limit(2m)
  var left_alone = after(95), rained_on = copy left_alone
  legs_before = count(left_alone, body => body.stage == :legs)
  left_alone.run_for(15)
  use_tool(edit rained_on, :rain, [pond_center], seconds: 15)
  expect rained_on.basin.depth_at(pond_center) > left_alone.basin.depth_at(pond_center) + 60
  new_legs = count(rained_on, body => body.stage == :legs) - legs_before
  expect legs_before > 0
  expect 0 <= new_legs < (count(left_alone, body => body.stage == :legs) - legs_before) / 2
}

test "twenty taps of Rain in one place, on Pause, bring just as much water as one" {
  set_time_limit(2m)
  var once = after(40, seed: 11), often = copy once
  before = once.basin.water.fallen
  use_tool(edit once, :rain, [pond_center])
  for _ in 0..20 { use_tool(edit often, :rain, [pond_center]) }
  once.run_for(2)
  often.run_for(2)
  expect often.basin.water == once.basin.water and once.basin.water.fallen > before
}

test "shrimp make more hunters" {
  set_time_limit(2m)
  var left_alone = after(20), fed = copy left_alone
  left_alone.run_for(30)
  use_tool(edit fed, :shrimp, [pond_center], seconds: 30)
  expect count(fed, body => body.is_hunter) > count(left_alone, body => body.is_hunter) * 3 / 2
}

test "shrimp can't be put on dry land" {
  var world = World.new(1)
  use_tool(edit world, :shrimp, [vec2(10, 10)], seconds: 1)
  expect world.brood.web.shrimp == 0
}

// The pond's tadpoles eat none in the high pool, so the map is full after this.
fn after_filling_high_pool() -> World {
  var world = after(20, seed: 11)
  use_tool(edit world, :shrimp, [high_pool_center], seconds: 30)
  expect world.brood.web.shrimp == 900
  world
}

test "shrimp still arrive in the pond once the high pool has all that the map can hold" {
  set_time_limit(2m)
  var world = after_filling_high_pool()
  use_tool(edit world, :shrimp, [pond_center], seconds: 3)
  arrived = world.brood.shoal.all.count(
    shrimp => not shrimp.is_gone and shrimp.age < 3.01 and (shrimp.at - pond_center).length() < 9
  )
  expect arrived >= 60 and world.brood.web.shrimp <= 900
}

test "on a full map, each shrimp that's replaced spoils 2 units, and dry sand replaces none" {
  set_time_limit(2m)
  var world = after_filling_high_pool()
  before = copy world.brood
  world.follow(:press(:shrimp, vec2(10, 10)))
  expect world.brood.shoal.all == before.shoal.all and world.brood.web == before.web

  world.follow(:press(:shrimp, pond_center))
  expect world.brood.web.shrimp == 900 and world.brood.web.spoiled == before.web.spoiled + 12 * 2
}

test "a channel drains the high pool into the pond, and the next storms silt it up" {
  set_time_limit(2m)
  var left_alone = after(70), dug = copy left_alone
  use_tool(edit dug, :spade, [high_pool_center, vec2(80, 40)])
  left_alone.run_for(25)
  dug.run_for(25)
  expect dug.basin.depth_at(high_pool_center + vec2(0, 5))
    == 0
    < left_alone.basin.depth_at(high_pool_center + vec2(0, 5))
  expect dug.basin.depth_at(pond_center) > left_alone.basin.depth_at(pond_center) + 5

  cut = grid.cell_at(vec2(98, 36))
  depth_of_cut = left_alone.basin.height(cut) - dug.basin.height(cut)
  dug.run_for(140)
  expect 0 < left_alone.basin.height(cut) - dug.basin.height(cut) < depth_of_cut * 0.6
}

test "a channel drains the high pool however many strokes it's dug in, from either end" {
  set_time_limit(2m)
  var world = after(40, seed: 11)
  (high, low) = (vec2(112, 33), vec2(84, 39))
  (from, to, strokes) = each((high, low, 1), (high, low, 2), (high, low, 4), (low, high, 2))
  for k in 0..strokes {
    use_tool(edit world, :spade, [k, k + 1].map(end => from.mix(to, F32(end) / F32(strokes))))
  }

  world.run_for(30)
  expect world.basin.depth_at(vec2(112, 37)) == 0 and world.basin.depth_at(pond_center) > 172
}

test "twenty taps of the spade dig no deeper than one" {
  at = each(vec2(56, 6), vec2(98, 36))
  var once = World.new(11)
  use_tool(edit once, :spade, [at])
  var often = copy once
  for _ in 1..20 { use_tool(edit often, :spade, [at]) }
  expect often.basin.ground == once.basin.ground and once.basin.ground != Basin().ground
}

// This is anywhere that the spade reaches.
fn place(spot: (u8, u8)) -> Vec2 { vec2(5, 5) + vec2(F32(spot.0) * 118, F32(spot.1) * 70) / 255 }

// The spade is lifted and put back at each place of the path that says true.
fn expect_one_channel(start: (u8, u8), path: [((u8, u8), Bool)]) {
  var whole = World.new(1), broken = copy whole
  whole.follow(:press(:spade, place(start)))
  broken.follow(:press(:spade, place(start)))
  for (to, is_lifted) in path {
    whole.follow(:move(place(to)))
    broken.follow(:move(place(to)))

    // A move's last cut can miss its end by a rounding error, so the whole stroke rests there too.
    if is_lifted {
      whole.follow(:move(place(to)))
      broken.follow(:release)
      broken.follow(:press(:spade, place(to)))
    }
  }

  expect broken.basin.ground == whole.basin.ground
}

test "wherever the spade is lifted and put back, it digs just what one stroke would have" (
  start: (u8, u8),
  path: List<((u8, u8), Bool)>,
) {
  expect_one_channel(start, path)
}

// Its last pass lowers the bed by less than the micrometer that the ground is measured in.
test "a stroke that has doubled back goes on from the lowest of its passes" {
  there_and_back: List<((u8, u8), Bool)> = [
    ((183, 245), false), ((78, 74), false), ((183, 245), false),
  ]
  expect_one_channel((0, 0), there_and_back + [((76, 73), true), ((0, 0), false)])
}

fn height_at(world: World, at: Vec2) -> F32 { world.basin.height(grid.cell_at(at)) }

// The first channel climbs out of the high pool, and so is level, and far deeper than a fresh cut.
test "a stroke from anywhere in a channel has its depth, and one from beside it starts afresh" (
  along: u8,
  aside: i8,
) {
  var world = World.new(1)
  use_tool(edit world, :spade, [high_pool_center, vec2(112, 12)])
  (bed, away) = (height_at(world, vec2(112, 14)), F32(aside) / 20)
  at = grid.center_of(grid.cell_at(vec2(112 + away, 13 + F32(along) / 50)))
  fresh = terrain.height_at(at) - 70
  expect bed < fresh - 100

  is_in_channel = height_at(world, at) < Basin().height(grid.cell_at(at))
  use_tool(edit world, :spade, [at])
  expect is_in_channel == ((at.x - 112).abs() < 3)
  expect height_at(world, at).is_near(if is_in_channel { bed } else { fresh }, 0.01)
}

test "a stroke from a channel that a storm has silted up goes on at the depth that's left" {
  var world = World.new(1)
  (end, beyond) = (vec2(112.5, 14.5), vec2(106.5, 14.5))
  use_tool(edit world, :spade, [high_pool_center, end])
  dug = height_at(world, end)
  world.run_for(13)
  silted = height_at(world, end)
  use_tool(edit world, :spade, [end, beyond])
  expect silted > dug + 100 and height_at(world, beyond).is_near(silted, 1)
}

test "the high pool can overflow, but its water and its shrimp don't go on beyond the grid" {
  set_time_limit(2m)
  var world = after(15)
  use_tool(edit world, :rain, [high_pool_center], seconds: 25)
  expect world.basin.is_wet(vec2(124.5, 33))
  expect not world.basin.is_wet(vec2(140, 33))
  expect world.brood.shoal.all.all(shrimp => shrimp.at.x < 128)
}

test "whatever the viewer does, the animals on show are the ones that the rules count" {
  set_time_limit(3m)
  seed = each(1, 2, 3)
  var world = World.new(seed), rng = random.new(seed)
  for _ in 0..240 {
    world.follow(any_gesture(edit rng))
    world.run_for(1)
    brood = world.brood
    expect brood.shoal.all.count(shrimp => not shrimp.is_gone) == brood.web.shrimp
    expect brood.toadlets.all.size == count(world, body => body.fate == :left)
    expect brood.tadpoles.size == brood.web.bodies.size
    expect brood.tadpoles.all(tadpole => 0 < tadpole.at.x < 128 and 0 < tadpole.at.y < 80)
  }
}
