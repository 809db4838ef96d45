// Helpers for the pond's tests, which bring a world to some moment and use the tools on it.
import random { Rng }
import shading { Vec2 }
import ./chance
import ./hand { Gesture, Tool }
import ./terrain { pond_center }
import ./world { World }

// ## Time

pub fn after(seconds: Int, seed: Int = 1) -> World {
  var world = World.new(seed)
  world.run_for(seconds)
  world
}

pub fn run_ticks(edit world: World, ticks: Int) {
  for _ in 0..ticks { world.step() }
}

// It stops in the tick that the last toadlet digs in.
pub fn run_to_dusk(edit world: World) {
  while not world.is_season_over() {
    world.step()
    expect world.weather.age < 240
  }
}

pub fn at_dusk(seed: Int) -> World {
  var world = World.new(seed)
  run_to_dusk(edit world)
  world
}

// The world as its first dry year begins.
pub fn at_new_year(seed: Int) -> World {
  var world = at_dusk(seed)
  world.run_for(6)
  world
}

// ## The tools

// Presses at the path's first place, drags through the rest, and lets go `seconds` later.
pub fn use_tool(edit world: World, tool: Tool, path: [Vec2], seconds: Int = 0) {
  world.follow(:press(tool, path[0]))
  for at in path[1..] { world.follow(:move(at)) }
  world.run_for(seconds)
  world.follow(:release)
}

// A place may be well outside the grid, as it is when a drag leaves the window.
pub fn any_gesture(edit rng: Rng) -> Gesture {
  at = chance.near(edit rng, pond_center, if rng.chance(0.2) { 150 } else { 45 })
  match rng.below(5) {
    0 => :press(Tool.all[rng.below(3)], at)
    1 => :move(at)
    2 => :linger(0)
    else => :release
  }
}
