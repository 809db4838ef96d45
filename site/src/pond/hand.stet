// What the viewer can do to the pond: rain on it, scatter shrimp in it, and dig channels.
import random { Rng }
import shading { Vec2, saturate, vec2 }
import ./basin { Basin }
import ./brood { Brood }
import ./chance
import ./grid { tick_seconds }
import ./splashes { Splashes }
import ./terrain

pub type Tool = rain | shrimp | spade

// `linger` does a tick's work with the tool at once, to make up for a tick that it missed.
pub type Gesture = press(Tool, Vec2) | move(Vec2) | linger | release

// A shower brings about three times what the sun takes from a full pond.
pub const shower_radius: F32 = 8
const shower_millimeters: F32 = 2.6

// A channel is cut this many millimeters below the lowest ground that the spade has crossed.
const spade_depth: F32 = 70

// `tool` is none while nothing is pressed. `shower` falls from 1.0 once the rain is let go, so that
// even a tap brings some. `bed` is the height of the channel that's being dug.
pub type Hand {
  pub readonly shower_at: Vec2 = Vec2.zero(),
  pub readonly shower: F32 = 0,
  tool: Tool? = none,
  at: Vec2 = Vec2.zero(),
  bed: F32 = 0,
}

pub fn Hand.new() -> Hand { Hand {} }

pub fn Hand.follow(
  edit self,
  gesture: Gesture,
  edit basin: Basin,
  edit brood: Brood,
  edit splashes: Splashes,
  edit rng: Rng,
) {
  match gesture {
    :press(tool, at) => {
      (@tool, @at, @bed) = (tool, at, basin.bed_at(at) else terrain.height_at(at))
      if tool == :shrimp { @scatter_shrimp(12, basin, edit brood, edit rng) }
      @move_to(at, edit basin)
    }
    :move(at) => @move_to(at, edit basin)
    :linger => @step(edit basin, edit brood, edit splashes, edit rng)
    :release => @tool = none
  }
}

fn Hand.move_to(edit self, to: Vec2, edit basin: Basin) {
  if @tool == :rain { (@shower_at, @shower) = (to, 1) }
  if @tool == :spade { @dig(to, edit basin) }
  @at = to
}

// The bed never rises along a stroke, so water can run the whole length of it. A stroke that
// begins in a channel starts from that one's bed.
fn Hand.dig(edit self, to: Vec2, edit basin: Basin) {
  cuts = ((to - @at).length() * 2).to_int_clamped(1, 1000)
  for cut in 1..=cuts {
    at = @at.mix(to, F32(cut) / F32(cuts))
    @bed = min(@bed, terrain.height_at(at) - spade_depth)
    if is_within_reach(at) { basin.dig(at, @bed) }
  }
}

// The tools keep clear of the grid's rim, which would drain a channel.
fn is_within_reach(at: Vec2) -> Bool { 4 < at.x < grid.size.x - 4 and 4 < at.y < grid.size.y - 4 }

fn Hand.scatter_shrimp(self, count: Int, basin: Basin, edit brood: Brood, edit rng: Rng) {
  for _ in 0..count {
    brood.shoal.scatter(chance.near(edit rng, @at, 3.5), edit brood.web, basin, edit rng)
  }
}

pub fn Hand.step(
  edit self,
  edit basin: Basin,
  edit brood: Brood,
  edit splashes: Splashes,
  edit rng: Rng,
) {
  if @tool == :shrimp {
    @scatter_shrimp(1, basin, edit brood, edit rng)
    if rng.chance(0.3) { splashes.add(:ripple, chance.near(edit rng, @at, 3.5), 1.8) }
  }

  if @tool != :rain { @shower = saturate(@shower - tick_seconds) }
  if @shower == 0 { return }

  for cell in grid.cells_near(@shower_at, shower_radius) {
    if is_within_reach(grid.center_of(cell)) { basin.rain_on(cell, shower_millimeters * @shower) }
  }

  for _ in 0..(@shower * 5).to_int_clamped() {
    splashes.add(:raindrop, chance.near(edit rng, @shower_at, shower_radius), 2.2)
  }
}

// A shower that has been let go, and is only fading, doesn't count.
pub fn Hand.is_holding_rain(self) -> Bool { @tool == :rain }

// The water stays clear of the grid's rim, but the shower doesn't.
pub fn Hand.is_showering(self, at: Vec2) -> Bool {
  @shower > 0 and (at - @shower_at).length() <= shower_radius
}
