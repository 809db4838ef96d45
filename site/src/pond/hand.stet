// What the viewer can do to the pond: rain on it, scatter shrimp in it, and dig channels.
import random { Rng }
import shading { Vec2 }
import ./basin { Basin }
import ./brood { Brood }
import ./chance
import ./grid
import ./showers { ShowerRain, Showers, shower_radius }
import ./splashes { Splashes }
import ./terrain

pub type Tool = rain | shrimp | spade

// `linger` does a tick's work with the tool at once, to make up for a tick that it missed.
// The latest tick was 0 ticks ago.
pub type Gesture = press(Tool, Vec2) | move(Vec2) | linger(ticks_ago: Size) | release

// A shower brings about three times what the sun takes from a full pond.
const shower_millimeters: F32 = 2.6

// A channel is cut this many millimeters below the lowest ground that the spade has crossed.
const spade_depth: F32 = 70

// `tool` is none while nothing is pressed. `bed` is the height of the channel that's being dug.
pub type Hand {
  pub readonly showers: Showers = Showers(),
  tool: Tool? = none,
  at: Vec2 = Vec2.zero(),
  bed: F32 = 0,
}

pub fn Hand.new() -> Hand { Hand {} }

// Returns the rain that the gesture brought, which is none unless it made up for a tick.
pub fn Hand.follow(
  edit self,
  gesture: Gesture,
  edit basin: Basin,
  edit brood: Brood,
  edit splashes: Splashes,
  edit rng: Rng,
) -> ShowerRain {
  match gesture {
    :press(tool, at) => {
      @showers.let_go()
      (@tool, @at, @bed) = (tool, at, basin.bed_at(at) else terrain.height_at(at))
      if tool == :shrimp { @scatter_shrimp(12, basin, edit brood, edit rng) }
      @move_to(at, edit basin)
    }
    :move(at) => @move_to(at, edit basin)
    :linger(ticks_ago) => {
      rain = @showers.missed_tick(ticks_ago)
      @work(rain, edit basin, edit brood, edit splashes, edit rng)
      return rain
    }
    :release => {
      @showers.let_go()
      @tool = none
    }
  }

  ShowerRain {}
}

fn Hand.move_to(edit self, to: Vec2, edit basin: Basin) {
  if @tool == :rain { @showers.hold(to) }
  if @tool == :spade { @dig(to, edit basin) }
  @at = to
}

// The bed never rises along a stroke, so water can run the whole length of it. A stroke that
// begins in a channel starts from that one's bed.
fn Hand.dig(edit self, to: Vec2, edit basin: Basin) {
  cuts = ((to - @at).length() * 2).to_int_clamped(1, 1000)
  for cut in 1..=cuts {
    at = @at.mix(to, F32(cut) / F32(cuts))
    @bed = min(@bed, terrain.height_at(at) - spade_depth)
    if is_within_reach(at) { basin.dig(at, @bed) }
  }
}

// The tools keep clear of the grid's rim, which would drain a channel.
fn is_within_reach(at: Vec2) -> Bool { 4 < at.x < grid.size.x - 4 and 4 < at.y < grid.size.y - 4 }

fn Hand.scatter_shrimp(self, count: Int, basin: Basin, edit brood: Brood, edit rng: Rng) {
  for _ in 0..count {
    brood.shoal.scatter(chance.near(edit rng, @at, 3.5), edit brood.web, basin, edit rng)
  }
}

// Returns the rain that fell.
pub fn Hand.step(
  edit self,
  edit basin: Basin,
  edit brood: Brood,
  edit splashes: Splashes,
  edit rng: Rng,
) -> ShowerRain {
  @showers.step()
  rain = @showers.this_tick()
  @work(rain, edit basin, edit brood, edit splashes, edit rng)
  rain
}

fn Hand.work(
  self,
  rain: ShowerRain,
  edit basin: Basin,
  edit brood: Brood,
  edit splashes: Splashes,
  edit rng: Rng,
) {
  if @tool == :shrimp {
    @scatter_shrimp(1, basin, edit brood, edit rng)
    if rng.chance(0.3) { splashes.add(:ripple, chance.near(edit rng, @at, 3.5), 1.8) }
  }

  // The water stays clear of the grid's rim, but a shower doesn't.
  for cell, share in rain.shares() {
    if is_within_reach(grid.center_of(cell)) { basin.rain_on(cell, shower_millimeters * share) }
  }

  for shower in rain.falling {
    for _ in 0..(shower.strength * 5).to_int_clamped() {
      splashes.add(:raindrop, chance.near(edit rng, shower.at, shower_radius), 2.2)
    }
  }
}
