// Where the desert's plants and stones stand. They're only scenery, and never move.
import math { tau }
import random { Rng }
import shading { Vec2, direction, mix, noise, vec2 }
import ../pond/grid
import ../pond/terrain

pub type Kind = stone | poppy | grass | cactus_pad | barrel_cactus | agave | creosote

// `seed` runs from 0.0 to 1.0, and makes each one a little different.
pub data Plant { kind: Kind, at: Vec2, radius: F32, angle: F32, seed: F32 }

// The camera sees beyond the grid, so the garden is larger. They have the same center.
pub const size = vec2(208, 160)
const top_left = (grid.size - size) / 2

// It's sown in plots, which lie side by side and are as tall as it is.
data Plot { left: F32, width: F32 }

// The middle plot is all that a window shows, but for a close-up of the map's edge.
const middle_width: F32 = 160
const side_width = (size.x - middle_width) / 2

// The plots draw on one stream of random numbers, and a large plant keeps clear of earlier ones. So
// their order decides where every plant stands, and today's picture depends on it.
const plots = [
  Plot { left: top_left.x + side_width, width: middle_width },
  Plot { left: top_left.x, width: side_width },
  Plot { left: top_left.x + side_width + middle_width, width: side_width },
]

// It tries this many places for each cell of a plot's width. Not all of them get a plant.
const small_tries: F32 = 16.25
const large_tries: F32 = 2.625

// They're in order from the lowest to the tallest, which is the order to draw them in.
pub fn plants() -> List<Plant> {
  var rng = random.new(5), plants = List<Plant>(), taken = List<Vec2>()
  for plot in plots {
    for _ in 0..(small_tries * plot.width).to_int_clamped() {
      scatter_small(edit plants, plot.anywhere(edit rng), edit rng)
    }

    for _ in 0..(large_tries * plot.width).to_int_clamped() {
      at = plot.anywhere(edit rng)
      if is_open_sand(at, margin: 3.5) and taken.all(other => (other - at).length() > 8.5) {
        taken.push(at)
        add_large(edit plants, at, edit rng)
      }
    }
  }

  plants.sorted_by(plant => Int(plant.kind))
}

fn Plot.anywhere(self, edit rng: Rng) -> Vec2 {
  (x, y) = rng.float32_pair()
  vec2(@left, top_left.y) + vec2(@width, size.y) * vec2(x, y)
}

fn is_open_sand(at: Vec2, margin: F32) -> Bool {
  [vec2(1, 0), vec2(0, 1), vec2(-1, 0), vec2(0, -1)].all(
    way => terrain.clay_at(at + way * margin) < 0.1
  )
}

fn plant(kind: Kind, at: Vec2, least: F32, most: F32, edit rng: Rng) -> Plant {
  (growth, seed) = rng.float32_pair()
  Plant { kind, at, radius: mix(least, most, growth * growth), angle: seed * 9 * tau, seed }
}

// Poppies and gravel each come in drifts.
fn scatter_small(edit plants: List<Plant>, at: Vec2, edit rng: Rng) {
  if not is_open_sand(at, margin: 0.5) { return }

  drift = noise(at * 0.11 + 3)
  if drift > 0.6 {
    plants.push(plant(:poppy, at, 0.5, 0.85, edit rng))
    plants.push(plant(:poppy, at + direction(at.x * 9) * 1.2, 0.4, 0.7, edit rng))
  } else if drift < 0.4 {
    plants.push(plant(:stone, at, 0.22, 0.8, edit rng))
  } else if rng.chance(0.16) {
    plants.push(plant(:grass, at, 1.2, 2.2, edit rng))
  }
}

fn add_large(edit plants: List<Plant>, at: Vec2, edit rng: Rng) {
  match rng.below(9) {
    0..=2 => plants.push(plant(:creosote, at, 3.6, 5.8, edit rng))
    3..=4 => plants.push(plant(:agave, at, 3, 4.6, edit rng))
    5 => add_clump(edit plants, plant(:barrel_cactus, at, 1.5, 2.1, edit rng), edit rng)
    6 => add_clump(edit plants, plant(:stone, at, 1.8, 3.2, edit rng), edit rng)
    else => add_prickly_pear(edit plants, at, edit rng)
  }
}

fn add_clump(edit plants: List<Plant>, largest: Plant, edit rng: Rng) {
  for k in 0..2 {
    at = largest.at + direction(largest.angle + F32(k) * 1.4) * largest.radius * 1.35
    plants.push(plant(largest.kind, at, largest.radius * 0.45, largest.radius * 0.7, edit rng))
  }

  plants.push(largest)
}

// Each branch is a chain of pads, which grow out of one another's tips.
fn add_prickly_pear(edit plants: List<Plant>, root: Vec2, edit rng: Rng) {
  for branch in 0..5 {
    var base = root, angle = root.x + F32(branch) * tau / 5
    for _ in 0..rng.between(1, 2) {
      pad = plant(:cactus_pad, base, 1.15, 1.6, edit rng)
      angle += (pad.seed - 0.5) * 1.3
      plants.push(Plant { ..pad, at: base + direction(angle) * pad.radius * 0.75, angle })
      base += direction(angle) * pad.radius * 1.45
    }
  }
}

// A toad hops over these, and under the rest.
pub fn Plant.is_low(self) -> Bool { @kind is :stone | :poppy | :grass }

test "nothing stands in the pond" {
  expect plants().size > 500 and plants().all(plant => terrain.clay_at(plant.at) < 0.9)
}
