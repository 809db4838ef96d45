// The grown toads. Thunder wakes them, and they breed and are back underground within the minute.
// They only act out the laying of a clutch, whose parents were chosen in heredity.stet.
import math { pi }
import random { Rng }
import shading { Vec2, direction, vec2 }

import ../rules/history { has_only_new_eggs }
import ./brood { Brood }
import ./chance
import ./heredity { Clutch }
import ./splashes { Splashes }
import ./terrain
import ./toad { Toad }

// The mothers begin to lay at this second of the storm, when the pond is nearly full.
const laying_time: F32 = 8
const eggs_a_tick = 2

pub type Errand = waking | going_to_water | breeding | going_home | burrowing

// A father has no eggs, and calls until his mate has laid hers.
pub data Adult {
  toad: Toad,
  is_mother: Bool,
  burrow: Vec2,
  wakes_at: F32,
  clutch: Clutch,
  laid: Size = 0,
  errand: Errand = :waking,
}

pub fn pair_of(clutch: Clutch, edit rng: Rng) -> List<Adult> {
  [Adult.new(clutch, true, edit rng), Adult.new(clutch, false, edit rng)]
}

fn Adult.new(clutch: Clutch, is_mother: Bool, edit rng: Rng) -> Adult {
  family = clutch.family

  // The two of a pair sleep apart, on the shore that's nearer to their nest.
  shoreward: F32 = if family.nest().y < terrain.pond_center.y { -pi / 2 } else { pi / 2 }
  angle = shoreward + chance.between(edit rng, 0.15, 0.8) * (if is_mother { 1 } else { -1 })
  burrow = toad.burrow_from(family.nest(), direction(angle), 4)
  sleeper = Toad {
    family,
    length: if is_mother { 5.2 } else { 4.4 },
    at: burrow,
    heading: angle + pi,
    hop_seconds: chance.between(edit rng, 0.68, 0.8),
    buried: 1,
  }

  Adult { toad: sleeper, is_mother, burrow, wakes_at: chance.between(edit rng, 0.6, 2.2), clutch }
}

pub fn Adult.is_calling(self) -> Bool { not @is_mother and @errand == :breeding }

pub fn Adult.is_gone(self) -> Bool { @errand == :burrowing and @toad.buried == 1 }

// `time` is the seconds since the storm broke.
pub fn Adult.step(edit self, time: F32, edit brood: Brood, edit splashes: Splashes, edit rng: Rng) {
  claim has_only_new_eggs(old brood.web.bodies, brood.web.bodies)

  match @errand {
    :waking => {
      if time > @wakes_at { @toad.dig(-1.2) }
      if @toad.buried == 0 { @errand = :going_to_water }
    }
    :going_to_water => {
      place = @toad.family.nest() + (if @is_mother { vec2(0, 0) } else { vec2(5.5, 1) })
      if @travel(place, edit splashes, edit rng) { @errand = :breeding }
    }
    :breeding => @breed(time, edit brood, edit splashes, edit rng)
    :going_home => if @travel(@burrow, edit splashes, edit rng) { @errand = :burrowing }
    :burrowing => @toad.dig(0.6)
  }
}

fn Adult.travel(edit self, take goal: Vec2, edit splashes: Splashes, edit rng: Rng) -> Bool {
  if @toad.hop_toward(goal, edit rng) { splashes.add(:ripple, @toad.at, 4.5) }
  @toad.has_reached(goal)
}

fn Adult.breed(edit self, time: F32, edit brood: Brood, edit splashes: Splashes, edit rng: Rng) {
  if @is_calling() and rng.chance(0.06) { splashes.add(:ripple, @toad.at, 7) }
  if time < laying_time { return }

  for _ in 0..min(eggs_a_tick, @clutch.eggs - @laid) {
    if @is_mother {
      brood.lay_egg(@clutch.family, @clutch.genes, @laid, edit rng)
    }

    @laid += 1
  }

  if @laid == @clutch.eggs { @errand = :going_home }
}
