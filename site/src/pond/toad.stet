// How a toad gets about, whether it's an adult or a toadlet.
import math { tau }
import random { Rng }
import shading { Vec2, direction, saturate, vec2 }
import ./chance
import ./family { Family }
import ./grid { tick_seconds }
import ./terrain

// A toad is in the air for this share of each hop, and sits for the rest.
pub const airborne_share: F32 = 0.45

// It has arrived when it's within this many cells of where it was going.
const near_enough: F32 = 1

// `hop` runs from 0.0 to 1.0 through each hop, which carries it `stride` cells. `buried` runs from
// 0.0 on top of the ground to 1.0 out of sight. `veer` is the angle by which it is straying.
pub data Toad {
  family: Family,
  length: F32,
  at: Vec2,
  heading: F32,
  hop_seconds: F32,
  hop: F32 = airborne_share,
  stride: F32 = 0,
  veer: F32 = 0,
  buried: F32 = 0,
}

pub fn Toad.is_airborne(self) -> Bool { @hop < airborne_share }

pub fn Toad.velocity(self) -> Vec2 {
  direction(@heading) * (if @is_airborne() { @stride / (airborne_share * @hop_seconds) } else { 0 })
}

pub fn Toad.has_reached(self, goal: Vec2) -> Bool {
  not @is_airborne() and (goal - @at).length() < near_enough
}

// Moves on by one tick, and returns whether it has just landed.
pub fn Toad.hop_toward(edit self, goal: Vec2, edit rng: Rng) -> Bool {
  was_airborne = @is_airborne()
  @at += @velocity() * tick_seconds
  @hop += tick_seconds / @hop_seconds
  if @hop >= 1 {
    way = goal - @at
    @hop = 0
    @veer = (@veer + chance.between(edit rng, -0.16, 0.16)).clamp(-0.6, 0.6)
    @heading = way.y.atan2(way.x) + @veer + chance.between(edit rng, -0.08, 0.08)
    @stride = min(way.length(), @length * chance.between(edit rng, 0.95, 1.25))
  }

  was_airborne and not @is_airborne()
}

// It digs down with the spades on its heels, or climbs out if `speed` is negative.
pub fn Toad.dig(edit self, speed: F32) { @buried = saturate(@buried + speed * tick_seconds) }

// A toad can only burrow in sand. This is the first that it finds, `beyond` cells past the clay, or
// else just inside the grid's edge, so that every burrow is on the map.
pub fn burrow_from(start: Vec2, way: Vec2, beyond: F32) -> Vec2 {
  var at = start
  while not is_amid_sand(at) or terrain.clay_at(at - way * beyond) > 0.1 { at += way }
  margin = vec2(1, 1) * near_enough
  at.max(margin).min(grid.size - margin)
}

// A toad may stop short of its burrow, on any side.
fn is_amid_sand(at: Vec2) -> Bool {
  every eighth in 0..8 {
    terrain.clay_at(at + direction(F32(eighth) * tau / 8) * near_enough) <= 0.1
  }
}
