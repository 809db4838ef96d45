// One season's young. A tadpole's id is its place in `tadpoles`, and its body's place in `web`.
import random { Rng }
import shading { direction, sqrt }
import ../rules/food_web { FoodWeb }
import ./algae
import ./basin { Basin }
import ./chance
import ./crowd { Crowd }
import ./family { Family }
import ./grid { tick_seconds, ticks_per_second }
import ./mind
import ./swimming
import ./swirls { Swirls, ticks_between_steps }
import ./tadpole { Tadpole }

// `crowd` has the ones that are swimming.
pub data Brood {
  web: FoodWeb = FoodWeb.new(grid.cell_count),
  tadpoles: List<Tadpole> = [],
  swirls: Swirls = Swirls(),
  crowd: Crowd = Crowd(),
}

// A tadpole that's out of water for this long dies there.
const seconds_to_strand: F32 = 4

// Turning by this much from each egg to the next packs a clutch like the seeds of a sunflower.
const golden_angle: F32 = 2.4

// `number` counts the eggs of one clutch.
pub fn Brood.lay_egg(edit self, family: Family, number: Size, edit rng: Rng) {
  place = family.nest() + direction(F32(number) * golden_angle) * sqrt(F32(number)) * 0.36
  @web.lay_egg(Int(family), rng.below(10))
  @tadpoles.push(Tadpole {
    family,
    at: chance.near(edit rng, place, 0.25),
    quirk: chance.between(edit rng, 0, 1),
    heading: chance.angle(edit rng),
    stroke: chance.angle(edit rng),
    wait: chance.between(edit rng, 5, 7.5),
  })
}

pub fn Brood.step(edit self, tick: Size, basin: Basin, edit rng: Rng) {
  algae.step(edit @web, basin, edit rng)
  if tick % ticks_between_steps == 0 { @swirls.step(basin, @web) }

  @crowd.clear()
  for id, tadpole in @tadpoles {
    if @web.bodies[id].is_swimming() { @crowd.add(id, tadpole.at) }
  }

  for id in 0..@tadpoles.size {
    if @web.bodies[id].fate == :in_pond { @live(id, tick + id, basin, edit rng) }
  }
}

// Each tadpole has its own `clock`, so that they don't all think in the same tick.
fn Brood.live(edit self, id: Size, clock: Size, basin: Basin, edit rng: Rng) {
  @tadpoles[id].wait = max(@tadpoles[id].wait - tick_seconds, 0)
  if @web.bodies[id].stage == :egg {
    if @tadpoles[id].wait == 0 { @web.hatch(id) }
    return
  }

  if clock % ticks_between_steps == 0 { mind.think(edit self, id, basin, edit rng) }
  swimming.swim(edit @tadpoles[id], @web.bodies[id], @crowd, basin)
  if clock % ticks_per_second == 0 { @web.pass_second(id) }
  if @tadpoles[id].exposure > seconds_to_strand { @web.strand(id) }
}
