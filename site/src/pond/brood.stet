// One season's young. A tadpole's id is its place in `tadpoles`, and its body's place in `web`.
import random { Rng }
import shading { Vec2, direction, sqrt }
import ../rules/food_web { FoodWeb }
import ../rules/history { has_had_offers, has_had_turns, is_next_tick, is_same_tick }
import ../rules/sleepers { Sleepers }
import ../rules/ticks { ticks_per_second }
import ./algae
import ./basin { Basin }
import ./chance
import ./crowd { Crowd }
import ./family { Family }
import ./feeder { Feeder }
import ./gauge { Gauge }
import ./genes { Genes }
import ./grid { cell_at, tick_seconds }
import ./heredity { Pair }
import ./hunting { KinTally }
import ./mind
import ./shrimp { Shoal }
import ./splashes { Splashes }
import ./swimming
import ./swirls { Swirls, ticks_between_steps }
import ./tadpole { Tadpole, toadlet_length }
import ./toadlets { Toadlets }

// `crowd` has the ones that are swimming. `pairs` is empty until the next storm gathers.
pub data Brood {
  web: FoodWeb = FoodWeb.new(grid.cell_count),
  tadpoles: List<Tadpole> = [],
  swirls: Swirls = Swirls(),
  crowd: Crowd = Crowd(),
  shoal: Shoal = Shoal(),
  feeder: Feeder = Feeder(),
  kin: KinTally = KinTally {},
  toadlets: Toadlets = Toadlets(),
  sleepers: Sleepers = Sleepers([]),
  pairs: List<Pair> = [],
}

// A tadpole that's out of water for this long dies there.
const seconds_to_strand: F32 = 4

// Turning by this much from each egg to the next packs a clutch like the seeds of a sunflower.
const golden_angle: F32 = 2.4

// `number` counts the eggs of one clutch.
pub fn Brood.lay_egg(edit self, family: Family, genes: Genes, number: Size, edit rng: Rng) {
  // The family that the viewer sees is the one that a hunter tastes.
  claim @tadpoles.last()?.family == family and @web.bodies.last()?.family == Int(family)

  place = family.nest() + direction(F32(number) * golden_angle) * sqrt(F32(number)) * 0.36
  @web.lay_egg(Int(family), rng.below(10))
  @tadpoles.push(Tadpole {
    family,
    at: chance.near(edit rng, place, 0.25),
    genes: genes.varied(edit rng),
    quirk: chance.between(edit rng, 0, 1),
    heading: chance.angle(edit rng),
    stroke: chance.angle(edit rng),
    wait: chance.between(edit rng, 6, 8),
  })
}

// Where it is, in the water or on land, or where it will be in `lead` seconds.
pub fn Brood.place_of(self, id: Size, lead: F32 = 0) -> Vec2 {
  tadpole = @tadpoles[id]
  if @web.bodies[id].fate == :in_pond { return tadpole.at + tadpole.velocity * lead }
  toadlet = @toadlets.find(id) else return tadpole.at
  toadlet.toad.at + toadlet.toad.velocity() * lead
}

// `time` is the seconds since the storm broke.
pub fn Brood.step(
  edit self,
  tick: Size,
  time: F32,
  basin: Basin,
  edit splashes: Splashes,
  edit rng: Rng,
) {
  claim is_next_tick(old @web.bodies, @web.bodies)
  claim has_had_offers(old @web.bodies, @web.bodies, old @feeder.offers)
  claim @feeder.offers.is_empty()

  @web.pass_tick()
  @feeder.serve(edit @web, edit @tadpoles)
  algae.step(edit @web, basin, edit rng)
  if tick % ticks_between_steps == 0 { @swirls.step(basin, @web) }

  @shoal.hatch(time, edit @web, basin, edit rng)
  @shoal.step(edit @web, basin, edit rng)

  @toadlets.step(basin, edit splashes, edit rng)

  @crowd.clear()
  for id, tadpole in @tadpoles {
    if @web.bodies[id].is_swimming() { @crowd.add(id, tadpole.at) }
  }

  spec before_turns = @web.bodies
  for id in 0..@tadpoles.size {
    invariant has_had_turns(before_turns, @web.bodies, 0, id)

    if @web.bodies[id].fate == :in_pond { @live(id, tick + id, basin, edit splashes, edit rng) }
  }
}

// Each tadpole has its own `clock`, so that they don't all think in the same tick.
fn Brood.live(
  edit self,
  id: Size,
  clock: Size,
  basin: Basin,
  edit splashes: Splashes,
  edit rng: Rng,
) {
  claim is_same_tick(old @web.bodies, @web.bodies)
  claim has_had_turns(old @web.bodies, @web.bodies, id, id + 1)

  // Nothing that a tadpole does brings food into the pond.
  claim @web.supplied == old @web.supplied

  @tadpoles[id].wait = max(@tadpoles[id].wait - tick_seconds, 0)
  if @web.bodies[id].stage == :egg {
    if @tadpoles[id].wait == 0 { @hatch(id, basin) }
    return
  }

  if clock % ticks_between_steps == 0 { mind.think(edit self, id, basin, edit splashes, edit rng) }
  if @web.bodies[id].is_hunter {
    @tadpoles[id].jaws = min(@tadpoles[id].jaws + tick_seconds / 2, 1)
  }

  swimming.swim(edit @tadpoles[id], @web.bodies[id], @crowd, basin)
  if clock % ticks_per_second == 0 { @feel_the_water(id, basin) }
  if @tadpoles[id].exposure > 0 { @meet_the_air(id, basin, edit rng) }
}

fn Brood.hatch(edit self, id: Size, basin: Basin) {
  cell = cell_at(@tadpoles[id].at)
  @web.hatch(id)
  @tadpoles[id].gauge = Gauge.new(basin.height(cell), basin.depth(cell))
}

fn Brood.feel_the_water(edit self, id: Size, basin: Basin) {
  cell = cell_at(@tadpoles[id].at)
  @tadpoles[id].gauge.feel(basin.height(cell), basin.depth(cell))
}

// Out of water, it hops away if its legs are ready, and otherwise hasn't long to live.
fn Brood.meet_the_air(edit self, id: Size, basin: Basin, edit rng: Rng) {
  @web.leave(id)
  if @web.bodies[id].fate == :left {
    @toadlets.add(id, @tadpoles[id], toadlet_length(@web.bodies[id]), basin, edit rng)
  } else if @tadpoles[id].exposure > seconds_to_strand {
    @web.strand(id)
  }
}
