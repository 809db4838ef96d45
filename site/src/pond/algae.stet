// The film of algae on the bottom, which grows under water and withers in the air.
import random { Rng }
import ../rules/food_web { FoodWeb }
import ./basin { Basin, swimming_depth }
import ./grid

// A cell has room for this many units.
pub const thickest = 8

// Only some cells are tended in each tick, so each has its turn about every five seconds.
const cells_a_tick = 70

pub fn step(edit web: FoodWeb, basin: Basin, edit rng: Rng) {
  for _ in 0..cells_a_tick {
    cell = rng.below(grid.cell_count)
    if basin.depth(cell) < swimming_depth {
      for _ in 0..3 { web.wither(cell) }
      continue
    }

    for _ in 0..3 { web.settle(cell) }
    if web.patches[cell].settled + web.patches[cell].afloat < thickest { web.grow_algae(cell) }
  }
}

// The chance that a tadpole stirs up a unit each time that it tries. Many tails that beat together
// lift far more for each tadpole than one does alone.
pub fn stirring_chance(company: Size) -> F64 { 0.03 + 0.27 * F64(min(company, 30)) / 30.0 }
