// How one season's toadlets become the next season's parents. This is where size pays off.
import random { Rng }
import ./brood { Brood }
import ./family { Family }
import ./genes
import ./parents { Clutch }

pub fn first_clutches(edit rng: Rng) -> List<Clutch> {
  var clutches = List<Clutch>()
  for family in Family.all {
    clutches.push(Clutch { family, genes: genes.wild(edit rng), eggs: 160 })
  }

  clutches
}

// The mother is one of the family's own toadlets, and the father is anyone's. Spadefoots live for
// years, so if the family has no toadlets, the old pair come back with a smaller clutch.
pub fn next_clutch(last: Clutch, brood: Brood, edit rng: Rng) -> Clutch {
  mother = survivor(brood, last.family, edit rng) else return Clutch { ..last, eggs: 100 }
  father = survivor(brood, none, edit rng) else mother
  Clutch {
    family: last.family,
    genes: brood.tadpoles[mother].genes.blended_with(brood.tadpoles[father].genes),
    eggs: min(110 + brood.web.bodies[mother].mass * 2 / 3, 190),
  }
}

// A toadlet's chance of being the one to last the dry year goes by its mass above 20 units.
fn survivor(brood: Brood, family: Family?, edit rng: Rng) -> Size? {
  chances = brood.web.bodies.map(body => {
    is_eligible = body.fate == :left and (family is none or family == Family.all[body.family])
    if is_eligible { F64(body.mass - 20) } else { 0.0 }
  })

  try rng.weighted(chances)
}
