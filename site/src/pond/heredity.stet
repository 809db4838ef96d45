// How the survivors of a dry year become the next season's parents. This is where size pays off.
import random { Rng }
import ../rules/sleepers { Sleepers }
import ./brood { Brood }
import ./family { Family }
import ./genes { Genes }

pub const base_eggs = 100
pub const most_eggs = 190

pub data Clutch { family: Family, genes: Genes, eggs: Size }

// The parents of a family's next clutch, by their ids.
pub data Pair { family: Family, mother: Size, father: Size? = none }

pub fn Pair.has(self, id: Size) -> Bool { @mother == id or @father == id }

pub fn first_clutches(edit rng: Rng) -> List<Clutch> {
  var clutches = List<Clutch>()
  for family in Family.all {
    clutches.push(Clutch { family, genes: genes.wild(edit rng), eggs: 160 })
  }

  clutches
}

// Every parent is alive, each mother is of her own family, and no mother is a father.
pub spec fn can_breed(pairs: [Pair], sleepers: Sleepers) -> Bool {
  every pair in pairs {
    has_survived(pair.mother, sleepers)
      and sleepers.all.get(pair.mother)?.family == Int(pair.family)
      and (if pair.father is some(father) {
        has_survived(father, sleepers) and every other in pairs { other.mother != father }
      })
  }
}

spec fn has_survived(id: Size, sleepers: Sleepers) -> Bool {
  sleepers.all.get(id) is some(sleeper) and sleeper.died_in is none
}

// A family that has no survivors has no pair.
pub fn choose_pairs(sleepers: Sleepers, edit rng: Rng) -> List<Pair> {
  claim can_breed(result, sleepers)

  var pairs = List<Pair>()
  for family in Family.all {
    mother = draw_survivor(sleepers, family, [], edit rng) else continue
    pairs.push(Pair { family, mother })
  }

  mothers = pairs.map(pair => pair.mother)
  for edit pair in pairs {
    pair.father = draw_survivor(sleepers, none, mothers, edit rng)
  }

  pairs
}

// Each one's chance is in proportion to the mass that it has left.
fn draw_survivor(sleepers: Sleepers, family: Family?, taken: [Size], edit rng: Rng) -> Size? {
  claim if result is some(id) { has_survived(id, sleepers) and not taken.has(id) }
  claim if result is some(id) and family is some(own) { sleepers.all.get(id)?.family == Int(own) }

  var ids = List<Size>(), chances = List<F64>()
  for id, sleeper in sleepers.all {
    is_of_family = family is none or family.map(own => Int(own)) == sleeper.family
    if sleeper.is_alive() and is_of_family and not taken.has(id) {
      ids.push(id)
      chances.push(F64(sleeper.mass))
    }
  }

  ids[try rng.weighted(chances)]
}

// Spadefoots live for years, so if the family has no survivors, the old pair come back.
pub fn next_clutch(last: Clutch, brood: Brood) -> Clutch {
  claim result.family == last.family
  claim result.eggs == min(100 + brood.sleepers.living_in(Int(last.family)), 190)

  eggs = min(base_eggs + brood.sleepers.living_in(Int(last.family)), most_eggs)
  pair = brood.pairs.first_where(pair => pair.family == last.family)
    else return Clutch { ..last, eggs }
  (mother, father) = (brood.tadpoles[pair.mother], brood.tadpoles[pair.father else pair.mother])
  Clutch { family: last.family, genes: mother.genes.blended_with(father.genes), eggs }
}
