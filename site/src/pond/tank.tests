// A few tadpoles of a test's own making, in the middle of a full pond that has nothing else to eat.
import random { Rng }
import shading { vec2 }
import ../rules/body { Body }
import ./basin { Basin }
import ./brood { Brood }
import ./family { Family }
import ./genes { Genes }
import ./helpers { after }
import ./splashes { Splashes }
import ./tadpole { Tadpole }
import ./terrain { pond_center }

pub data Tank {
  basin: Basin,
  brood: Brood = Brood {},
  splashes: Splashes = Splashes(),
  rng: Rng = random.new(1),
  tick: Size = 0,
}

pub fn Tank.new() -> Tank { Tank { basin: after(12).basin } }

// It's a hunter if it has had five shrimp. The rest of its mass is its yolk and algae. They all
// have the same scent, so relatives recognize each other.
pub fn Tank.add(
  edit self,
  mass: Int,
  appetite: F32,
  shrimp: Int = 0,
  family: Family = :rose,
) -> Size {
  id = @brood.tadpoles.size
  @brood.web.lay_egg(Int(family), 4)
  @brood.web.hatch(id)
  @give_shrimp(id, shrimp)
  edit web = @brood.web
  while web.bodies[id].mass < mass {
    web.grow_algae(0)
    web.stir(0)
    web.graze(id, 0)
  }

  web.grow_jaws(id)
  @brood.tadpoles.push(Tadpole {
    family,
    genes: Genes { appetite, daring: 1 },
    quirk: 0.5,
    at: pond_center + vec2(F32(id) * 0.3, 0),
    heading: 0,
    wait: 0,
  })

  id
}

// It has caught them at once, with no help from Feed.
pub fn Tank.give_shrimp(edit self, id: Size, count: Int) {
  for _ in 0..count {
    @brood.web.add_shrimp()
    expect @brood.web.catch_shrimp(id)
  }
}

// No shrimp hatch, since for them the storm has only just broken.
pub fn Tank.run_ticks(edit self, count: Int) {
  for _ in 0..count {
    @tick += 1
    @brood.step(@tick, 0, @basin, edit @splashes, edit @rng)
  }
}

pub fn Tank.body(self, id: Size) -> Body { @brood.web.bodies[id] }

// Its mass, and the shrimp that it has caught.
pub fn Tank.figures(self, id: Size) -> (Int, Int) { (@body(id).mass, @body(id).shrimp_caught) }

pub fn Tank.eaten(self) -> Int { @brood.web.bodies.count(body => body.fate == :eaten) }
