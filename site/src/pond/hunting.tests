import shading { vec2 }
import ../rules/ticks { ticks_per_second }
import ./family { Family }
import ./world { World }
import ./genes { Genes }
import ./terrain { pond_center }

// A hunter and ten small tadpoles, which are together in the middle of a full pond.
type Meeting { brood: Brood, basin: Basin, splashes: Splashes = Splashes(), rng: Rng }

fn Meeting.new(prey_family: Family) -> Meeting {
  var world = World.new(1), brood = Brood {}, rng = random.new(1)
  world.run_for(12)
  for id in 0..11 {
    family = if id == 0 { Family.rose } else { prey_family }
    brood.web.lay_egg(Int(family), 4)
    brood.web.hatch(id)
    at = pond_center + vec2(F32(id) * 0.3, 0)
    brood.tadpoles.push(tadpole.Tadpole {
      family,
      genes: Genes { appetite: 0, daring: 1 },
      quirk: 0.5,
      at,
      heading: 0,
      wait: 0,
    })
  }

  feed(edit brood, 0, shrimp: 12)
  brood.web.grow_jaws(0)
  Meeting { brood, basin: world.basin, rng }
}

fn feed(edit brood: Brood, id: Size, shrimp: Int = 1) {
  for _ in 0..shrimp {
    brood.web.add_shrimp()
    expect brood.web.catch_shrimp(id)
  }
}

// No shrimp hatch, since for them the storm has only just broken.
fn Meeting.run_for(edit self, seconds: Int) {
  for tick in 0..seconds * ticks_per_second {
    @brood.step(tick, 0, @basin, edit @splashes, edit @rng)
  }
}

fn Meeting.eaten(self) -> Int { @brood.web.bodies.count(body => body.fate == :eaten) }

test "a hunter soon eats a stranger" {
  var meeting = Meeting.new(:amber)
  meeting.run_for(10)
  expect meeting.eaten() >= 1 and meeting.brood.kin == KinTally {}
}

test "a hunter among its relatives lets them go, until it's starving" {
  var meeting = Meeting.new(:rose)
  meeting.run_for(11)
  expect meeting.eaten() == 0 and meeting.brood.kin.spared > 0
  meeting.run_for(9)
  expect meeting.eaten() == meeting.brood.kin.eaten_in_hunger == 1
}

test "a hunter that has swallowed a big tadpole gets to hunt again before it's starving" {
  var meeting = Meeting.new(:amber)
  feed(edit meeting.brood, 0, shrimp: 35)
  feed(edit meeting.brood, 1, shrimp: 29)
  bite(edit meeting.brood, 0, 1, edit meeting.splashes)
  expect meeting.brood.web.bodies[0].mass == 100 + 64
  meeting.run_for(11)
  expect meeting.brood.tadpoles[0].intent != :digesting or meeting.eaten() > 1
}
