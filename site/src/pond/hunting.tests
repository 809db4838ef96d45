import ./family { Family }
import ./tank { Tank }

// The hunter is a Rose, and has the id 0. The other ten have only just hatched.
fn hunter_among(family: Family) -> Tank {
  var tank = Tank()
  _ = tank.add(30, 0, shrimp: 12)
  for _ in 0..10 { _ = tank.add(6, 0, family: family) }
  tank
}

test "a hunter soon eats a stranger" {
  var tank = hunter_among(:amber)
  tank.run_ticks(10 * 30)
  expect tank.eaten() >= 1 and tank.brood.kin == KinTally {}
}

test "a hunter among its relatives lets them go, until it's starving" {
  var tank = hunter_among(:rose)
  tank.run_ticks(11 * 30)
  expect tank.eaten() == 0 and tank.brood.kin.spared > 0
  tank.run_ticks(9 * 30)
  expect tank.eaten() == tank.brood.kin.eaten_in_hunger == 1
}

test "a hunter that has swallowed a big tadpole gets to hunt again before it's starving" {
  var tank = hunter_among(:amber)
  tank.give_shrimp(0, 35)
  tank.give_shrimp(1, 29)
  bite(edit tank.brood, 0, 1, edit tank.splashes)
  expect tank.body(0).mass == 100 + 64
  tank.run_ticks(11 * 30)
  expect tank.brood.tadpoles[0].intent != :digesting or tank.eaten() > 1
}
