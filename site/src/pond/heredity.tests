import shading { Vec2 }
import ./genes { Genes }
import ./tadpole { Tadpole }

fn add_toadlet(edit brood: Brood, family: Family, shrimp: Int, daring: F32) {
  id = brood.tadpoles.size
  genes = Genes { appetite: 0.5, daring }
  brood.tadpoles.push(Tadpole { family, genes, quirk: 0, at: Vec2.zero(), heading: 0, wait: 0 })
  brood.web.lay_egg(Int(family), 0)
  brood.web.hatch(id)
  for _ in 0..shrimp {
    brood.web.add_shrimp()
    _ = brood.web.catch_shrimp(id)
  }

  brood.web.start_legs(id)
  for _ in 0..16 * 30 { brood.web.pass_tick() }
  brood.web.leave(id)
}

const last = Clutch { family: :rose, genes: Genes { appetite: 0.1, daring: 0.1 }, eggs: 160 }

test "a big toadlet is likelier to become a mother, and lays more eggs" {
  var brood = Brood {}, rng = random.new(1), big_mothers = 0
  add_toadlet(edit brood, :rose, 12, 0)
  add_toadlet(edit brood, :rose, 42, 1)
  add_toadlet(edit brood, :amber, 80, 1)
  for _ in 0..400 {
    clutch = next_clutch(last, brood, edit rng)
    expect (clutch.eggs == 130 and clutch.genes.daring <= 0.5)
      or (clutch.eggs == 170 and clutch.genes.daring >= 0.5)
    if clutch.eggs == 170 { big_mothers += 1 }
  }

  // Their chances are 10 and 70, so the big one should win seven times in eight.
  expect 330 < big_mothers < 370
}

test "a family that has no toadlets still comes back" {
  var brood = Brood {}, rng = random.new(1)
  expect next_clutch(last, brood, edit rng) == Clutch { ..last, eggs: 100 }
  add_toadlet(edit brood, :amber, 20, 1)
  expect next_clutch(last, brood, edit rng) == Clutch { ..last, eggs: 100 }
}
