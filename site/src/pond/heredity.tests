import shading { Vec2 }
import ../rules/sleepers { toadlet }
import ./tadpole { Tadpole }

const old_genes = Genes { appetite: 0.1, daring: 0.1 }

fn genes_of(id: Size) -> Genes { Genes { appetite: F32(id) / 8, daring: 1 - F32(id) / 4 } }

// Each toadlet has a family and a mass on leaving, and burns 24 units if it lasts the year.
fn after_year(toadlets: [(Family, Size)]) -> Brood {
  var brood = Brood {
    sleepers: Sleepers(toadlets.map(((family, mass)) => toadlet(mass, family: Int(family)))),
  }

  for id, (family, _) in toadlets {
    brood.tadpoles.push(Tadpole {
      family,
      genes: genes_of(id),
      quirk: 0,
      at: Vec2.zero(),
      heading: 0,
      wait: 0,
    })
  }

  for _ in 1..=12 { brood.sleepers.end_month() }
  brood
}

fn clutches_of(take brood: Brood) -> List<Clutch> {
  var rng = random.new(1)
  brood.pairs = choose_pairs(brood.sleepers, edit rng)
  Family.all.map(family => next_clutch(Clutch { family, genes: old_genes, eggs: 160 }, brood))
}

test "a survivor's chance of being a parent goes by the mass that it has left" {
  brood = after_year([(:rose, 44), (:rose, 84), (:rose, 43), (:amber, 44), (:amber, 44)])
  var rng = random.new(1), big_mothers = 0, big_fathers = 0
  for _ in 0..4000 {
    [amber, rose] = choose_pairs(brood.sleepers, edit rng) else panic("two families have survivors")
    expect amber.mother is 3 | 4 and rose.mother is 0 | 1
    if rose.mother == 1 { big_mothers += 1 }
    if amber.father == 1 { big_fathers += 1 }
  }

  // They have 20 and 60 left, so the big one wins three times in four. By their masses on leaving,
  // it would be about two in three.
  expect 2900 < big_mothers < 3100
  expect 680 < big_fathers < 820
}

test "a father is no mother, may be of any family, and may father several clutches" {
  brood = after_year([(:amber, 200), (:pearl, 44), (:pearl, 44), (:rose, 43)])
  var rng = random.new(each(0..20))
  [amber, pearl] = choose_pairs(brood.sleepers, edit rng) else panic("two families have survivors")
  expect amber.mother == 0 and amber.father == 3 - pearl.mother and pearl.father == amber.father
}

test "a clutch takes after both parents" {
  var brood = after_year([(:rose, 50), (:rose, 30), (:rose, 50)])
  expect clutches_of(brood)[1]
    == Clutch { family: :rose, genes: Genes { appetite: 0.125, daring: 0.75 }, eggs: 102 }
}

test "a lone survivor lays 101 eggs that take after her alone, and the other old pairs come back" {
  clutches = clutches_of(after_year([(:amber, 43), (:violet, 44), (:violet, 30)]))
  expect clutches == Family.all.map(family => if family == :violet {
    Clutch { family, genes: genes_of(1), eggs: 101 }
  } else {
    Clutch { family, genes: old_genes, eggs: 100 }
  })
}

test "if all the survivors are mothers, each passes on her own genes" {
  clutches = clutches_of(after_year([(:amber, 60), (:rose, 60)]))
  expect clutches[0].genes == genes_of(0) and clutches[1].genes == genes_of(1)
}

test "a clutch has an egg for each survivor, up to 190 in all" {
  (survivors, eggs) = each((0, 100), (89, 189), (90, 190), (91, 190))
  expect clutches_of(after_year(List.filled(survivors, (Family.amber, 44))))[0].eggs == eggs
}
