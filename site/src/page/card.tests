import ../pond/feeder { after_feeding_602 }
import ../pond/helpers { after, at_new_year }
import ./finding { Kind, one_of }

test "each kind can be found, and is described as what it is" {
  set_time_limit(2m)
  brood = after(100).brood
  cards = [Kind.grazer, :hunter, :with_legs, :toadlet].map(
    kind => Card(one_of(kind, brood) else panic("none found"), brood)
  )
  expect cards[0].name.ends_with(" grazer") and cards[0].plan.contains("would settle for")
  expect cards[1].name.ends_with(" hunter") and cards[1].shrimp_caught >= 5
  expect cards[2].mass >= 30 and not cards[2].plan.contains("would settle for")
  expect cards[3].doing == "Hopping off to dig itself in." and cards[3].plan == ""
}

test "in the last small pools, nobody that's growing legs is said to be feeding" {
  set_time_limit(2m)
  var world = after(120), sayings = Set<Text>()
  for _ in 0..40 {
    world.run_for(1)
    for id, body in world.brood.web.bodies {
      if body.is_swimming() and body.leg_age > 60 { sayings.add(Card(id, world.brood).doing) }
    }
  }

  expect sayings.has("It has stopped eating.")
  for saying in sayings {
    expect saying.cut(' ').0 is not "Grazing" | "Swirling" | "Chasing" | "Hunting." | "Starving."
  }
}

test "a sleeper's card says if it's dead or a parent" {
  set_time_limit(2m)
  var world = at_new_year(11)
  world.run_for(25)
  brood = world.brood
  for toadlet in brood.toadlets.all {
    (card, mass) = (Card(toadlet.id, brood), brood.web.bodies[toadlet.id].mass)
    expect card.mass == mass and card.doing.contains("died") == (mass < 44)
    expect card.plan.contains("could last") == (mass >= 44)
    expect card.doing.contains("the mother") == brood.pairs.any(pair => pair.mother == toadlet.id)
    expect card.doing.contains("the father") == brood.pairs.any(pair => pair.father == toadlet.id)
  }
}

test "the card of one that was fed too late says that it starved" {
  set_time_limit(2m)
  card = Card(602, after_feeding_602(1515).brood)
  expect (card.name, card.doing, card.mass) == ("Rose grazer", "It starved.", 0)
}
