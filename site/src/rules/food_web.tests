// Hatches a tadpole, feeds it shrimp, and has it grow jaws if that was enough of them.
fn add_tadpole(edit web: FoodWeb, family: Size, scent: Scent, shrimp: Int = 0) -> Size {
  id = web.bodies.size
  web.lay_egg(family, scent)
  web.hatch(id)
  for _ in 0..shrimp {
    web.add_shrimp()
    expect web.catch_shrimp(id)
  }

  web.grow_jaws(id)
  id
}

test "algae can't be eaten until they've been stirred up" {
  var web = FoodWeb.new(1)
  grazer = add_tadpole(edit web, 0, 0)
  web.grow_algae(0)
  web.graze(grazer, 0)
  expect web.bodies[grazer].mass == 6
  web.stir(0)
  web.graze(grazer, 0)
  web.graze(grazer, 0)
  expect web.bodies[grazer].mass == 7 and web.patches[0] == Patch {}
}

test "a hunter swallows a stranger, and gains its mass" {
  var web = FoodWeb.new(1)
  hunter = add_tadpole(edit web, 0, 0, shrimp: 5)
  stranger = add_tadpole(edit web, 1, 0, shrimp: 1)
  expect web.bite(hunter, stranger) == :swallowed
  expect web.bodies[hunter].mass == 24 and web.bodies[stranger].fate == :eaten
  expect web.bite(hunter, stranger) == :missed
}

test "a hunter spares its sister until it's starving" {
  var web = FoodWeb.new(1)
  hunter = add_tadpole(edit web, 0, 3, shrimp: 5)
  sister = add_tadpole(edit web, 0, 5)
  for _ in 0..12 * 30 {
    expect web.bite(hunter, sister) == :spared
    web.pass_tick()
  }

  expect web.bite(hunter, sister) == :swallowed
}

test "a shrimp ends a hunter's hunger, and it spares its sister again" {
  var web = FoodWeb.new(1)
  hunter = add_tadpole(edit web, 0, 3, shrimp: 5)
  sister = add_tadpole(edit web, 0, 5)
  for _ in 0..12 * 30 { web.pass_tick() }
  expect web.bodies[hunter].is_starving()
  web.add_shrimp()
  expect web.catch_shrimp(hunter)
  expect web.bite(hunter, sister) == :spared
}

test "a hunter eats a relative that it doesn't recognize" {
  var web = FoodWeb.new(1)
  hunter = add_tadpole(edit web, 0, 0, shrimp: 5)
  expect web.bite(hunter, add_tadpole(edit web, 0, 9)) == :swallowed
}

test "a grazer can't bite, and a hunter can't swallow what's too big" {
  var web = FoodWeb.new(1)
  hunter = add_tadpole(edit web, 0, 0, shrimp: 5)
  grazer = add_tadpole(edit web, 1, 0, shrimp: 4)
  expect web.bite(grazer, add_tadpole(edit web, 2, 0)) == :missed
  expect web.bite(hunter, grazer) == :missed
}

test "a tadpole with legs has stopped eating" {
  var web = FoodWeb.new(1)
  id = add_tadpole(edit web, 0, 0, shrimp: 12)
  web.start_legs(id)
  web.add_shrimp()
  expect not web.catch_shrimp(id)
  expect web.bodies[id].mass == 30 and web.shrimp == 1
}

test "a tadpole that has wasted away to nothing can't end a hunter's hunger" {
  var web = FoodWeb.new(1)
  hunter = add_tadpole(edit web, 0, 0, shrimp: 12)
  wasted = add_tadpole(edit web, 1, 0)
  for _ in 0..27 * 30 { web.pass_tick() }
  expect web.bodies[wasted].mass == 0 and web.bodies[wasted].is_swimming()
  _ = web.bite(hunter, wasted)
  expect web.bodies[hunter].is_starving()
}

test "a shrimp that's fed by hand is worth what any is, and takes none that swim, even from 900" {
  var web = FoodWeb.new(1)
  id = add_tadpole(edit web, 0, 0)
  for _ in 0..12 * 30 { web.pass_tick() }
  swimming = each(0, 900)
  for _ in 0..swimming { web.add_shrimp() }

  var caught = FoodWeb { ..web, shrimp: 1, supplied: 6 + 2 }
  expect caught.catch_shrimp(id) and web.hand_feed(id)
  expect web.bodies == caught.bodies and not web.bodies[id].is_starving()
  expect (web.shrimp, web.spoiled, web.supplied) == (swimming, 0, 6 + 2 * swimming + 2)
}

test "an egg, one with legs and the dead can't be fed by hand, and no food enters the pond" {
  var web = FoodWeb.new(1)
  web.lay_egg(0, 0)
  web.start_legs(add_tadpole(edit web, 0, 0, shrimp: 12))
  web.strand(add_tadpole(edit web, 0, 0))
  before = copy web
  expect not web.hand_feed(each(0..3)) and web == before
}
