test "thunder brings the toads out, and they lay in the water and go back underground" {
  var world = World.new(1)
  expect world.parents.size == 12 and world.parents.all(parent => parent.toad.buried == 1)

  world.run_for(4)
  expect world.parents.all(parent => parent.toad.buried == 0)

  world.run_for(8)
  expect world.brood.tadpoles.size == 6 * 160
  expect world.brood.tadpoles.all(egg => world.basin.is_wet(egg.at))

  world.run_for(12)
  expect world.parents.is_empty()
}

test "tadpoles swirl with their own relatives, and grow on what they stir up" {
  var world = World.new(1)
  world.run_for(45)
  brood = world.brood
  swirling = brood.tadpoles.filter(tadpole => tadpole.intent == :swirling and tadpole.company > 20)
  expect swirling.size > 500
  expect swirling.all(
    tadpole => brood.swirls.all.any(
      swirl => swirl.family == tadpole.family and (swirl.center - tadpole.goal).length() < 8
    )
  )
  expect brood.web.bodies.count(body => body.mass > 12) > 500
}
