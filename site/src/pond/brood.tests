import ../rules/body { Body }
import ./world { World }

// Everyone takes a turn, in which it thinks, in a copy of the brood.
fn food_made_by_tadpoles(world: World, edit rng: Rng) -> Int {
  var brood = copy world.brood, splashes = Splashes()
  for id, body in world.brood.web.bodies {
    if body.fate == :in_pond { brood.live(id, 0, world.basin, edit splashes, edit rng) }
  }

  brood.web.supplied - world.brood.web.supplied
}

fn is_starving_grazer(body: Body) -> Bool {
  body.is_growing() and body.is_starving() and not body.is_hunter
}

test "in a whole season, nothing that a tadpole does adds to the food that has entered the pond" {
  set_time_limit(2m)
  var world = World.new(11), rng = random.new(1), starving_turns = 0
  while not world.is_season_over() {
    world.run_for(1)
    expect food_made_by_tadpoles(world, edit rng) == 0
    starving_turns += world.brood.web.bodies.count(is_starving_grazer)
  }

  expect starving_turns > 0
}
