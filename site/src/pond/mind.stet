// What each tadpole decides to do. It thinks five times a second, and the food web has the last
// word.
import random { Rng }
import ./algae
import ./basin { Basin }
import ./brood { Brood }
import ./grid { cell_at }
import ./swirls

pub fn think(edit brood: Brood, id: Size, basin: Basin, edit rng: Rng) {
  graze(edit brood, id, basin, edit rng)
}

fn graze(edit brood: Brood, id: Size, basin: Basin, edit rng: Rng) {
  edit tadpole = brood.tadpoles[id]
  swirl = brood.swirls.join(tadpole.family, tadpole.at, basin)
  is_within = (swirl.center - tadpole.at).length() < swirls.radius_for(swirl.members) * 1.5
  (tadpole.goal, tadpole.company) = (swirl.center, swirl.members)
  tadpole.intent = if swirl.members > 1 { :swirling } else { :grazing }

  cell = cell_at(tadpole.at)
  if rng.chance(algae.stirring_chance(if is_within { swirl.members } else { 0 })) {
    brood.web.stir(cell)
  }

  if rng.chance(0.17) { brood.web.graze(id, cell) }
}
