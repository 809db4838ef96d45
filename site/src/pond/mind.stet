// What each tadpole decides to do. It thinks five times a second, and the food web has the last
// word.
import random { Rng }
import shading { direction }
import ../rules/body { Body }
import ../rules/history { has_had_turns, is_same_tick }
import ../rules/ticks { ticks_per_second }
import ./algae
import ./basin { Basin }
import ./brood { Brood }
import ./grid { cell_at }
import ./hunting
import ./legs
import ./splashes { Splashes }
import ./swirls
import ./tadpole { Tadpole }

// A tadpole leaves its swirl for shrimp at one strength of craving, and grows jaws at the other.
const craving_to_chase: F32 = 0.7
const craving_to_hunt: F32 = 0.85

pub fn think(edit brood: Brood, id: Size, basin: Basin, edit splashes: Splashes, edit rng: Rng) {
  claim is_same_tick(old brood.web.bodies, brood.web.bodies)
  claim has_had_turns(old brood.web.bodies, brood.web.bodies, id, id + 1)

  consider_jaws(edit brood, id, edit splashes)
  consider_legs(edit brood, id)

  // It's still busy with what it last decided.
  if brood.tadpoles[id].wait > 0 { return }
  if brood.web.bodies[id].stage == :legs {
    wait_for_legs(edit brood.tadpoles[id], brood.web.bodies[id], basin, edit rng)
    return
  }

  if chase_shrimp(edit brood, id, edit rng) { return }

  if brood.web.bodies[id].is_hunter {
    hunting.hunt(edit brood, id, basin, edit splashes, edit rng)
  } else {
    graze(edit brood, id, basin, edit rng)
  }
}

// It's born with some taste for meat, which grows with each shrimp and with hunger.
fn craving(tadpole: Tadpole, body: Body) -> F32 {
  hungry_seconds = min(body.hunger / ticks_per_second, 12)
  tadpole.genes.appetite + F32(body.shrimp_caught) * 0.04 + F32(hungry_seconds) * 0.008
}

fn consider_jaws(edit brood: Brood, id: Size, edit splashes: Splashes) {
  body = brood.web.bodies[id]
  if body.is_hunter or craving(brood.tadpoles[id], body) < craving_to_hunt { return }

  brood.web.grow_jaws(id)
  if brood.web.bodies[id].is_hunter { splashes.add(:new_hunter, brood.tadpoles[id].at, 4.5) }
}

fn consider_legs(edit brood: Brood, id: Size) {
  body = brood.web.bodies[id]
  if body.mass >= legs.mass_to_settle_for(brood.tadpoles[id], body) { brood.web.start_legs(id) }
}

// How far off it notices a shrimp, and its chance of catching one that's at its mouth.
table Style | sight: F32 | skill: F64 {
  careless  | 0.8        | 0.01
  keen      | 7          | 0.05
  hunter    | 3          | 0.1
}

fn style_of(tadpole: Tadpole, body: Body) -> Style {
  if body.is_hunter { return :hunter }
  if craving(tadpole, body) >= craving_to_chase { :keen } else { :careless }
}

// Any tadpole snaps at a shrimp that blunders into it. Returns whether this one is going after one.
fn chase_shrimp(edit brood: Brood, id: Size, edit rng: Rng) -> Bool {
  (at, style) = (brood.tadpoles[id].at, style_of(brood.tadpoles[id], brood.web.bodies[id]))
  index = brood.shoal.nearest(at, style.sight) else return false

  // Practice makes perfect, so the shrimp go mostly to a few, and aren't spread too thin for any.
  practice = F64(min(brood.web.bodies[id].shrimp_caught, 4)) * 0.08
  shrimp = brood.shoal.all[index]
  is_keen = style != :careless
  if is_keen {
    brood.tadpoles[id].head_for(:chasing_shrimp, shrimp.at + shrimp.velocity() * 0.2)
  }

  if (shrimp.at - at).length() < 0.9 and rng.chance(style.skill + practice) {
    brood.shoal.feed_to(index, id, edit brood.web)
  }

  is_keen
}

fn graze(edit brood: Brood, id: Size, basin: Basin, edit rng: Rng) {
  edit tadpole = brood.tadpoles[id]
  swirl = brood.swirls.join(tadpole.family, tadpole.at, basin)
  is_within = (swirl.center - tadpole.at).length() < swirls.radius_for(swirl.members) * 1.5
  tadpole.company = swirl.members
  tadpole.head_for(if swirl.members > 1 { :swirling } else { :grazing }, swirl.center)

  cell = cell_at(tadpole.at)
  company = if is_within { swirl.members } else { 0 }
  if rng.chance(algae.stirring_chance(company)) { brood.web.stir(cell) }
  if rng.chance(0.1 + F64(tadpole.quirk) * 0.1) { brood.web.graze(id, cell) }
}

// It has stopped eating, and drifts about until it's ready. Then it swims straight for the shore.
fn wait_for_legs(edit tadpole: Tadpole, body: Body, basin: Basin, edit rng: Rng) {
  if not body.has_finished_legs() {
    tadpole.wander(:growing_legs, basin, edit rng)
  } else if tadpole.intent != :leaving {
    uphill = (direction(tadpole.heading) * 2 - basin.downhill(tadpole.at)).normalize_or_zero()
    tadpole.head_for(:leaving, tadpole.at + uphill * 200)
  }
}
