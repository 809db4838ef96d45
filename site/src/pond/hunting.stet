// What a hunter does. It can't tell a relative by sight, and only finds out when it bites.
import random { Rng }
import ../rules/body { starving_seconds }
import ./basin { Basin }
import ./brood { Brood }
import ./splashes { Splashes }
import ./tadpole { Intent, length_of }

const sight: F32 = 14

// What hunters have done with the relatives that they caught.
pub data KinTally { spared: Size = 0, mistaken: Size = 0, eaten_in_hunger: Size = 0 }

pub fn hunt(edit brood: Brood, id: Size, basin: Basin, edit splashes: Splashes, edit rng: Rng) {
  prey = choose_prey(brood, id, basin) else {
    brood.tadpoles[id].wander(:roaming, basin, edit rng)
    return
  }

  (at, prey_at) = (brood.tadpoles[id].at, brood.tadpoles[prey].at)
  intent = if brood.web.bodies[id].is_starving() { Intent.desperate } else { :hunting }
  brood.tadpoles[id].head_for(intent, prey_at + brood.tadpoles[prey].velocity * 0.25)
  distance = (prey_at - at).length()
  if distance < 4 { scatter_grazers(edit brood, id, edit rng) }
  if distance < 0.5 + length_of(brood.web.bodies[id]) * 0.25 and rng.chance(0.45) {
    bite(edit brood, id, prey, edit splashes)
  }
}

// It goes for the nearest that it could swallow. Its own family's swirls smell less tempting, until
// it's starving.
fn choose_prey(brood: Brood, id: Size, basin: Basin) -> Size? {
  (body, at) = (brood.web.bodies[id], brood.tadpoles[id].at)
  var chosen: Size? = none, least = sight
  for other, prey in brood.web.bodies {
    if other == id or not body.can_swallow(prey) { continue }
    reluctance: F32 = if prey.family == body.family and not body.is_starving() { 2.5 } else { 0 }
    distance = (brood.tadpoles[other].at - at).length() + reluctance
    if distance < least and basin.is_open_water(at, brood.tadpoles[other].at) {
      (chosen, least) = (other, distance)
    }
  }

  chosen
}

fn scatter_grazers(edit brood: Brood, id: Size, edit rng: Rng) {
  at = brood.tadpoles[id].at
  var nearby = List<Size>()
  brood.crowd.each_near(at, 3.5, (other, _) => nearby.push(other))
  for other in nearby {
    if not brood.web.bodies[other].is_hunter and rng.chance(0.4) {
      brood.tadpoles[other].head_for(:fleeing, at, seconds: 0.5)
    }
  }
}

fn bite(edit brood: Brood, id: Size, prey: Size, edit splashes: Splashes) {
  is_kin = brood.web.bodies[id].family == brood.web.bodies[prey].family
  is_known = brood.web.bodies[id].recognizes(brood.web.bodies[prey])
  (at, prey_at) = (brood.tadpoles[id].at, brood.tadpoles[prey].at)
  onward = at + brood.tadpoles[id].velocity * 4
  match brood.web.bite(id, prey) {
    :missed => return
    :spared => {
      brood.kin.spared += 1
      brood.tadpoles[id].head_for(:letting_go, onward, seconds: 2)
      brood.tadpoles[prey].head_for(:fleeing, at, seconds: 1)
      splashes.add(:spared, prey_at, 3)
    }
    :swallowed => {
      if is_known { brood.kin.eaten_in_hunger += 1 } else if is_kin { brood.kin.mistaken += 1 }
      rest = seconds_to_digest(brood.web.bodies[prey].mass)
      brood.tadpoles[id].head_for(:digesting, onward, seconds: rest)
      splashes.add(:swallowed, prey_at, 3)
    }
  }
}

fn seconds_to_digest(mass: Size) -> F32 {
  // No meal is so big that the hunter is starving, and ready to eat its kin, before it hunts again.
  claim result < 11

  min(3 + F32(mass) * 0.17, F32(starving_seconds - 2))
}
