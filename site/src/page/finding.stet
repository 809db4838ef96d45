// Finds which of the young the viewer means, by a tap on the picture or on one of the counts.
import shading { Vec2 }
import ../pond/basin { Basin }
import ../pond/brood { Brood }
import ../rules/body { Body }

// Each of these has a count that the viewer can press.
pub type Kind = grazer | hunter | with_legs | toadlet

pub type Wanted = near(Vec2) | one_of(Kind)

pub fn find(wanted: Wanted, brood: Brood, basin: Basin) -> Size? {
  claim if wanted is :near(at) and result is some(id) { shows_near(at, id, brood, basin) }

  match wanted {
    :near(at) => nearest(at, brood, basin)
    :one_of(kind) => one_of(kind, brood)
  }
}

// ## By a tap

// A tap finds the nearest thing that shows within this many cells.
const reach: F32 = 4

// An animal or a burrow that's within this many comes before any print.
const direct_hit: F32 = 1.5

// Whether it, its burrow or one of its prints can be seen within 4 cells of a place.
spec fn shows_near(at: Vec2, id: Size, brood: Brood, basin: Basin) -> Bool {
  is_buried = brood.toadlets.find(id)?.toad.buried == 1 and not brood.sleepers.all.has(id)
  is_in_sight = id < brood.web.bodies.size and brood.web.bodies[id].fate != :eaten and not is_buried
  (is_in_sight and (brood.place_of(id) - at).length() <= 4) or any print in brood.toadlets.prints {
    print.id == id and basin.depth_at(print.at) < 20 and (print.at - at).length() <= 4
  }
}

// A print that shows leads to the toadlet that made it.
fn nearest(at: Vec2, brood: Brood, basin: Basin) -> Size? {
  claim if result is some(id) { shows_near(at, id, brood, basin) }

  var found: Size? = none, least = reach
  for id in 0..brood.web.bodies.size {
    invariant least <= 4 and (if found is some(one) { shows_near(at, one, brood, basin) })

    distance = (brood.place_of(id) - at).length()
    if distance <= least and is_on_show(id, brood) { (found, least) = (id, distance) }
  }

  if least <= direct_hit { return found }
  for print in brood.toadlets.prints_on_show(basin) {
    invariant least <= 4 and (if found is some(one) { shows_near(at, one, brood, basin) })

    distance = (print.at - at).length()
    if distance <= least { (found, least) = (print.id, distance) }
  }

  found
}

// A toadlet that has dug in is out of sight until the dry year shows its burrow.
fn is_on_show(id: Size, brood: Brood) -> Bool {
  brood.web.bodies[id].fate != :eaten
    and (brood.toadlets.find(id)?.is_underground() != true or brood.sleepers.all.has(id))
}

// ## By a count

pub fn one_of(kind: Kind, brood: Brood) -> Size? {
  match kind {
    :grazer => biggest(brood, body => body.is_growing() and not body.is_hunter)
    :hunter => biggest(brood, body => body.is_growing() and body.is_hunter)
    :with_legs => biggest(brood, body => body.is_swimming() and body.stage == :legs)
    :toadlet => latest_toadlet(brood)
  }
}

fn biggest(brood: Brood, is_wanted: fn(Body) -> Bool) -> Size? {
  var found: Size? = none, most = -1
  for id, body in brood.web.bodies {
    if is_wanted(body) and body.mass > most { (found, most) = (id, body.mass) }
  }

  found
}

// It's only a dead one if they've all died.
fn latest_toadlet(brood: Brood) -> Size? {
  toadlets = brood.toadlets.all
  living = toadlets.last_where(toadlet => brood.sleepers.all.get(toadlet.id)?.died_in is none)
  (living else try toadlets.last()).id
}
