// Picks out one of the young, and puts into words what it's doing and thinking.
import shading { Vec2 }
import ../pond/basin { Basin }
import ../pond/brood { Brood }
import ../pond/gauge { longest_forecast }
import ../pond/legs
import ../pond/tadpole { Intent, Tadpole }
import ../rules/body { Body, leg_seconds }
import ../rules/sleepers { Sleeper }
import ../rules/ticks { ticks_per_second }

pub type Wanted = near(Vec2) | grazer | hunter | with_legs | toadlet

// A tap finds the nearest thing that shows within this many cells.
const reach: F32 = 4

// An animal or a burrow that's within this many comes before any print.
const direct_hit: F32 = 1.5

pub fn find(wanted: Wanted, brood: Brood, basin: Basin) -> Size? {
  claim if wanted is :near(at) and result is some(id) { shows_near(at, id, brood, basin) }

  match wanted {
    :near(at) => nearest(at, brood, basin)
    :grazer => biggest(brood, body => body.is_growing() and not body.is_hunter)
    :hunter => biggest(brood, body => body.is_growing() and body.is_hunter)
    :with_legs => biggest(brood, body => body.is_swimming() and body.stage == :legs)
    :toadlet => latest_toadlet(brood)
  }
}

// Whether it, its burrow or one of its prints can be seen within 4 cells of a place.
spec fn shows_near(at: Vec2, id: Size, brood: Brood, basin: Basin) -> Bool {
  is_buried = brood.toadlets.find(id)?.toad.buried == 1 and not brood.sleepers.all.has(id)
  is_in_sight = id < brood.web.bodies.size and brood.web.bodies[id].fate != :eaten and not is_buried
  (is_in_sight and (brood.place_of(id) - at).length() <= 4) or any print in brood.toadlets.prints {
    print.id == id and basin.depth_at(print.at) < 20 and (print.at - at).length() <= 4
  }
}

// It's only a dead one if they've all died.
fn latest_toadlet(brood: Brood) -> Size? {
  toadlets = brood.toadlets.all
  living = toadlets.last_where(toadlet => brood.sleepers.all.get(toadlet.id)?.died_in is none)
  (living else try toadlets.last()).id
}

fn biggest(brood: Brood, is_wanted: fn(Body) -> Bool) -> Size? {
  var found: Size? = none, most = -1
  for id, body in brood.web.bodies {
    if is_wanted(body) and body.mass > most { (found, most) = (id, body.mass) }
  }

  found
}

// A print that shows leads to the toadlet that made it.
fn nearest(at: Vec2, brood: Brood, basin: Basin) -> Size? {
  claim if result is some(id) { shows_near(at, id, brood, basin) }

  var found: Size? = none, least = reach
  for id in 0..brood.web.bodies.size {
    invariant least <= 4 and (if found is some(one) { shows_near(at, one, brood, basin) })

    distance = (brood.place_of(id) - at).length()
    if distance <= least and is_on_show(id, brood) { (found, least) = (id, distance) }
  }

  if least <= direct_hit { return found }
  for print in brood.toadlets.prints_on_show(basin) {
    invariant least <= 4 and (if found is some(one) { shows_near(at, one, brood, basin) })

    distance = (print.at - at).length()
    if distance <= least { (found, least) = (print.id, distance) }
  }

  found
}

// A toadlet that has dug in is out of sight until the dry year shows its burrow.
fn is_on_show(id: Size, brood: Brood) -> Bool {
  brood.web.bodies[id].fate != :eaten
    and (brood.toadlets.find(id)?.is_underground() != true or brood.sleepers.all.has(id))
}

// `plan` is empty once it has nothing left to decide. Only a sleeper has a `mass_now`, and its
// `mass` is then what it left the pond with.
pub data Portrait {
  name: Text,
  doing: Text,
  plan: Text,
  mass: Size,
  mass_now: Size?,
  shrimp_caught: Size,
  can_eat: Bool,
  daring: F32,
  appetite: F32,
}

pub fn Portrait.new(id: Size, brood: Brood) -> Portrait {
  (tadpole, body) = (brood.tadpoles[id], brood.web.bodies[id])
  sleeper = brood.sleepers.all.get(id)
  Portrait {
    name: "{tadpole.family.label} {kind_of(body)}",
    doing: doing(id, brood),
    plan: if sleeper is some(asleep) { outlook_of(asleep) } else { plan_of(tadpole, body) },
    mass: body.mass,
    mass_now: sleeper?.mass,
    shrimp_caught: body.shrimp_caught,
    can_eat: body.is_growing(),
    daring: tadpole.genes.daring,
    appetite: tadpole.genes.appetite,
  }
}

fn kind_of(body: Body) -> Text {
  if body.stage == :egg { return "egg" }
  if body.fate == :left { return "toadlet" }
  if body.is_hunter { "hunter" } else { "grazer" }
}

fn doing(id: Size, brood: Brood) -> Text {
  (tadpole, body) = (brood.tadpoles[id], brood.web.bodies[id])
  match body.fate {
    :left if brood.sleepers.all.get(id)?.died_in is some(month) =>
      "It died in its burrow, in month {month}."
    :left if brood.pairs.any(pair => pair.has(id)) => parenthood_of(id, brood)
    :left if brood.sleepers.all.get(id)?.is_damp() == true =>
      "Asleep in a burrow that’s damp this month."
    :eaten => "It was swallowed by a hunter."
    :stranded => "The water left before its legs were ready."
    :starved => "It starved."
    :left if brood.toadlets.find(id)?.is_underground() == true =>
      "Asleep in the sand until the next thunder."
    :left => "Hopping off to dig itself in."
    :in_pond if body.stage == :egg => "About to hatch."
    :in_pond if tadpole.exposure > 0 => "Out of water, and flapping."
    :in_pond if tadpole.intent == :swirling =>
      "Swirling with {(tadpole.company - 1).with_noun("relative", "relatives")}."
    :in_pond => describe(tadpole.intent)
  }
}

fn parenthood_of(id: Size, brood: Brood) -> Text {
  pairs = brood.pairs.filter(pair => pair.has(id))
  role = if pairs[0].mother == id { "mother" } else { "father" }
  "It’s a parent: the {role} of the next eggs for {pairs.map(pair => pair.family.label).join(" and ")}."
}

fn outlook_of(sleeper: Sleeper) -> Text {
  if not sleeper.is_alive() { return "" }
  months = sleeper.months_in_reserve().with_noun("more month", "more months")
  "It could last {months} without rain."
}

table describe(intent: Intent) -> Str {
  :grazing or :swirling => "Grazing alone."
  :chasing_shrimp       => "Chasing a shrimp."
  :fleeing              => "Fleeing from a hunter."
  :roaming              => "Looking for something to eat."
  :hunting              => "Hunting."
  :desperate            => "Starving. It would eat its own kin."
  :letting_go           => "That was a relative. It let go."
  :digesting            => "Digesting a tadpole."
  :growing_legs         => "It has stopped eating."
  :leaving              => "Swimming for the shore."
}

fn plan_of(tadpole: Tadpole, body: Body) -> Text {
  if not body.is_swimming() or body.has_finished_legs() { return "" }

  seconds = tadpole.gauge.seconds_left()
  forecast = if seconds == longest_forecast {
    "It feels no danger yet."
  } else {
    "It expects {seconds.to_fixed(0)} s more water."
  }

  if body.stage == :legs {
    return "{forecast} Its legs need {leg_seconds - body.leg_age / ticks_per_second} s."
  }

  "{forecast} It would settle for a mass of {legs.mass_to_settle_for(tadpole, body)}."
}
