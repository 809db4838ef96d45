// Puts into words what one of the young is doing and thinking. panels.stet lays them out.
import ../pond/brood { Brood }
import ../pond/gauge { longest_forecast }
import ../pond/legs
import ../pond/tadpole { Intent, Tadpole }
import ../rules/body { Body, leg_seconds }
import ../rules/sleepers { Sleeper }
import ../rules/ticks { ticks_per_second }

// `plan` is empty once it has nothing left to decide. Only a sleeper has a `mass_now`, and its
// `mass` is then what it left the pond with.
pub data Card {
  name: Text,
  doing: Text,
  plan: Text,
  mass: Size,
  mass_now: Size?,
  shrimp_caught: Size,
  can_eat: Bool,
  daring: F32,
  appetite: F32,
}

pub fn Card.new(id: Size, brood: Brood) -> Card {
  (tadpole, body) = (brood.tadpoles[id], brood.web.bodies[id])
  sleeper = brood.sleepers.all.get(id)
  Card {
    name: "{tadpole.family.label} {kind_of(body)}",
    doing: doing(id, brood),
    plan: if sleeper is some(asleep) { outlook_of(asleep) } else { plan_of(tadpole, body) },
    mass: body.mass,
    mass_now: sleeper?.mass,
    shrimp_caught: body.shrimp_caught,
    can_eat: body.is_growing(),
    daring: tadpole.genes.daring,
    appetite: tadpole.genes.appetite,
  }
}

fn kind_of(body: Body) -> Text {
  if body.stage == :egg { return "egg" }
  if body.fate == :left { return "toadlet" }
  if body.is_hunter { "hunter" } else { "grazer" }
}

fn doing(id: Size, brood: Brood) -> Text {
  body = brood.web.bodies[id]
  match body.fate {
    :in_pond => doing_in_pond(brood.tadpoles[id], body)
    :left => doing_on_land(id, brood)
    :eaten => "It was swallowed by a hunter."
    :stranded => "The water left before its legs were ready."
    :starved => "It starved."
  }
}

fn doing_in_pond(tadpole: Tadpole, body: Body) -> Text {
  if body.stage == :egg { return "About to hatch." }
  if tadpole.exposure > 0 { return "Out of water, and flapping." }
  if tadpole.intent != :swirling { return describe(tadpole.intent) }
  "Swirling with {(tadpole.company - 1).with_noun("relative", "relatives")}."
}

// The order matters, and the first that's true is told. The dead, the parents and the damp are all
// underground too, and a dead one's burrow can be damp.
fn doing_on_land(id: Size, brood: Brood) -> Text {
  sleeper = brood.sleepers.all.get(id)
  if sleeper?.died_in is some(month) { return "It died in its burrow, in month {month}." }
  if brood.pairs.any(pair => pair.has(id)) { return parenthood_of(id, brood) }
  if sleeper?.is_damp() == true { return "Asleep in a burrow that’s damp this month." }
  if brood.toadlets.find(id)?.is_underground() == true {
    return "Asleep in the sand until the next thunder."
  }

  "Hopping off to dig itself in."
}

fn parenthood_of(id: Size, brood: Brood) -> Text {
  pairs = brood.pairs.filter(pair => pair.has(id))
  role = if pairs[0].mother == id { "mother" } else { "father" }
  "It’s a parent: the {role} of the next eggs for {pairs.map(pair => pair.family.label).join(" and ")}."
}

fn outlook_of(sleeper: Sleeper) -> Text {
  if not sleeper.is_alive() { return "" }
  months = sleeper.months_in_reserve().with_noun("more month", "more months")
  "It could last {months} without rain."
}

table describe(intent: Intent) -> Str {
  :grazing or :swirling => "Grazing alone."
  :chasing_shrimp       => "Chasing a shrimp."
  :fleeing              => "Fleeing from a hunter."
  :roaming              => "Looking for something to eat."
  :hunting              => "Hunting."
  :desperate            => "Starving. It would eat its own kin."
  :letting_go           => "That was a relative. It let go."
  :digesting            => "Digesting a tadpole."
  :growing_legs         => "It has stopped eating."
  :leaving              => "Swimming for the shore."
}

fn plan_of(tadpole: Tadpole, body: Body) -> Text {
  if not body.is_swimming() or body.has_finished_legs() { return "" }

  seconds = tadpole.gauge.seconds_left()
  forecast = if seconds == longest_forecast {
    "It feels no danger yet."
  } else {
    "It expects {seconds.to_fixed(0)} s more water."
  }

  if body.stage == :legs {
    return "{forecast} Its legs need {leg_seconds - body.leg_age / ticks_per_second} s."
  }

  "{forecast} It would settle for a mass of {legs.mass_to_settle_for(tadpole, body)}."
}
