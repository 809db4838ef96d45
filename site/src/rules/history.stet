// How the bodies of one season may differ from one time to a later one. The food web's methods keep
// the rules, but the pond's code could still call one twice, or put back an earlier copy of the
// web. The pond's claims rule that out, in these words. Nothing here runs, and a second is 30
// ticks.
import ./body { Body }

// Nothing is undone, however much time has passed.
pub spec fn is_later(was: [Body], now: [Body]) -> Bool {
  now.size >= was.size and every id in 0..was.size { undoes_nothing(was[id], now[id]) }
}

// The bodies that there were haven't been touched, and any new ones are eggs.
pub spec fn has_only_new_eggs(was: [Body], now: [Body]) -> Bool {
  now.size >= was.size
    and (every id in 0..was.size { now[id] == was[id] })
    and (every id in was.size..now.size { now[id].stage == :egg and now[id].fate == :in_pond })
}

pub spec fn have_all_gone(bodies: [Body]) -> Bool {
  every body in bodies { body.fate != :in_pond }
}

// They may have eaten, changed, left or been killed, but no time has passed.
pub spec fn is_same_tick(was: [Body], now: [Body]) -> Bool {
  now.size == was.size
    and (every id in 0..was.size { has_aged(was[id], now[id], 0) })
    and are_kin_spared(was, now, 0)
}

pub spec fn is_next_tick(was: [Body], now: [Body]) -> Bool {
  now.size >= was.size
    and (every id in 0..was.size { has_aged(was[id], now[id], 1) })
    and are_kin_spared(was, now, 1)
}

// How many of these offers of a shrimp the one with this id can eat.
pub spec fn shrimp_for(id: Int, body: Body, offers: [Size]) -> Int {
  if body.fate == :in_pond and body.stage == :tadpole {
    offers.count(offered => offered == id)
  } else {
    0
  }
}

// Each has had 2 units and a shrimp for each offer that it could eat, and nothing else has changed.
pub spec fn has_only_been_fed(was: [Body], now: [Body], offers: [Size]) -> Bool {
  now.size == was.size and every id in 0..was.size {
    fed = shrimp_for(id, was[id], offers)
    now[id].mass == was[id].mass + 2 * fed
      and now[id].shrimp_caught == was[id].shrimp_caught + fed
      and now[id].stage == was[id].stage
      and now[id].fate == was[id].fate
      and (if fed == 0 { now[id] == was[id] } else { now[id].hunger == 0 })
  }
}

// Over a whole tick, each has had the shrimp that it was offered, unless it starved first. The one
// more that it may have had is one that it caught for itself.
pub spec fn has_had_offers(was: [Body], now: [Body], offers: [Size]) -> Bool {
  now.size >= was.size and every id in 0..was.size {
    caught = now[id].shrimp_caught - was[id].shrimp_caught
    fed = if now[id].fate == :starved { 0 } else { shrimp_for(id, was[id], offers) }
    fed <= caught <= fed + 1
  }
}

// Those whose ids are in `from..to` have had a turn, and caught a shrimp at most. Nobody has
// starved.
pub spec fn has_had_turns(was: [Body], now: [Body], from: Int, to: Int) -> Bool {
  now.size == was.size and every id in 0..was.size {
    0 <= now[id].shrimp_caught - was[id].shrimp_caught <= (if from <= id < to { 1 } else { 0 })
      and (now[id].fate == :starved) == (was[id].fate == :starved)
  }
}

spec fn undoes_nothing(was: Body, now: Body) -> Bool {
  (if was.fate != :in_pond { now == was })
    and (if was.stage != :egg { now.stage != :egg })
    and (if was.stage == :legs { now.stage == :legs and now.mass == was.mass })
    and (if was.is_hunter { now.is_hunter })
    and now.leg_age >= was.leg_age
    and now.eaten >= was.eaten
    and now.burned >= was.burned
    and now.family == was.family
    and now.scent == was.scent
}

// Its legs and its hunger have moved on by exactly `ticks`, unless a meal has ended its hunger.
spec fn has_aged(was: Body, now: Body, ticks: Int) -> Bool {
  is_making_legs = was.fate == :in_pond and was.stage == :legs and was.leg_age < 16 * 30
  hunger = hunger_after(was, ticks)
  undoes_nothing(was, now)
    and now.leg_age == was.leg_age + (if is_making_legs { ticks } else { 0 })
    and now.hunger == (if now.eaten > was.eaten { 0 } else { hunger })
    and now.burned <= was.burned + (if hunger >= 12 * 30 { ticks } else { 0 })
}

spec fn hunger_after(body: Body, ticks: Int) -> Int {
  body.hunger + (if body.fate == :in_pond and body.stage == :tadpole { ticks } else { 0 })
}

// Whoever has been eaten has gone into a hunter that either didn't know it, or was starving.
spec fn are_kin_spared(was: [Body], now: [Body], ticks: Int) -> Bool {
  require now.size >= was.size

  every prey in 0..now.size {
    if now[prey].fate == :eaten and (prey >= was.size or was[prey].fate != :eaten) {
      any id in 0..now.size { may_have_eaten(id, now[prey], was, now, ticks) }
    }
  }
}

// A body that's new in `now` had eaten nothing before, and can't be starving.
spec fn may_have_eaten(id: Int, prey: Body, was: [Body], now: [Body], ticks: Int) -> Bool {
  require 0 <= id < now.size

  hunter = now[id]
  is_known_kin = hunter.family == prey.family and -6 <= hunter.scent - prey.scent <= 6
  was_starving = id < was.size and hunger_after(was[id], ticks) >= 12 * 30
  meals = hunter.eaten - (if id < was.size { was[id].eaten } else { 0 })
  hunter.is_hunter
    and hunter.hunger == 0
    and meals >= prey.mass
    and (was_starving or not is_known_kin)
}
