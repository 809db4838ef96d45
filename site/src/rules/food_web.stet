// All the food in one season's pond, and all the bodies that it turns into. Other modules decide
// who tries what, and these methods decide what's allowed, so the rules hold whatever they try. The
// methods' claims write out their own numbers, so that they don't lean on the code that they judge.
// A second is 30 ticks.
import ./body { Body, Scent, shrimp_mass, yolk_mass }

pub const most_shrimp = 900

// Algae lie `settled` on the bottom, and have to be stirred `afloat` before they can be eaten.
pub data Patch { settled: Size = 0, afloat: Size = 0 }

pub type Bite = missed | spared | swallowed

// A body keeps its place in `bodies` after it has died or left, so that place is its name.
// `supplied` is all the food that has entered the pond, and `spoiled` is what was lost uneaten.
pub type FoodWeb {
  pub readonly bodies: List<Body> = [],
  pub readonly patches: List<Patch>,
  pub readonly shrimp: Size = 0,
  pub readonly supplied: Size = 0,
  pub readonly spoiled: Size = 0,
}
  // Every unit that was supplied is still food, has spoiled, or is accounted for by a body.
  claim @supplied
    == @patches.sum(algae_in) + @shrimp * shrimp_mass + @spoiled + @bodies.sum(held_by)

  claim @shrimp <= 900

  // Only four methods bring in food, and none makes spoiled food good again.
  claim every method except [lay_egg, grow_algae, add_shrimp, hand_feed] {
    @supplied == old @supplied
  }
  claim every method { @spoiled >= old @spoiled }

  claim every method {
    @bodies.size >= old @bodies.size
      and every id in 0..(old @bodies.size) { can_become((old @bodies)[id], @bodies[id]) }
  }

  // Jaws only come when they're asked for.
  claim every method except [grow_jaws] {
    every id, was in old @bodies { @bodies[id].is_hunter == was.is_hunter }
  }

  // A body only begins as an egg, and only gains mass at a meal, whose method says exactly how
  // much.
  claim every method except [lay_egg] { @bodies.size == old @bodies.size }
  claim every method except [hatch, graze, catch_shrimp, hand_feed, bite] {
    every id in 0..(old @bodies.size) { @bodies[id].mass <= (old @bodies)[id].mass }
  }

  // Only a shrimp counts toward jaws.
  claim every method except [catch_shrimp, hand_feed] {
    every id in 0..(old @bodies.size) {
      @bodies[id].shrimp_caught == (old @bodies)[id].shrimp_caught
    }
  }

  // Every meal ends hunger, nothing else does, and only time brings it on.
  claim every method {
    every id, was in old @bodies {
      if @bodies[id].mass > was.mass { @bodies[id].hunger == 0 }
    }
  }
  claim every method {
    every id, was in old @bodies {
      if @bodies[id].hunger < was.hunger { @bodies[id].mass > was.mass }
    }
  }
  claim every method except [pass_tick, graze, catch_shrimp, hand_feed, bite] {
    every id, was in old @bodies { @bodies[id].hunger == was.hunger }
  }

  // Only time burns mass.
  claim every method except [pass_tick] {
    every id, was in old @bodies { @bodies[id].burned == was.burned }
  }

  // Legs only begin when they're asked for, and then only grow with time.
  claim every method except [start_legs] {
    every id, was in old @bodies { (@bodies[id].stage == :legs) == (was.stage == :legs) }
  }
  claim every method except [pass_tick] {
    every id, was in old @bodies { @bodies[id].leg_age == was.leg_age }
  }

  // Each of these methods says whose life in the pond it ends.
  claim every method except [bite, pass_tick, leave, strand] {
    every id, was in old @bodies { @bodies[id].fate == was.fate }
  }

  // A bite is the only way to be eaten.
  claim every method except [bite] {
    every id in 0..(old @bodies.size) {
      (@bodies[id].fate == :eaten) == ((old @bodies)[id].fate == :eaten)
    }
  }

spec fn algae_in(patch: Patch) -> Int { patch.settled + patch.afloat }

// The mass of a body that was eaten has passed to its hunter.
spec fn held_by(body: Body) -> Int {
  (if body.stage == :egg { yolk_mass } else { 0 })
    + (if body.fate == :eaten { 0 } else { body.mass })
    + body.burned
}

// Legs and jaws are for life, growth stops when legs begin, and nothing that has gone comes back.
spec fn can_become(was: Body, now: Body) -> Bool {
  (if was.stage == :legs { now.stage == :legs and now.mass == was.mass })
    and (if was.is_hunter { now.is_hunter })
    and (if was.fate != :in_pond { now == was })
    and now.burned >= was.burned
    and now.family == was.family
    and now.scent == was.scent
}

spec fn can_eat(body: Body) -> Bool { body.fate == :in_pond and body.stage == :tadpole }

// From 12 seconds without a meal, a hunter needs a unit every second, and a grazer every third.
spec fn must_burn(body: Body, hunger: Int) -> Bool {
  can_eat(body) and hunger >= 12 * 30 and hunger % (if body.is_hunter { 30 } else { 90 }) == 0
}

spec fn are_alike_but_for(id: Int, was: [Body], now: [Body]) -> Bool {
  every other in 0..was.size { other == id or now[other] == was[other] }
}

pub fn FoodWeb.new(patch_count: Size) -> FoodWeb {
  FoodWeb { patches: List.filled(patch_count, Patch {}) }
}

// ## Food that comes and goes

pub fn FoodWeb.lay_egg(edit self, family: Size, scent: Scent) {
  claim @bodies == old @bodies + [Body.new(family, scent)]
  claim @supplied == old @supplied + yolk_mass

  @bodies.push(Body.new(family, scent))
  @supplied += yolk_mass
}

pub fn FoodWeb.grow_algae(edit self, patch: Size) {
  claim @bodies == old @bodies

  @patches[patch].settled += 1
  @supplied += 1
}

pub fn FoodWeb.add_shrimp(edit self) {
  proved require @shrimp < most_shrimp
  claim @bodies == old @bodies

  @shrimp += 1
  @supplied += shrimp_mass
}

pub fn FoodWeb.stir(edit self, patch: Size) {
  if @patches[patch].settled == 0 { return }
  @patches[patch].settled -= 1
  @patches[patch].afloat += 1
}

pub fn FoodWeb.settle(edit self, patch: Size) {
  if @patches[patch].afloat == 0 { return }
  @patches[patch].afloat -= 1
  @patches[patch].settled += 1
}

pub fn FoodWeb.wither(edit self, patch: Size) {
  @settle(patch)
  if @patches[patch].settled == 0 { return }
  @patches[patch].settled -= 1
  @spoiled += 1
}

pub fn FoodWeb.lose_shrimp(edit self) {
  require @shrimp > 0

  @shrimp -= 1
  @spoiled += shrimp_mass
}

// ## Meals

// A hunter's jaws are no good for algae.
pub fn FoodWeb.graze(edit self, id: Size, patch: Size) {
  spec can_graze =
    can_eat(old @bodies[id]) and not old @bodies[id].is_hunter and old @patches[patch].afloat > 0
  claim @bodies[id].mass == old @bodies[id].mass + (if can_graze { 1 } else { 0 })
  claim if can_graze { @bodies[id].hunger == 0 } else { identical(self, old self) }
  claim are_alike_but_for(id, old @bodies, @bodies)

  if not @bodies[id].is_growing() or @bodies[id].is_hunter or @patches[patch].afloat == 0 { return }
  @patches[patch].afloat -= 1
  @bodies[id].eat(1)
}

pub fn FoodWeb.catch_shrimp(edit self, id: Size) -> Bool {
  claim result == (can_eat(old @bodies[id]) and old @shrimp > 0)
  claim @bodies[id].mass == old @bodies[id].mass + (if result { 2 } else { 0 })
  claim @bodies[id].shrimp_caught == old @bodies[id].shrimp_caught + (if result { 1 } else { 0 })
  claim if result { @bodies[id].hunger == 0 } else { identical(self, old self) }
  claim are_alike_but_for(id, old @bodies, @bodies)

  if not @bodies[id].is_growing() or @shrimp == 0 { return false }
  @shrimp -= 1
  @bodies[id].eat_shrimp()
  true
}

// This shrimp is a new one, and goes straight into the body, so it's never among those that swim.
pub fn FoodWeb.hand_feed(edit self, id: Size) -> Bool {
  claim result == can_eat(old @bodies[id])
  claim @bodies[id].mass == old @bodies[id].mass + (if result { 2 } else { 0 })
  claim @bodies[id].shrimp_caught == old @bodies[id].shrimp_caught + (if result { 1 } else { 0 })
  claim if result { @bodies[id].hunger == 0 } else { identical(self, old self) }
  claim are_alike_but_for(id, old @bodies, @bodies)
  claim @supplied == old @supplied + (if result { 2 } else { 0 })
  claim @shrimp == old @shrimp and @spoiled == old @spoiled

  if not @bodies[id].is_growing() { return false }
  @supplied += shrimp_mass
  @bodies[id].eat_shrimp()
  true
}

// A hunter tastes what it has caught, and lets go of a relative unless it's starving.
pub fn FoodWeb.bite(edit self, hunter: Size, prey: Size) -> Bite {
  require hunter < @bodies.size and prey < @bodies.size

  spec biter = old @bodies[hunter]
  spec bitten = old @bodies[prey]
  spec is_known_kin = biter.family == bitten.family and -6 <= biter.scent - bitten.scent <= 6
  spec fits = biter.is_hunter
    and can_eat(biter)
    and bitten.fate == :in_pond
    and bitten.stage != :egg
    and 0 < bitten.mass * 3 <= biter.mass * 2

  claim (result == :missed) == (hunter == prey or not fits)
  claim if result != :missed {
    (result == :spared) == (is_known_kin and biter.hunger < 12 * 30)
  }

  claim if result != :swallowed { identical(self, old self) }
  claim if result == :swallowed {
    @bodies[prey].fate == :eaten
      and @bodies[hunter].mass == biter.mass + bitten.mass
      and @bodies[hunter].hunger == 0
  }

  // These are the harms: a bystander or the hunter is hurt, or a hunter that has just fed eats its
  // double.
  claim every id in 0..@bodies.size {
    id == prey or id == hunter or @bodies[id] == (old @bodies)[id]
  }

  claim @bodies[hunter].fate == biter.fate
  claim if biter.hunger == 0 and biter.family == bitten.family and biter.scent == bitten.scent {
    @bodies[prey] == bitten
  }

  if hunter == prey or not @bodies[hunter].can_swallow(@bodies[prey]) { return :missed }
  if @bodies[hunter].recognizes(@bodies[prey]) and not @bodies[hunter].is_starving() {
    return :spared
  }

  meal = @bodies[prey].mass
  @bodies[prey].be_eaten()
  @bodies[hunter].eat(meal)
  :swallowed
}

// ## Growing up

pub fn FoodWeb.hatch(edit self, id: Size) {
  spec can_hatch = old @bodies[id].stage == :egg and old @bodies[id].fate == :in_pond
  claim @bodies[id].mass == (if can_hatch { 6 } else { old @bodies[id].mass })
  claim are_alike_but_for(id, old @bodies, @bodies)

  @bodies[id].hatch()
}

pub fn FoodWeb.grow_jaws(edit self, id: Size) {
  claim if can_eat(old @bodies[id]) {
    @bodies[id].is_hunter == (old @bodies[id].shrimp_caught >= 5)
  }

  claim are_alike_but_for(id, old @bodies, @bodies)

  @bodies[id].grow_jaws()
}

pub fn FoodWeb.start_legs(edit self, id: Size) {
  claim if can_eat(old @bodies[id]) { (@bodies[id].stage == :legs) == (old @bodies[id].mass >= 30) }
  claim are_alike_but_for(id, old @bodies, @bodies)

  @bodies[id].start_legs()
}

// Time passes for everyone at once, so that nobody can be skipped or counted twice.
pub fn FoodWeb.pass_tick(edit self) {
  claim every id, was in old @bodies {
    @bodies[id].hunger == was.hunger + (if can_eat(was) { 1 } else { 0 })
  }

  claim every id, was in old @bodies {
    is_due = must_burn(was, was.hunger + 1)
    @bodies[id].mass == was.mass - (if is_due and was.mass > 0 { 1 } else { 0 })
      and @bodies[id].fate == (if is_due and was.mass == 0 { :starved } else { was.fate })
  }

  claim every id, was in old @bodies {
    is_making_legs = was.fate == :in_pond and was.stage == :legs and was.leg_age < 16 * 30
    @bodies[id].leg_age == was.leg_age + (if is_making_legs { 1 } else { 0 })
  }

  // This is the harm: time wastes or kills one that has eaten in the last 12 seconds.
  claim every id, was in old @bodies {
    if @bodies[id].hunger < 12 * 30 {
      @bodies[id].mass == was.mass and @bodies[id].fate == was.fate
    }
  }

  for edit body in @bodies { body.pass_tick() }
}

pub fn FoodWeb.leave(edit self, id: Size) {
  spec was = old @bodies[id]
  spec can_leave = was.fate == :in_pond and was.stage == :legs and was.leg_age == 16 * 30
  claim @bodies[id].fate == (if can_leave { :left } else { was.fate })
  claim are_alike_but_for(id, old @bodies, @bodies)

  @bodies[id].leave()
}

pub fn FoodWeb.strand(edit self, id: Size) {
  claim if old @bodies[id].fate == :in_pond { @bodies[id].fate == :stranded }
  claim are_alike_but_for(id, old @bodies, @bodies)

  @bodies[id].strand()
}
