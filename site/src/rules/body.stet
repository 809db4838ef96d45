// One young spadefoot's body, from the egg until it leaves the pond or dies. Everything here is a
// whole number, and other modules can only change a Body through these methods.
import ./ticks { ticks_per_second }

pub const yolk_mass = 6
pub const shrimp_mass = 2
pub const shrimp_to_hunt = 5
pub const min_leg_mass = 30
pub const leg_seconds = 16
pub const leg_ticks = leg_seconds * ticks_per_second
pub const starving_seconds = 12

// A hunter knows a relative whose scent is within this much of its own.
pub const scent_tolerance = 6

// Brothers and sisters smell much alike, but not exactly.
pub type Scent = Int where 0 <= it <= 9

pub type Stage = egg | tadpole | legs
pub type Fate = in_pond | left | eaten | stranded | starved

// `hunger` is the ticks since its last meal, and `leg_age` the ticks since its legs began.
pub type Body {
  pub readonly family: Size,
  pub readonly scent: Scent,
  pub readonly stage: Stage = :egg,
  pub readonly fate: Fate = :in_pond,
  pub readonly mass: Size = 0,
  pub readonly eaten: Size = 0,
  pub readonly burned: Size = 0,
  pub readonly shrimp_caught: Size = 0,
  pub readonly is_hunter: Bool = false,
  pub readonly hunger: Size = 0,
  pub readonly leg_age: Size = 0,
}
  claim @mass == @eaten - @burned
  claim if @stage == :egg { @eaten == 0 and @hunger == 0 }
  claim if @is_hunter { @shrimp_caught >= 5 }
  claim if @stage == :legs { @mass >= 30 and @leg_age <= 16 * 30 } else { @leg_age == 0 }
  claim if @fate == :left { @stage == :legs and @leg_age == 16 * 30 }

pub fn Body.new(family: Size, scent: Scent) -> Body {
  claim result.stage == :egg and result.mass == 0 and result.shrimp_caught == 0
  claim result.family == family and result.scent == scent and result.fate == :in_pond

  Body { family, scent }
}

// Only a living tadpole that hasn't begun its legs can eat.
pub fn Body.is_growing(self) -> Bool { @fate == :in_pond and @stage == :tadpole }

pub fn Body.is_swimming(self) -> Bool { @fate == :in_pond and @stage != :egg }

pub fn Body.is_starving(self) -> Bool { @hunger >= starving_seconds * ticks_per_second }

pub fn Body.has_finished_legs(self) -> Bool { @stage == :legs and @leg_age >= leg_ticks }

pub fn Body.recognizes(self, other: Body) -> Bool {
  @family == other.family and (@scent - other.scent).abs() <= scent_tolerance
}

// A hunter's jaws fit around anything up to two thirds of its own mass. One that has wasted away to
// nothing isn't food.
pub fn Body.can_swallow(self, prey: Body) -> Bool {
  @is_hunter and @is_growing() and prey.is_swimming() and 0 < prey.mass * 3 <= @mass * 2
}

// A hatchling's first meal is its yolk.
pub fn Body.hatch(edit self) {
  if @stage != :egg or @fate != :in_pond { return }
  @stage = :tadpole
  @eat(yolk_mass)
}

pub fn Body.eat(edit self, units: Size) {
  require @is_growing() and units > 0

  @mass += units
  @eaten += units
  @hunger = 0
}

pub fn Body.eat_shrimp(edit self) {
  require @is_growing()

  @eat(shrimp_mass)
  @shrimp_caught += 1
}

pub fn Body.grow_jaws(edit self) {
  if @is_growing() and @shrimp_caught >= shrimp_to_hunt { @is_hunter = true }
}

pub fn Body.start_legs(edit self) {
  if @is_growing() and @mass >= min_leg_mass { @stage = :legs }
}

// A starving tadpole lives on its own body, and a hunter's big muscles use that up three times as
// fast. One that's growing legs lives on its tail, which isn't counted.
pub fn Body.pass_tick(edit self) {
  if @fate != :in_pond or @stage == :egg { return }
  if @stage == :legs {
    @leg_age = min(@leg_age + 1, leg_ticks)
    return
  }

  @hunger += 1
  ticks_per_unit = if @is_hunter { ticks_per_second } else { 3 * ticks_per_second }
  if not @is_starving() or @hunger % ticks_per_unit != 0 { return }
  if @mass == 0 {
    @fate = :starved
    return
  }

  @mass -= 1
  @burned += 1
}

pub fn Body.leave(edit self) {
  if @fate == :in_pond and @has_finished_legs() { @fate = :left }
}

pub fn Body.strand(edit self) {
  if @fate == :in_pond { @fate = :stranded }
}

pub fn Body.be_eaten(edit self) {
  if @fate == :in_pond { @fate = :eaten }
}
