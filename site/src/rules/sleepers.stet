// The toadlets that are sleeping through a dry year, and living on their mass. As in the food web,
// the claims write out their own numbers.
import ./body { Body }
import ./ticks { ticks_per_second }

pub const least_mass = 20
pub const dry_burn = 2
pub const damp_burn = 1
const ticks_to_damp = ticks_per_second / 2

// `mass` is what it has left, and its body keeps the mass that it had on leaving. Months count
// from 1, and `rain_ticks` is how long its burrow has been rained on in this one.
pub type Sleeper {
  pub readonly family: Size,
  pub readonly mass: Size,
  pub readonly burned: Size = 0,
  pub readonly died_in: Size? = none,
  pub readonly rain_ticks: Size = 0,
}
  claim (@died_in is none) == (@mass >= 20)

pub fn Sleeper.is_alive(self) -> Bool { @died_in is none }

pub fn Sleeper.is_damp(self) -> Bool { @rain_ticks >= ticks_to_damp }

fn Sleeper.burn_due(self) -> Size {
  if @is_damp() { damp_burn } else { dry_burn }
}

// How many more months' ends it would live through with no more rain, counting this one's.
pub fn Sleeper.months_in_reserve(self) -> Size {
  spare = @mass - least_mass - @burn_due()
  if spare < 0 { 0 } else { 1 + spare / dry_burn }
}

fn Sleeper.end_month(edit self, month: Size) {
  units = @burn_due()
  @rain_ticks = 0
  if not @is_alive() { return }
  @mass -= units
  @burned += units
  if @mass < least_mass { @died_in = month }
}

// A sleeper's key is its body's id. There are none until the year begins.
pub type Sleepers {
  pub readonly all: Map<Size, Sleeper> = Map(),
  pub readonly months_passed: Size = 0,
}
  claim every method { sleep_on(old @all, @all) }

  // These are the harms: one burns faster than a drought allows, or lives through a month for free.
  claim every _, sleeper in @all { sleeper.burned <= 2 * @months_passed }
  claim every _, sleeper in @all { sleeper.mass < 20 or sleeper.burned >= @months_passed }

// Nobody is lost or gains mass, what each loses has been burned, and the dead stay as they were.
pub spec fn sleep_on(was: Map<Size, Sleeper>, now: Map<Size, Sleeper>) -> Bool {
  every id, before in was {
    now.get(id) is some(after)
      and after.mass <= before.mass
      and after.mass + after.burned == before.mass + before.burned
      and (if before.died_in is some(month) {
        after.died_in == month and after.mass == before.mass
      })
  }
}

// There's a sleeper for each toadlet and for nobody else, which has or has burned all that it left
// the pond with.
pub spec fn account_for(sleepers: Map<Size, Sleeper>, bodies: [Body]) -> Bool {
  (every id, body in bodies { sleepers.has(id) == (body.fate == :left) })
    and every id, sleeper in sleepers {
      id < bodies.size
        and sleeper.family == bodies[id].family
        and sleeper.mass + sleeper.burned == bodies[id].mass
    }
}

pub fn Sleepers.new(bodies: [Body]) -> Sleepers {
  claim account_for(result.all, bodies) and result.months_passed == 0
  claim every _, sleeper in result.all { sleeper.burned == 0 and sleeper.rain_ticks == 0 }

  var all = Map<Size, Sleeper>()
  for id, body in bodies {
    if body.fate == :left { all[id] = Sleeper { family: body.family, mass: body.mass } }
  }

  Sleepers { all }
}

// A tick's rain falls on one burrow.
pub fn Sleepers.rain_on(edit self, id: Size) {
  claim @months_passed == old @months_passed
  claim every other, was in old @all {
    @all.get(other)
      == Sleeper { ..was, rain_ticks: was.rain_ticks + (if other == id { 1 } else { 0 }) }
  }

  edit sleeper = @all.get(id) else panic("only a toadlet has a burrow")
  sleeper.rain_ticks += 1
}

pub fn Sleepers.end_month(edit self) {
  claim @months_passed == old @months_passed + 1
  claim every _, sleeper in @all { sleeper.rain_ticks == 0 }
  claim every id, was in old @all {
    if was.died_in is none {
      @all.get(id) is some(now)
        and now.mass == was.mass - (if was.rain_ticks >= 15 { 1 } else { 2 })
        and now.died_in == (if now.mass < 20 { some(@months_passed) } else { none })
    }
  }

  @months_passed += 1
  for _, edit sleeper in @all { sleeper.end_month(@months_passed) }
}

pub fn Sleepers.living(self) -> Size {
  claim result == @all.count((_, sleeper) => sleeper.mass >= 20)

  @all.count((_, sleeper) => sleeper.is_alive())
}

pub fn Sleepers.living_in(self, family: Size) -> Size {
  claim result == @all.count((_, sleeper) => sleeper.family == family and sleeper.mass >= 20)

  @all.count((_, sleeper) => sleeper.family == family and sleeper.is_alive())
}
