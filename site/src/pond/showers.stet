// The viewer's showers: the one that's held, and those that are fading where they were let go.
import shading { Vec2 }
import ../rules/ticks { ticks_per_second }
import ./grid { Cell, tick_seconds }

pub const shower_radius: F32 = 8

// A shower fades for a second once it's let go, so that even a tap brings some rain.
const fading_ticks = ticks_per_second

// `strength` is 1.0 while it's held, and then falls toward 0.0.
pub data Shower { at: Vec2, strength: F32 }

// `age` is the ticks since it was let go.
data Fading { at: Vec2, age: Size = 0 }

pub type Showers { held: Vec2? = none, fading: List<Fading> = [] }

pub fn Showers.new() -> Showers { Showers {} }

pub fn Showers.hold(edit self, at: Vec2) { @held = at }

// Those that have faded away are kept until now, since a finger may catch up on their last ticks.
// So the latest is always there for `was_held_within`.
pub fn Showers.let_go(edit self) {
  at = @held.take() else return

  // An earlier one at the same place is lighter, so it would add only raindrops to look at.
  // Dropping it keeps those from piling up under many taps. They use random numbers, so today's
  // seasons depend on this.
  @fading.retain(one => one.age < fading_ticks and one.at != at)
  @fading.push(Fading { at })
}

pub fn Showers.step(edit self) {
  for edit one in @fading { one.age += 1 }
}

// Whether one is held, or was let go no more than this many ticks ago.
pub fn Showers.was_held_within(self, ticks: Int) -> Bool {
  @held is not none or (@fading.last() is some(latest) and latest.age <= ticks)
}

// What falls in this tick.
pub fn Showers.this_tick(self) -> ShowerRain {
  ShowerRain { falling: @held_shower() + @fading_showers(0) }
}

// What the held shower would have added to an earlier tick's rain.
pub fn Showers.missed_tick(self, ticks_ago: Size) -> ShowerRain {
  ShowerRain { falling: @held_shower(), fallen: @fading_showers(ticks_ago) }
}

fn Showers.held_shower(self) -> List<Shower> {
  if @held is some(at) { [Shower { at, strength: 1 }] } else { [] }
}

fn Showers.fading_showers(self, ticks_ago: Size) -> List<Shower> {
  @fading
    .filter(one => one.age - ticks_ago < fading_ticks)
    .map(one => Shower { at: one.at, strength: strength_after(one.age - ticks_ago) })
}

// This is about `1 - ticks * tick_seconds`, but rounds differently. That's worth a micrometer of
// rain in some ticks, and today's seasons depend on it. It's also never more than 1.0, though a
// finger may ask about a tick from before the shower was let go.
fn strength_after(ticks: Int) -> F32 {
  var strength: F32 = 1
  for _ in 0..ticks { strength -= tick_seconds }
  strength
}

// One tick's rain from the viewer's showers. A place gets the heaviest of those over it, less any
// that it has had from those that have already `fallen` in that tick.
pub data ShowerRain { falling: List<Shower> = [], fallen: List<Shower> = [] }

// How much each cell under it still gets, from 0.0 to 1.0.
pub fn ShowerRain.shares(self) -> Map<Cell, F32> {
  var shares = heaviest(@falling)
  had = heaviest(@fallen)
  for cell, edit share in shares { share -= had.get(cell) else 0 }
  shares
}

fn heaviest(showers: [Shower]) -> Map<Cell, F32> {
  var strengths = Map<Cell, F32>()
  for shower in showers {
    for cell in grid.cells_near(shower.at, shower_radius) {
      strengths[cell] = max(strengths.get(cell) else 0, shower.strength)
    }
  }

  strengths
}

// Whether it adds a tick to this place's time in the rain.
pub fn ShowerRain.counts_at(self, at: Vec2) -> Bool {
  is_under(at, @falling) and not is_under(at, @fallen)
}

fn is_under(at: Vec2, showers: [Shower]) -> Bool {
  showers.any(shower => (at - shower.at).length() <= shower_radius)
}
