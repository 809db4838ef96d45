// Where one of the young is, and what's on its mind. Its body is in the food web.
import random { Rng }
import shading { Vec2, sqrt }
import ../rules/body { Body }
import ./basin { Basin }
import ./chance
import ./family { Family }
import ./gauge { Gauge }
import ./genes { Genes }

// `speed` is for a tadpole of middling size, in cells a second. It's negative to swim from the
// goal.
pub table Intent | speed: F32 {
  grazing        | 2
  swirling       | 3
  chasing_shrimp | 3.6
  fleeing        | -5
  roaming        | 2
  hunting        | 4.2
  desperate      | 5.6
  letting_go     | 2.5
  digesting      | 0.9
  growing_legs   | 1.3
  leaving        | 3.4
}

pub data Tadpole {
  family: Family,
  genes: Genes,
  gauge: Gauge = Gauge.new(0, 0),
  quirk: F32,  // This runs from 0.0 to 1.0, and keeps it from swimming just like the rest.
  at: Vec2,
  heading: F32,
  wait: F32,  // It hatches, or is free to change its intent, after this many seconds.
  velocity: Vec2 = Vec2.zero(),
  intent: Intent = :grazing,
  goal: Vec2 = Vec2.zero(),
  company: Size = 0,  // This counts the relatives in its swirl.
  exposure: F32 = 0,  // It has been out of water for this many seconds.
  stroke: F32 = 0,    // Its tail has reached this angle in its beat.
  jaws: F32 = 0,      // This rises to 1.0 as a new hunter takes shape.
}

// It keeps to this for at least `seconds`.
pub fn Tadpole.head_for(edit self, intent: Intent, goal: Vec2, seconds: F32 = 0) {
  (@intent, @goal, @wait) = (intent, goal, seconds)
}

// If the place that it picks is dry, it holds its course, and picks again when it next thinks.
pub fn Tadpole.wander(edit self, intent: Intent, basin: Basin, edit rng: Rng) {
  claim @intent == intent

  goal = chance.near(edit rng, @at + @velocity * 2, 9)
  if basin.is_wet(goal) { @head_for(intent, goal, seconds: 1) } else { @intent = intent }
}

// A meal ends its hunger at once, though it may not think again for a few ticks.
pub fn Tadpole.calm_down(edit self) {
  if @intent == :desperate { @intent = :hunting }
}

// From its snout to the tip of its tail, in cells.
pub fn length_of(body: Body) -> F32 { 0.75 + sqrt(F32(body.mass)) * 0.28 }

// How fast its tail beats, in radians a second.
pub fn Tadpole.stroke_speed(self) -> F32 { 9 + min(@velocity.length(), 8) * 3 }

// A toadlet is shorter than the tadpole was, since it has no tail.
pub fn toadlet_length(body: Body) -> F32 { length_of(body) * 0.62 }
