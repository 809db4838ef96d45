// Where one of the young is, and what's on its mind. Its body is in the food web.
import shading { Vec2, sqrt }
import ../rules/body { Body }
import ./family { Family }

pub type Intent = grazing | swirling

// `goal` is where its intent takes it, and `company` counts the relatives in its swirl. `wait` is
// the seconds until it hatches, and `exposure` the seconds that it has been out of water. `stroke`
// is the angle that its tail has reached in its beat.
// `quirk` is a number of its own from 0.0 to 1.0, which keeps it from swimming just like the rest.
pub data Tadpole {
  family: Family,
  quirk: F32,
  at: Vec2,
  heading: F32,
  wait: F32,
  velocity: Vec2 = Vec2.zero(),
  intent: Intent = :grazing,
  goal: Vec2 = Vec2.zero(),
  company: Size = 0,
  exposure: F32 = 0,
  stroke: F32 = 0,
}

// From its snout to the tip of its tail, in cells.
pub fn length_of(body: Body) -> F32 { 0.75 + sqrt(F32(body.mass)) * 0.28 }

// How fast its tail beats, in radians a second.
pub fn Tadpole.stroke_speed(self) -> F32 { 9 + min(@velocity.length(), 8) * 3 }
