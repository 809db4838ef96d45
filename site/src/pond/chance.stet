// Random numbers in the shapes that the world needs.
import math { tau }
import random { Rng }
import shading { Vec2, direction, mix, sqrt }

pub fn between(edit rng: Rng, low: F32, high: F32) -> F32 { mix(low, high, F32(rng.float())) }

pub fn angle(edit rng: Rng) -> F32 { between(edit rng, 0, tau) }

// Any place in a circle is as likely as any other.
pub fn near(edit rng: Rng, center: Vec2, radius: F32) -> Vec2 {
  center + direction(angle(edit rng)) * sqrt(between(edit rng, 0, 1)) * radius
}
