// Patterns and outlines that the shaders share.
import shading { Rgba, Vec2, floor, fract, mix, saturate, vec2 }

// Two numbers from 0.0 to 1.0 that look random, for a place whose coordinates are whole numbers.
pub fn scatter(at: Vec2) -> Vec2 {
  (a, b, c) = (fract(at.x * 0.1031), fract(at.y * 0.103), fract(at.x * 0.0973))
  spread = a * (b + 33.33) + b * (c + 33.33) + c * (a + 33.33)
  vec2(fract((a + b + 2 * spread) * (c + spread)), fract((a + c + 2 * spread) * (b + spread)))
}

// One of the plates that the plane breaks into. `to_edge` is the distance to its nearest edge,
// `outward` points at that edge, and `shade` is a random number of the plate's own.
pub data Plate { to_edge: F32, outward: Vec2, shade: F32 }

// Each plate is the ground that's nearest to one of a scattering of points, about 1.0 apart.
pub fn plate_at(at: Vec2) -> Plate {
  corner = at.map(floor)
  var nearest = vec2(9, 9), second = vec2(9, 8), shade: F32 = 0
  for k in 0..9 {
    square = corner + vec2(F32(k % 3) - 1, F32(k / 3) - 1)
    random = scatter(square)
    offset = square + random * 0.8 + 0.1 - at
    if offset.length_squared() < nearest.length_squared() {
      (second, nearest, shade) = (nearest, offset, fract(random.x * 17))
    } else if offset.length_squared() < second.length_squared() {
      second = offset
    }
  }

  outward = (second - nearest).normalize_or_zero()
  Plate { to_edge: ((nearest + second) / 2).dot(outward), outward, shade }
}

// One color laid on another, either of which may be partly clear.
pub fn over(top: Rgba, bottom: Rgba) -> Rgba {
  alpha = top.a + bottom.a * (1 - top.a)
  bottom.rgb().mix(top.rgb(), top.a / max(alpha, 0.0001)).with_alpha(alpha)
}

// Each shape below gives the distance to its outline, which is negative inside it.

pub fn ellipse(at: Vec2, radii: Vec2) -> F32 { ((at / radii).length() - 1) * min(radii.x, radii.y) }

// A line with round ends, which tapers from one radius to the other.
pub fn limb(at: Vec2, from: Vec2, to: Vec2, from_radius: F32, to_radius: F32) -> F32 {
  along = saturate((at - from).dot(to - from) / max((to - from).length_squared(), 0.00001))
  (at - from.mix(to, along)).length() - mix(from_radius, to_radius, along)
}

// Joins two shapes, and fills in the corner between them over a width of `softness`.
pub fn blend(one: F32, other: F32, softness: F32) -> F32 {
  min(one, other) - saturate(1 - (one - other).abs() / softness).powi(2) * softness / 4
}
