// The lie of the land before anyone digs in it. Heights are in millimeters.
import shading { Vec2, noise, saturate, sin, smoothstep, vec2 }

data Hollow { center: Vec2, radii: Vec2, depth: F32 }

// The pond is three hollows that overlap, so it breaks into pools as it dries.
pub const pond_center = vec2(60, 40)

const pond = [
  Hollow { center: pond_center, radii: vec2(35, 29), depth: 330 },
  Hollow { center: vec2(24, 48), radii: vec2(19, 21), depth: 255 },
  Hollow { center: vec2(89, 58), radii: vec2(19, 15), depth: 235 },
]

// This pool lies on a rise, so a channel can lead its water down to the pond.
pub const high_pool_center = vec2(112, 33)
const high_pool = Hollow { center: high_pool_center, radii: vec2(12, 15), depth: 310 }

// How far the hollow sinks below the plain at this place.
fn Hollow.depth_at(self, at: Vec2) -> F32 {
  wobble = vec2(sin(at.y * 0.21 + at.x * 0.07 + 1), sin(at.x * 0.17 - at.y * 0.05)) * 1.8
  out = ((at + wobble - @center) / @radii).length()

  // It's a bowl with a rounded lip.
  @depth * saturate(1 - out * out * 0.75) * smoothstep(1.1, 0.6, out)
}

fn sunken(at: Vec2) -> F32 {
  var fourth_powers = high_pool.depth_at(at).powi(4)
  for hollow in pond { fourth_powers += hollow.depth_at(at).powi(4) }

  // This is close to the deepest of them, but has no crease where two meet.
  fourth_powers.sqrt().sqrt()
}

pub fn height_at(at: Vec2) -> F32 {
  rise = 230 * smoothstep(29, 16, (at - high_pool_center).length()) * smoothstep(87, 99, at.x)
  bumps = (noise(at.rotate(vec2(0.11, 0.07))) - 0.5) * 34 + (noise(at * 0.37) - 0.5) * 12
  rise + bumps - sunken(at)
}

// The hollows are lined with clay, which holds water. This goes from 0.0 on open sand to 1.0.
pub fn clay_at(at: Vec2) -> F32 { saturate(sunken(at) / 16) }
