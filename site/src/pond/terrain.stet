// The lie of the land before anyone digs in it. Heights are in millimeters.
import shading { Vec2, noise, saturate, sin, smoothstep, vec2 }

data Hollow { center: Vec2, radii: Vec2, depth: F32 }

// The pond is three hollows that overlap, so it breaks into pools as it dries.
pub const pond_center = vec2(62, 42)

const pond = [
  Hollow { center: pond_center, radii: vec2(33, 27), depth: 330 },
  Hollow { center: vec2(29, 50), radii: vec2(21, 18), depth: 235 },
  Hollow { center: vec2(86, 57), radii: vec2(20, 15), depth: 215 },
]

// This pool lies on a rise, so a channel can lead its water down to the pond.
pub const high_pool_center = vec2(111, 38)
const high_pool = Hollow { center: high_pool_center, radii: vec2(12, 15), depth: 310 }

// How far the hollow sinks below the plain at this place.
fn Hollow.depth_at(self, at: Vec2) -> F32 {
  wobble = vec2(sin(at.y * 0.21 + at.x * 0.07 + 1), sin(at.x * 0.17 - at.y * 0.05)) * 1.8
  @depth * smoothstep(1.1, -0.15, ((at + wobble - @center) / @radii).length())
}

fn sunken(at: Vec2) -> F32 {
  var fourth_powers = high_pool.depth_at(at).powi(4)
  for hollow in pond { fourth_powers += hollow.depth_at(at).powi(4) }

  // This is close to the deepest of them, but has no crease where two meet.
  fourth_powers.sqrt().sqrt()
}

pub fn height_at(at: Vec2) -> F32 {
  rise = 230 * smoothstep(29, 16, (at - high_pool_center).length()) * smoothstep(87, 99, at.x)
  bumps = (noise(at.rotate(vec2(0.11, 0.07))) - 0.5) * 34 + (noise(at * 0.37) - 0.5) * 12
  rise + bumps - sunken(at)
}

// The hollows are lined with clay, which holds water. This goes from 0.0 on open sand to 1.0.
pub fn clay_at(at: Vec2) -> F32 { saturate(sunken(at) / 16) }
