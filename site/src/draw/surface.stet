// The water's surface, which bends the view of what's under it, and mirrors the sky.
import graphics { Texture }
import shading { Camera2d, Rgb, Vec2, noise, rgb, saturate, smoothstep, vec2 }
import ./light { Light }

// `below` is the picture of everything under the surface, as seen through `view`.
pub fn color_at(at: Vec2, depth: F32, below: Texture, view: Camera2d, light: Light) -> Rgb {
  if depth <= 0 { return below.sample((at - view.top_left) / view.size).rgb() }

  tilt = breeze(at, light.time) * smoothstep(0, 30, depth)
  seen = below.sample((at + tilt * 0.3 - view.top_left) / view.size).rgb()
  cloud = smoothstep(0.5, 0.9, noise((at + tilt * 7) * vec2(0.035, 0.06) + light.time * 0.02))
  mirrored = light.sky.mix(rgb(1, 1, 1), cloud) * (0.025 + cloud * 0.06)
  glint = saturate(light.facing(tilt) - 0.25) * 0.5

  // A thin bright line runs along the shore, where the water curves up to meet the mud.
  shore = smoothstep(0, 1.2, depth) * smoothstep(4.5, 1.2, depth) * 0.16
  seen
    + (mirrored + light.sky.mix(rgb(1, 1, 1), 0.6) * glint) * saturate(depth / 3)
    + light.sky.mix(rgb(1, 1, 1), 0.6) * shore
}

// How the wind tilts the surface.
fn breeze(at: Vec2, time: F32) -> Vec2 {
  along = at * vec2(0.35, 0.6)
  (vec2(noise(along + vec2(time * 0.5, 0)), noise(along + vec2(17, time * 0.6))) - 0.5) * 0.4
}
