// Falling rain, and the rings that it and the animals make on the water.
import gpu
import graphics { RenderPass }
import shading { Quad, Rgba, Vec2, abs, exp, rgb, rgba, saturate, sin, smoothstep, step, vec2 }
import ../pond/showers { Shower, shower_radius }
import ../pond/splashes { Splash }
import ./field { Field }
import ./light { Light }

// A drop is seen falling for this long before it lands, and comes from this way.
const falling_seconds: F32 = 0.3
const upwind = vec2(-6, -20)

fn drops_in(splashes: [Splash]) -> gpu.Buffer<Splash> {
  gpu.Buffer.of(splashes.filter(splash => splash.kind == :raindrop))
}

pub fn draw_streaks(edit pass: RenderPass, splashes: [Splash], light: Light) {
  pass.draw_quads(
    drops_in(splashes),
    :alpha,
    drop => streak_quad(drop, light),
    (pixel, _) => rgb(0.95, 0.98, 1).with_alpha(pixel.uv.x * (1 - abs(pixel.uv.y * 2 - 1)) * 0.8),
  )
}

fn streak_quad(drop: Splash, light: Light) -> Quad {
  height = saturate(1 - drop.age / falling_seconds)
  tip = drop.at + upwind * height
  Quad.stroke(tip + upwind * 0.22, tip, if height > 0 { light.pixel * 1.2 } else { 0 })
}

// How much a place is shaded by the darkest of the showers' clouds, from 0.0 to 1.0.
pub fn cloud_at(at: Vec2, showers: gpu.Buffer<Shower>) -> F32 {
  var darkest: F32 = 0
  for shower in showers.items() {
    cloud = smoothstep(2, 0.6, (at - shower.at).length() / shower_radius) * shower.strength
    darkest = max(darkest, cloud)
  }

  darkest
}

// On land, a drop leaves a dark spot that soaks away.
pub fn draw_spots(edit pass: RenderPass, splashes: [Splash], field: Field, light: Light) {
  pass.draw_quads(
    drops_in(splashes),
    :alpha,
    drop => Quad.square(drop.at, if spread(drop) > 0 { 0.4 } else { 0 }),
    (pixel, drop) => {
      spot = light.coverage((pixel.position_2d() - drop.at).length() - 0.24)
      rgb(0.12, 0.06, 0.03)
        .with_alpha(spot * (1 - spread(drop)) * step(field.depth_at(drop.at), 0) * 0.45)
    },
  )
}

// Adds up how the rings tilt the water, as red and green.
pub fn draw_rings(edit pass: RenderPass, splashes: [Splash]) {
  pass.draw_quads(
    gpu.Buffer.of(splashes),
    :sum,
    splash => Quad.square(splash.at, if spread(splash) > 0 { splash.radius } else { 0 }),
    (pixel, splash) => ring_tilt(splash, pixel.position_2d()),
  )
}

// How far a ring has spread, from 0.0 to 1.0.
fn spread(splash: Splash) -> F32 {
  delay = if splash.kind == :raindrop { falling_seconds } else { 0 }
  saturate((splash.age - delay) / (splash.seconds - delay))
}

fn ring_tilt(splash: Splash, at: Vec2) -> Rgba {
  (away, life) = (at - splash.at, (1 - spread(splash)).powi(2))
  ahead = away.length() - splash.radius * 0.8 * (1 - life)
  wave =
    sin(ahead * 7) * exp(-ahead * ahead * 3) * smoothstep(1, 0.85, away.length() / splash.radius)
  tilt = away.normalize_or_zero() * wave * life * 1.5
  rgba(tilt.x, tilt.y, 0, 0)
}
