// The dry year's dust, which bleaches the ground, blows across it, and is whirled up over the clay.
import gpu
import graphics { RenderPass }
import shading { Quad, Rgba, Vec2, direction, noise, sin, smoothstep, srgb, vec2 }
import ../pond/terrain { pond_center }
import ./field { Field }
import ./light { Light }

const pale_dust = srgb(0xfbeccb)
const dark_dust = srgb(0xb98a58)
const devil_radius: F32 = 7

pub fn draw(edit pass: RenderPass, field: Field, light: Light) {
  if light.glare == 0 { return }

  pass.fill_with_alpha(:alpha, pixel => {
    at = pixel.position_2d()
    pale_dust.with_alpha(haze(at, light.time) * dustiness(at, field, light))
  })

  pass.draw_quads(
    gpu.Buffer.of(List.filled_by(3, k => devil_at(light.time + F32(k) * 23))),
    :alpha,
    center => Quad.square(center, devil_radius),
    (pixel, center) => {
      at = pixel.position_2d()
      devil((at - center) / devil_radius, dustiness(at, field, light), light.time)
    },
  )
}

// Rain lays the dust.
fn dustiness(at: Vec2, field: Field, light: Light) -> F32 {
  light.glare * (1 - field.at(at).dampness)
}

fn haze(at: Vec2, time: F32) -> F32 {
  blown = vec2(at.x - time * 13, at.y + sin(at.x * 0.06 + time * 0.7) * 2.5)
  gust = smoothstep(0.4, 0.9, noise(blown * vec2(0.03, 0.09)))
  0.17 + gust * noise(blown * vec2(0.1, 0.9)) * 0.42
}

fn devil_at(time: F32) -> Vec2 {
  pond_center + vec2(sin(time * 0.19) * 34 + sin(time * 0.9) * 2, sin(time * 0.31 + 1) * 17)
}

// It's a spiral, in a square that runs from -1.0 to 1.0.
fn devil(at: Vec2, strength: F32, time: F32) -> Rgba {
  whirled = at.rotate(direction(at.length() * 5 - time * 6))
  wisps = noise(whirled * 4 + 7) * 0.6 + noise(whirled * 13) * 0.4
  thickness = smoothstep(1, 0, at.length()) * (0.5 + wisps * 0.5)
  dark_dust.mix(pale_dust, smoothstep(0.25, 0.7, wisps)).with_alpha(thickness * strength)
}
