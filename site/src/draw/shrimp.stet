// How fairy shrimp look: pink slivers that row along on a blur of legs.
import gpu
import graphics { RenderPass }
import shading { Quad, Rgba, Vec2, abs, gray, sin, smoothstep, srgb, vec2 }
import ../pond/shrimp { Shoal }
import ./light { Light }
import ./shapes { limb, over }

const coral = srgb(0xff7a5c)
const blush = srgb(0xffe3d2)
const extent = vec2(1.6, 0.8)

data Sprite { at: Vec2, heading: F32, size: F32, beat: F32 }

pub fn draw(edit pass: RenderPass, shoal: Shoal, lead: F32, light: Light) {
  living = shoal.all.filter(shrimp => not shrimp.is_gone)
  sprites = living.map(shrimp => Sprite {
    at: shrimp.at + shrimp.velocity() * lead,
    heading: shrimp.heading,
    size: 0.3 + smoothstep(0, 0.6, shrimp.age) * 0.7,
    beat: (shrimp.age + lead) * 16,
  })

  pass.draw_quads(
    gpu.Buffer.of(sprites),
    :alpha,
    sprite => Quad.rectangle(sprite.at, extent * sprite.size, sprite.heading),
    (pixel, sprite) => color_at((pixel.uv - 0.5) * extent, sprite.beat, light),
  )
}

// It faces along x.
pub fn color_at(local: Vec2, beat: F32, light: Light) -> Rgba {
  at = vec2(local.x, abs(local.y))
  trunk = limb(at, vec2(0.45, 0), vec2(-0.45, 0), 0.13, 0.05)
  fork = limb(at, vec2(-0.45, 0), vec2(-0.68, 0.11), 0.05, 0.03)
  span = (0.24 + sin(at.x * 13 + beat) * 0.06) * smoothstep(0.42, 0.25, abs(at.x - 0.1))
  legs = light.coverage(at.y - span) * smoothstep(0, 0.05, span) * (0.7 + sin(at.x * 60) * 0.2)
  eyes = light.coverage((at - vec2(0.54, 0.12)).length() - 0.04)
  over(
    gray(0.01).with_alpha(eyes),
    over(coral.with_alpha(light.coverage(min(trunk, fork))), blush.with_alpha(legs)),
  )
}
