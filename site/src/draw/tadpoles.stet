// How tadpoles look. Each is drawn facing along x, with its head at the origin, and is 1.0 long.
import gpu
import graphics { RenderPass }
import shading {
  Quad, Rgb, Rgba, Vec2, abs, direction, mix, noise, rgb, saturate, sin, smoothstep, sqrt, srgb,
  vec2, white,
}
import ../pond/tadpole { Tadpole, length_of }
import ../pond/world { World }
import ../rules/body { Body }
import ./light { Light }
import ./palette
import ./shapes { blend, ellipse, limb, over }

const ink = srgb(0x17130f)
const dried = srgb(0x6b5136)

// `depth` is that of the water under it, in millimeters.
data Sprite {
  at: Vec2,
  heading: F32,
  length: F32,
  stroke: F32,
  depth: F32,
  color: Rgb,
  is_dead: Bool,
}

pub fn draw(edit pass: RenderPass, world: World, lead: F32, light: Light) {
  var list = List<Sprite>()
  for id, tadpole in world.brood.tadpoles {
    body = world.brood.web.bodies[id]
    if body.stage != :egg and body.fate is not :left | :eaten {
      list.push(sprite_of(tadpole, body, world.basin.depth_at(tadpole.at), lead))
    }
  }

  // The dead lie under the living, and the large swim over the small.
  list.sort_by(sprite => if sprite.is_dead { 0 } else { (sprite.length * 8).to_int_clamped() })
  sprites = gpu.Buffer.of(list)
  pass.draw_quads(
    sprites,
    :alpha,
    sprite => sprite.quad(light.shadow * (0.05 + sprite.depth * 0.004)),
    (pixel, sprite) => light.shade(
      sprite.color_at(pixel.uv, Light { ..light, pixel: light.pixel + sprite.depth * 0.001 }).a
        * 0.35
    ),
  )
  pass.draw_quads(
    sprites,
    :alpha,
    sprite => sprite.quad(Vec2.zero()),
    (pixel, sprite) => sprite.color_at(pixel.uv, light),
  )
}

fn sprite_of(tadpole: Tadpole, body: Body, depth: F32, lead: F32) -> Sprite {
  is_dead = body.fate != :in_pond
  ahead = if is_dead { 0 } else { lead }
  Sprite {
    at: tadpole.at + tadpole.velocity * ahead,
    heading: tadpole.heading,
    length: length_of(body),
    stroke: tadpole.stroke + tadpole.stroke_speed() * ahead,
    depth: if is_dead { 0 } else { depth },
    color: palette.of_family(tadpole.family),
    is_dead,
  }
}

const extent = vec2(1.3, 0.8)
const middle = vec2(-0.27, 0)

fn Sprite.quad(self, offset: Vec2) -> Quad {
  Quad.rectangle(
    @at + offset + direction(@heading) * middle.x * @length,
    extent * @length,
    @heading,
  )
}

fn Sprite.color_at(self, uv: Vec2, light: Light) -> Rgba {
  at = (uv - 0.5) * extent + middle
  color = over(@head_at(at, light), @tail_at(at, light))
  if @is_dead { dried.with_alpha(color.a * 0.7) } else { color }
}

// A wave runs down the tail, whose clear fin shows the family's color.
fn Sprite.tail_at(self, at: Vec2, light: Light) -> Rgba {
  along = saturate((-0.08 - at.x) / 0.78)
  aside = abs(at.y - sin(along * 5.5 - @stroke) * along * 0.13)
  ends = smoothstep(0, 0.02, along) * smoothstep(1, 0.92, along)
  muscle = light.coverage(aside - 0.055 * (1 - along * 1.3), @length) * smoothstep(0.85, 0.5, along)
  fin = light.coverage(aside - 0.085 * sqrt(1 - along * along), @length)
    * smoothstep(0.05, 0.45, along)
  over(ink.with_alpha(muscle * ends), (@color * mix(0.15, 1, along)).with_alpha(fin * ends * 0.92))
}

fn Sprite.head_at(self, at: Vec2, light: Light) -> Rgba {
  outline = ellipse(at, vec2(0.22, 0.165 + at.x * 0.08))
  shine = smoothstep(
    0.1,
    0,
    (at.rotate(direction(@heading)) + light.shadow.normalize_or_zero() * 0.07).length(),
  )
  flecks = smoothstep(0.68, 0.9, noise(at * 42)) * 0.1
  eye = (vec2(at.x, abs(at.y)) - vec2(0.11, 0.08)).length()
  iris = light.coverage(abs(eye - 0.022) - 0.007, @length) * 0.3
  (ink + @color * (flecks + 0.008) + white * shine * 0.05).mix(srgb(0xe0c070), iris)
    .with_alpha(light.coverage(outline, @length))
}
