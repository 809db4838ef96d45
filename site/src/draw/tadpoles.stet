// How tadpoles look. Each is drawn facing along x, with its head at the origin, and is 1.0 long.
import gpu
import graphics { RenderPass }
import shading {
  Quad, Rgb, Rgba, Vec2, abs, direction, mix, noise, rgb, saturate, sin, smoothstep, sqrt, srgb,
  transparent, vec2, white,
}
import ../pond/tadpole { Tadpole, length_of }
import ../pond/world { World }
import ../rules/body { Body, leg_ticks }
import ./light { Light }
import ./palette
import ./shapes { blend, ellipse, limb, over }

const ink = srgb(0x17130f)
const bronze = srgb(0xd98a26)
const beak = srgb(0xfff6e0)
const olive = srgb(0x97a23e)
const iris = srgb(0xe0c070)
const dried = srgb(0x6b5136)

// The dead lie under the living, the large swim over the small, and the one that's being watched is
// on top of them all.
const top_layer = 255

// `depth` is that of the water under it, in millimeters.
data Sprite {
  at: Vec2,
  heading: F32,
  length: F32,
  stroke: F32,
  depth: F32,
  color: Rgb,
  jaws: F32,
  legs: F32,
  is_dead: Bool,
  layer: u8,
}

pub fn draw(edit pass: RenderPass, world: World, watched: Size?, lead: F32, light: Light) {
  var list = List<Sprite>()
  for id, tadpole in world.brood.tadpoles {
    body = world.brood.web.bodies[id]
    if body.stage != :egg and body.fate is not :left | :eaten {
      sprite = sprite_of(tadpole, body, world.basin.depth_at(tadpole.at), lead)
      list.push(Sprite { ..sprite, layer: if id == watched { top_layer } else { sprite.layer } })
    }
  }

  list.sort_by(sprite => sprite.layer)
  (sprites, washed) = (gpu.Buffer.of(list), world.weather.gathering())
  pass.draw_quads(
    sprites,
    :alpha,
    sprite => sprite.quad(light.shadow * (0.05 + sprite.depth * 0.004)),
    (pixel, sprite) => {
      blurred = Light { ..light, pixel: light.pixel + sprite.depth * 0.001 }
      light.shade(sprite.color_at(pixel.uv, blurred).a * (if sprite.is_dead { 0 } else { 0.35 }))
    },
  )
  pass.draw_quads(
    sprites,
    :alpha,
    sprite => sprite.quad(Vec2.zero()),
    (pixel, sprite) => {
      color = sprite.color_at(pixel.uv, light)
      if sprite.is_dead { dried.with_alpha(color.a * 0.6 * (1 - washed)) } else { color }
    },
  )
}

fn sprite_of(tadpole: Tadpole, body: Body, depth: F32, lead: F32) -> Sprite {
  is_dead = body.fate != :in_pond
  ahead = if is_dead { 0 } else { lead }
  Sprite {
    at: tadpole.at + tadpole.velocity * ahead,
    heading: tadpole.heading,
    length: length_of(body) * (1 + tadpole.jaws * 0.12),
    jaws: tadpole.jaws,
    legs: F32(body.leg_age) / F32(leg_ticks),
    stroke: tadpole.stroke + tadpole.stroke_speed() * ahead,
    depth: if is_dead { 0 } else { depth },
    color: palette.of_family(tadpole.family),
    is_dead,
    layer: if is_dead { 0 } else { u8(min(body.mass / 4 + 1, top_layer - 1)) },
  }
}

const extent = vec2(1.3, 0.8)
const middle = vec2(-0.27, 0)

fn Sprite.quad(self, offset: Vec2) -> Quad {
  Quad.rectangle(
    @at + offset + direction(@heading) * middle.x * @length,
    extent * @length,
    @heading,
  )
}

fn Sprite.color_at(self, uv: Vec2, light: Light) -> Rgba {
  at = (uv - 0.5) * extent + middle
  over(@head_at(at, light), over(@legs_at(at, light), @tail_at(at, light)))
}

// A wave runs down the tail, whose clear fin shows the family's color.
fn Sprite.tail_at(self, at: Vec2, light: Light) -> Rgba {
  along = saturate((-0.08 - at.x) / mix(0.78, 0.3, @legs * @legs))
  aside = abs(at.y - sin(along * 5.5 - @stroke) * along * 0.13)
  ends = smoothstep(0, 0.02, along) * smoothstep(1, 0.92, along)
  muscle = light.coverage(aside - 0.055 * (1 - along * 1.3), @length) * smoothstep(0.85, 0.5, along)
  fin = light.coverage(aside - 0.085 * sqrt(1 - along * along), @length)
    * smoothstep(0.05, 0.45, along)
  over(
    ink.mix(bronze * 0.2, @jaws).with_alpha(muscle * ends),
    (@color * mix(0.15, 1, along)).with_alpha(fin * ends * 0.92),
  )
}

// The hind legs come first, and kick in time with the tail. The arms break out near the end.
fn Sprite.legs_at(self, local: Vec2, light: Light) -> Rgba {
  if @legs == 0 { return transparent }

  at = vec2(local.x, abs(local.y))
  (hip, grown) = (vec2(-0.15, 0.08), 0.3 + @legs * 0.7)
  knee = hip + vec2(0, 0.19) * grown
  foot = knee + vec2(-0.2, 0.03 + sin(@stroke) * 0.05) * grown
  hand = vec2(0.05, 0.12) + vec2(0.1, 0.14) * smoothstep(0.6, 0.85, @legs)
  hind = min(limb(at, hip, knee, 0.05 * grown, 0.035), limb(at, knee, foot, 0.035, 0.02))
  outline = min(hind, limb(at, vec2(0.03, 0.1), hand, 0.03, 0.02))
  (olive * 0.4).with_alpha(light.coverage(outline, @length))
}

// A hunter is bronze, and its jaw muscles bulge on each side of a notched beak.
fn Sprite.head_at(self, local: Vec2, light: Light) -> Rgba {
  at = vec2(local.x, abs(local.y))
  cheek = (at - vec2(0.12, 0.115 * @jaws)).length() - 0.115 * @jaws
  gape = 0.045 + sin(@stroke) * 0.018
  mouth = (at - vec2(0.26, 0)).length() - gape * 1.5 * @jaws
  outline = max(blend(ellipse(at, vec2(0.22, 0.165 + at.x * 0.08)), cheek, 0.04), -mouth)

  sunward = local.rotate(direction(@heading)) + light.shadow.normalize_or_zero() * 0.07
  shine = smoothstep(0.1, 0, sunward.length())
  flecks = smoothstep(0.68, 0.9, noise(local * 42))
  grazer = ink + @color * (flecks * 0.1 + 0.008) + white * shine * 0.05
  muscle = smoothstep(0.02, -0.08, cheek) * 0.6 + shine * 0.4 - flecks * 0.3
  hunter = ink.mix(bronze * (0.55 + muscle), smoothstep(0, -0.045, outline))

  eye = (at - vec2(0.1, 0.075)).length()
  grazer
    .mix(hunter, @jaws)
    .mix(olive * smoothstep(0.02, -0.1, outline), smoothstep(0.3, 1, @legs) * 0.6)
    .mix(beak, light.coverage(mouth - 0.03, @length) * @jaws)
    .mix(iris, light.coverage(eye - 0.03, @length) * 0.3)
    .mix(ink, light.coverage(eye - 0.02 - @jaws * 0.008, @length))
    .with_alpha(light.coverage(outline, @length))
}
