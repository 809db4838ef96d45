// How toads and toadlets look. Each is drawn facing along x, and is 1.0 long from snout to rump.
import gpu
import graphics { RenderPass }
import math { pi }
import shading {
  Quad, Rgb, Rgba, Vec2, abs, direction, mix, noise, saturate, sin, smoothstep, srgb, vec2,
}
import ../pond/adults { Adult }
import ../pond/toad { Toad, airborne_share }
import ../pond/world { World }
import ./light { Light }
import ./palette
import ./shapes { blend, ellipse, limb, over }

const olive = srgb(0x97a23e)
const blotch = srgb(0x3b4a1c)
const belly = srgb(0xfff0d0)
const iris = srgb(0xffd23c)
const pupil = srgb(0x100c08)

// `leap` is how far its legs are stretched, and `throat` how far its call has swelled it. Both run
// from 0.0 to 1.0.
data Sprite { at: Vec2, heading: F32, length: F32, leap: F32, throat: F32, buried: F32, color: Rgb }

pub fn draw(edit pass: RenderPass, world: World, lead: F32, light: Light) {
  adults = world.adults.map(adult => Sprite {
    ..sprite_of(adult.toad, lead),
    throat: throat_of(adult, light.time),
  })

  toadlets = world.brood.toadlets.all.filter(toadlet => not toadlet.is_underground())
  sprites = gpu.Buffer.of(adults + toadlets.map(toadlet => sprite_of(toadlet.toad, lead)))
  pass.draw_quads(
    sprites,
    :alpha,
    sprite => sprite.quad(light.shadow * sprite.length * (0.07 + sprite.leap * 0.22)),
    (pixel, sprite) => light.shade(sprite.color_at(pixel.uv, light).a),
  )
  pass.draw_quads(
    sprites,
    :alpha,
    sprite => sprite.quad(Vec2.zero()),
    (pixel, sprite) => sprite.color_at(pixel.uv, light),
  )
}

fn throat_of(adult: Adult, time: F32) -> F32 {
  if adult.is_calling() { saturate(sin(time * 6 + adult.burrow.x) + 0.6) } else { 0 }
}

fn sprite_of(toad: Toad, lead: F32) -> Sprite {
  leap = sin(saturate((toad.hop + lead / toad.hop_seconds) / airborne_share) * pi)
  Sprite {
    at: toad.at + toad.velocity() * lead,
    heading: toad.heading + sin(toad.buried * 25) * 0.15,
    length: toad.length * (1 + leap * 0.15),
    leap,
    throat: 0,
    buried: toad.buried,
    color: palette.of_family(toad.family),
  }
}

// The quad has room for the hind legs at full stretch.
const extent = vec2(2.4, 1.5)

fn Sprite.quad(self, offset: Vec2) -> Quad {
  Quad.rectangle(@at + offset, extent * @length, @heading)
}

fn Sprite.color_at(self, uv: Vec2, light: Light) -> Rgba {
  local = (uv - 0.5) * extent

  // A toad is the same on both sides, so only one is described.
  at = vec2(local.x, abs(local.y))
  body = blend(
    ellipse(at - vec2(-0.08, 0), vec2(0.42, 0.33)),
    ellipse(at - vec2(0.27, 0), vec2(0.23, 0.23)),
    0.1,
  )
  legs = legs_at(at, @leap)
  sac = (at - vec2(0.46, 0)).length() - 0.25 * @throat

  lit = 0.95 + light.facing(local.rotate(direction(@heading))) * 0.9
  skin = olive.mix(blotch, smoothstep(0.5, 0.62, noise(local * 9 + @color.b * 40)))
  stripe = smoothstep(0.045, 0.02, abs(at.y - 0.07 - (at.x + 0.05).powi(2) * 0.7))
    * smoothstep(0.36, 0.28, abs(at.x + 0.08))
  back = skin.mix(@color, stripe) * (lit * mix(0.4, 1.1, smoothstep(0.02, -0.14, body)))

  var color = belly.with_alpha(light.coverage(sac, @length) * 0.9)
  color = over(
    (skin * mix(0.4, 1, smoothstep(0, -0.06, legs))).with_alpha(light.coverage(legs, @length)),
    color,
  )
  color = over(back.with_alpha(light.coverage(body, @length)), color)
  color = over(eye_at(at - vec2(0.31, 0.16), @length, light), color)

  // It sinks rump first, so its eyes are the last to go.
  above_sand = smoothstep(0, 0.12, at.x - at.y * 0.5 - mix(-1.5, 0.5, @buried.sqrt()))
  color.rgb().with_alpha(color.a * above_sand)
}

fn legs_at(at: Vec2, leap: F32) -> F32 {
  knee = vec2(-0.08, 0.46).mix(vec2(-0.55, 0.3), leap)
  heel = vec2(-0.46, 0.36).mix(vec2(-0.85, 0.17), leap)
  toe = vec2(-0.22, 0.6).mix(vec2(-1.12, 0.27), leap)
  hand = vec2(0.36, 0.4).mix(vec2(0.2, 0.45), leap)
  thigh = limb(at, vec2(-0.34, 0.16), knee, 0.13, 0.08)
  lower = min(limb(at, knee, heel, 0.08, 0.05), limb(at, heel, toe, 0.045, 0.025))
  arm = min(
    limb(at, vec2(0.12, 0.2), vec2(0.16, 0.38), 0.07, 0.05),
    limb(at, vec2(0.16, 0.38), hand, 0.05, 0.035),
  )
  min(min(thigh, lower), arm)
}

// A spadefoot's pupil is an upright slit, like a cat's.
fn eye_at(at: Vec2, length: F32, light: Light) -> Rgba {
  slit = light.coverage(ellipse(at - vec2(0.01, 0.015), vec2(0.028, 0.062)), length)
  iris.mix(pupil, max(slit, smoothstep(0.07, 0.095, at.length())))
    .with_alpha(light.coverage(at.length() - 0.095, length))
}
