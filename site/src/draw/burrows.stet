// The sleepers, seen through the sand. Each burrow fits the toadlet that dug it, so the gap around
// a sleeper shows how much it has burned.
import gpu
import graphics { RenderPass }
import shading {
  Quad, Rgb, Rgba, Vec2, abs, direction, noise, saturate, sin, smoothstep, sqrt, srgb, transparent,
  vec2,
}
import ../pond/grid { tick_seconds }
import ../pond/world { World }
import ./light { Light }
import ./palette
import ./shapes { blend, ellipse, limb, over }

const dry_hollow = srgb(0x7a4a2a)
const damp_hollow = srgb(0x0c5c66)
const water = srgb(0x4ff0f0)
const outline = srgb(0x2a160c)
const sand = srgb(0xe9bb84)
const ash = srgb(0x3c3835)
const gold = srgb(0xffd23c)

// `room` is the burrow's radius, and `size` the sleeper's. `puff` runs from 0.0 to 1.0 just after
// it has died.
data Sprite {
  at: Vec2,
  heading: F32,
  room: F32,
  size: F32,
  color: Rgb,
  is_alive: Bool,
  is_damp: Bool,
  is_parent: Bool,
  puff: F32,
}

pub fn draw(edit pass: RenderPass, world: World, watched: Size?, light: Light) {
  (sprites, weather) = (gpu.Buffer.of(sprites_of(world, watched)), world.weather)

  // They come into view from the year's very first tick, when a tap can already find them. All but
  // the parents go with the storm's first drops.
  age = max(weather.month_age(), tick_seconds)
  arrived = if weather.months_passed() == 0 { saturate(age / 0.4) } else { 1 }
  shown = arrived * smoothstep(1, 0.85, weather.gathering())
  pass.draw_quads(
    sprites,
    :alpha,
    sprite => Quad.square(sprite.at, sprite.room + 1.2),
    (pixel, sprite) => faded(sprite.burrow_at(pixel.position_2d() - sprite.at, light), shown),
  )
  pass.draw_quads(
    sprites,
    :alpha,
    sprite => Quad.square(sprite.at, sprite.room + (if sprite.is_parent { 2.4 } else { 0.4 })),
    (pixel, sprite) => faded(
      sprite.sleeper_at(pixel.position_2d() - sprite.at, light),
      if sprite.is_parent { 1 } else { shown },
    ),
  )
}

fn faded(color: Rgba, share: F32) -> Rgba { color.rgb().with_alpha(color.a * share) }

// Burrows crowd together, so the large lie under the small, and the dead under the living.
fn sprites_of(world: World, watched: Size?) -> List<Sprite> {
  brood = world.brood
  var layers = List<((Bool, Bool, Bool, Int), Sprite)>()
  for toadlet in brood.toadlets.all {
    sleeper = brood.sleepers.all.get(toadlet.id) else continue
    has_just_died = sleeper.died_in == world.weather.months_passed()
    sprite = Sprite {
      at: toadlet.toad.at,
      heading: toadlet.toad.heading,
      room: radius_of(brood.web.bodies[toadlet.id].mass) + 0.1,
      size: radius_of(sleeper.mass),
      color: palette.of_family(toadlet.toad.family),
      is_alive: sleeper.is_alive(),
      is_damp: sleeper.is_damp(),
      is_parent: brood.pairs.any(pair => pair.has(toadlet.id)),
      puff: if has_just_died { saturate(world.weather.month_age()) } else { 1 },
    }

    layers.push(((toadlet.id == watched, sprite.is_parent, sprite.is_alive, -sleeper.mass), sprite))
  }

  layers.sorted_by(layer => layer.0).map(layer => layer.1)
}

// This makes the most of the last few units, which decide who lives.
fn radius_of(mass: Size) -> F32 { 0.33 + sqrt(F32(mass - 17)) * 0.105 }

fn Sprite.burrow_at(self, at: Vec2, light: Light) -> Rgba {
  beyond = at.length() - @room
  hollow = if @is_damp {
    damp_hollow.mix(water, light.coverage(abs(beyond - 0.25) - 0.12))
      .with_alpha(smoothstep(0.9, 0.4, beyond) * 0.9)
  } else {
    dry_hollow.with_alpha(smoothstep(0.2, -0.15, beyond) * (if @is_alive { 0.5 } else { 0 }))
  }

  ring = light.coverage(abs(beyond - sqrt(@puff)) - 0.1) * (1 - @puff)
  over(ash.with_alpha(ring), hollow)
}

fn Sprite.sleeper_at(self, at: Vec2, light: Light) -> Rgba {
  if not @is_alive { return @cross_at(at, light) }
  over(@toad_at(at, light), if @is_parent { @halo_at(at, light) } else { transparent })
}

fn Sprite.halo_at(self, at: Vec2, light: Light) -> Rgba {
  ring = abs(at.length() - @room - 1.2 - sin(light.time * 5) * 0.2) - 0.3
  gold.mix(outline, 1 - light.coverage(ring)).with_alpha(light.coverage(ring - 0.16))
}

// It has its legs tucked in and its eyes shut, and breathes slowly.
fn Sprite.toad_at(self, from_center: Vec2, light: Light) -> Rgba {
  size = @size * (1 + sin(light.time * 2.5 + @heading * 9) * 0.03)
  local = from_center.rotate(direction(-@heading)) / size
  at = vec2(local.x, abs(local.y))
  trunk = blend(
    ellipse(at + vec2(0.1, 0), vec2(0.8, 0.6)),
    ellipse(at - vec2(0.58, 0), vec2(0.5, 0.42)),
    0.2,
  )
  haunch = limb(at, vec2(-0.75, 0.4), vec2(-0.1, 0.7), 0.27, 0.17)
  eye = (at - vec2(0.66, 0.3)).length() - 0.19
  body = min(min(trunk, eye), haunch)

  // Lines mark off its haunches, and its eyelids.
  lines = min(abs(min(trunk, eye)) - 0.02, limb(at, vec2(0.54, 0.36), vec2(0.78, 0.26), 0.04, 0.04))
  lit = 1 + light.facing(from_center / size) * 0.25 - smoothstep(-0.3, 0.1, trunk) * 0.35
  grains = smoothstep(0.55, 0.9, noise((from_center + @at) * 14)) * 0.12
  skin = (@color * lit)
    .mix(sand, max(grains, light.coverage(eye, size) * 0.6))
    .mix(outline, light.coverage(lines, size) * 0.75)
  edge = if @is_damp { water } else { outline }
  over(
    skin.with_alpha(light.coverage(body, size)),
    edge.with_alpha(light.coverage(body - 0.08 / size, size)),
  )
}

fn Sprite.cross_at(self, at: Vec2, light: Light) -> Rgba {
  arm = limb(at.map(abs), Vec2.zero(), vec2(0.42, 0.42), 0.14, 0.1)
  edge = water.with_alpha(if @is_damp { light.coverage(arm - 0.1) } else { 0 })
  over(ash.with_alpha(light.coverage(arm)), edge)
}
