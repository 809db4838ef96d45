// How the plants and stones look from above. Each is cut out of a square that runs from -1.0 to
// 1.0.
import gpu
import graphics { RenderPass }
import math { tau }
import shading {
  Quad, Rgb, Rgba, Vec2, abs, cos, direction, floor, fract, noise, saturate, sin, smoothstep, sqrt,
  srgb, transparent, vec2,
}
import ./garden { Plant }
import ./light { Light }
import ./shapes { over }

const gray_stone = srgb(0xa08c80)
const red_stone = srgb(0xb0704e)
const dark_leaf = srgb(0x3f5a26)
const light_leaf = srgb(0x9cab48)
const cactus_green = srgb(0x6f9a58)
const agave_blue = srgb(0x7fae9f)
const straw = srgb(0xf0dc9c)
const tinder = srgb(0xc89a62)
const poppy_gold = srgb(0xffc21f)
const verbena = srgb(0xc65fc0)
const fruit = srgb(0xc42a62)

pub fn draw(edit pass: RenderPass, plants: gpu.Buffer<Plant>, hour: F32, light: Light) {
  // The flowers open on the morning after the rain, and close at sunset. In a drought they drop.
  bloom = smoothstep(0.05, 0.3, hour) * smoothstep(0.99, 0.9, hour)
    * smoothstep(0.8, 0.3, light.withering)
  pass.draw_quads(
    plants,
    :alpha,
    plant => Quad.square(plant.at + light.shadow * plant.radius * 0.26, plant.radius),
    (pixel, plant) => light.shade(color_at(plant, pixel.uv, bloom, light).a),
  )
  pass.draw_quads(
    plants,
    :alpha,
    plant => Quad.square(plant.at, plant.radius),
    (pixel, plant) => color_at(plant, pixel.uv, bloom, light),
  )
}

fn color_at(plant: Plant, uv: Vec2, bloom: F32, light: Light) -> Rgba {
  at = uv * 2 - 1
  fresh = match plant.kind {
    :stone => stone(plant, at, light)
    :poppy => poppy(plant, at, bloom, light)
    :grass => grass(plant, at, bloom, light)
    :cactus_pad => cactus_pad(plant, at, bloom, light)
    :barrel_cactus => barrel_cactus(plant, at, light)
    :agave => agave(plant, at, light)
    :creosote => creosote(plant, at, bloom, light)
  }

  brightness = sqrt(max(fresh.r * 0.3 + fresh.g * 0.7, 0))
  fresh.rgb().mix(tinder * brightness * 1.1, dryness(plant, light.withering)).with_alpha(fresh.a)
}

// The flowers lose their color first, and then the bushes, one by one. Cacti keep some of theirs.
fn dryness(plant: Plant, withering: F32) -> F32 {
  match plant.kind {
    :stone => 0
    :poppy | :grass => smoothstep(0.05, 0.4 + plant.seed * 0.2, withering)
    :creosote => smoothstep(plant.seed * 0.3, 0.6 + plant.seed * 0.3, withering)
    :cactus_pad | :barrel_cactus | :agave => withering * 0.75
  }
}

// Says which of `count` spokes a place is nearest to, and how far it is to the side of that one.
fn spoke(at: Vec2, count: F32, turn: F32) -> (F32, F32) {
  around = fract((at.y.atan2(at.x + 0.0001) + turn) / tau) * count
  (floor(around), (fract(around) - 0.5) * tau / count * at.length())
}

fn stone(plant: Plant, at: Vec2, light: Light) -> Rgba {
  facet = shapes.plate_at(at * 0.9 + plant.seed * 90)
  outline = at.length() - 0.68 - noise(at.normalize_or_zero() * 1.1 + plant.seed * 90) * 0.3
  lit = 0.85
    + light.facing(at) * 0.5
    + (facet.shade - 0.5) * 0.35
    + noise(at * plant.radius * 4) * 0.15
  (gray_stone.mix(red_stone, fract(plant.seed * 7)) * lit).with_alpha(
    light.coverage(outline, plant.radius)
  )
}

fn poppy(plant: Plant, at: Vec2, bloom: F32, light: Light) -> Rgba {
  open = smoothstep(plant.seed * 0.6, plant.seed * 0.6 + 0.4, bloom)
  around = at.y.atan2(at.x + 0.0001) + plant.angle
  leaves = at.length() - (0.2 + abs(cos(around * 1.5)).powi(3) * 0.7) * (0.5 + open * 0.5)
  petals = at.length() - (0.45 + abs(sin(around * 2.5)) * 0.25) * open + 0.05
  petal = if noise(plant.at * 0.07) > 0.58 { verbena } else { poppy_gold }
  over(
    (petal * (0.45 + at.length())).with_alpha(light.coverage(petals, plant.radius) * open),
    cactus_green.with_alpha(light.coverage(leaves, plant.radius)),
  )
}

fn grass(plant: Plant, at: Vec2, bloom: F32, light: Light) -> Rgba {
  sway = sin(light.time * 1.3 + plant.at.x * 0.2) * at.length_squared() * 0.08
  (blade, aside) = spoke(at - vec2(sway, 0), 23, plant.angle + at.length() * 0.4)
  length = 0.5 + shapes.scatter(vec2(blade, floor(plant.seed * 99))).x * 0.42
  outline = max(abs(aside) - 0.045 * (1 - at.length() / length), at.length() - length)
  color = straw.mix(light_leaf, bloom * 0.7) * (0.45 + at.length() * 0.8)
  color.with_alpha(light.coverage(outline, plant.radius))
}

fn cactus_pad(plant: Plant, at: Vec2, bloom: F32, light: Light) -> Rgba {
  along = at.rotate(direction(-plant.angle))
  outline = vec2(along.x / 0.82, along.y / (0.56 + along.x * 0.16)).length() - 1
  spines = smoothstep(0.17, 0.06, ((along.rotate(vec2(2.4, 2.4))).map(fract) - 0.5).length())
  lit = 0.8 + plant.seed * 0.35 + light.facing(at) * 0.45 - smoothstep(-0.25, 0, outline) * 0.25
  berry = (vec2(along.x, abs(along.y)) - vec2(0.76, 0.2)).length() - 0.17 * bloom
  over(
    (fruit * lit).with_alpha(
      light.coverage(berry, plant.radius) * smoothstep(0.5, 0.6, plant.seed) * bloom
    ),
    (cactus_green * lit).mix(straw, spines * 0.7)
      .with_alpha(light.coverage(outline, plant.radius * 0.6)),
  )
}

fn barrel_cactus(plant: Plant, at: Vec2, light: Light) -> Rgba {
  rib = cos(at.y.atan2(at.x + 0.0001) * 15 + plant.angle)
  spines = smoothstep(0.6, 1, rib) * smoothstep(-0.2, 0.8, sin(at.length() * 34))
  skin = cactus_green * (0.75 + rib * 0.22 + light.facing(at) * 0.5)
  color =
    skin.mix(straw, spines * 0.8).mix(poppy_gold, smoothstep(0.27, 0.2, at.length() + rib * 0.03))
  color.with_alpha(light.coverage(at.length() - 0.88 - rib * 0.04, plant.radius))
}

// The leaves stand in rings, each shorter and paler than the one beneath it.
fn agave(plant: Plant, at: Vec2, light: Light) -> Rgba {
  var color = transparent
  for ring in 0..4 {
    length = 0.98 - F32(ring) * 0.21
    (_, aside) = spoke(at, 11 - F32(ring) * 2, plant.angle + F32(ring) * 0.9)
    along = at.length() / length
    outline = abs(aside) - 0.2 * (1 - along.powi(2))
    fold = light.facing(at.normalize_or_zero().perpendicular()) * (aside * 30).clamp(-1, 1)
    lit = 0.3 + along * 0.6 + F32(ring) * 0.07 - fold * 0.16
    leaf = (agave_blue * lit).mix(straw, smoothstep(-0.03, 0, outline) * 0.35)
    color = over(leaf.with_alpha(light.coverage(outline, plant.radius)), color)
  }

  color
}

// Sprays of tiny leaves grow along thin twigs, with yellow flowers among them.
fn creosote(plant: Plant, at: Vec2, bloom: F32, light: Light) -> Rgba {
  swayed = at + vec2(sin(light.time * 0.9 + plant.at.x * 0.2) * at.length_squared() * 0.015, 0)
  spray = noise(swayed * 3.4 + plant.seed * 50)
  fullness =
    smoothstep(0.98, 0.45, at.length()) * (0.35 + spray * 0.9) * (1 - light.withering * 0.55)
  leaf = shapes.plate_at(swayed * plant.radius * 2.3)
  lit = saturate(spray * 0.5 + leaf.shade * 0.35 + light.facing(at) * 0.4)
  green = if leaf.shade < bloom * 0.06 - 0.001 {
    poppy_gold
  } else {
    dark_leaf.mix(light_leaf, lit)
  }

  // Each leaf falls in its own time, and bares the twigs.
  hanging = smoothstep(0, 0.05, leaf.shade + 0.3 - light.withering * 0.9)
  (_, aside) = spoke(swayed, 13, plant.angle + spray * 0.3)
  twig = light.coverage(abs(aside) - 0.012 - light.withering * 0.008, plant.radius)
    * smoothstep(0.85, 0.7, at.length())
  over(
    green.with_alpha(
      light.coverage(0.5 - fullness * 0.72 - leaf.to_edge, 0.43) * smoothstep(0.02, 0.15, fullness)
        * hanging
    ),
    (red_stone * 0.25).with_alpha(twig),
  )
}
