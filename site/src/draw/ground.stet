// The desert floor: rippled sand, clay that cracks as it dries, and the bottom of the pond.
import graphics { RenderPass }
import shading {
  Rgb, Vec2, cos, exp, floor, fract, mix, noise, rgb, saturate, sin, smoothstep, srgb, vec2,
}
import ./field { Field, Spot }
import ./light { Light }
import ./shapes

const red_sand = srgb(0xd08b58)
const pale_sand = srgb(0xe9bb84)
const dry_clay = srgb(0xe6cfab)
const wet_clay = srgb(0xa67e59)
const crack_color = srgb(0x6e4a32)
const shallows = srgb(0xcdb478)
const algae = srgb(0x3c9a5c)
const plume = srgb(0xf0ea9a)
const deeps = srgb(0x2aa3a6)

pub fn draw(edit pass: RenderPass, field: Field, light: Light) {
  pass.fill(pixel => color_at(pixel.position_2d(), field.at(pixel.position_2d()), light))
}

fn color_at(at: Vec2, spot: Spot, light: Light) -> Rgb {
  mottle = noise(at * 0.45)
  clay = smoothstep(0.15, 0.75, spot.clay + (mottle - 0.5) * 0.5 * saturate(spot.clay * 8))
  var color = sand(at, spot, light)
  if clay > 0 { color = color.mix(mud(at, spot, mottle, light), clay) }

  grain = 0.93 + noise(at * 7) * 0.09 + noise(at * 19) * 0.05
  relief = (light.facing(spot.downhill) * 0.012).clamp(-0.45, 0.3) * light.sunshine
  if spot.depth > 0 { color = under_water(color, at, spot, light) }
  color * (rgb(0.8, 1, 1.1) * (relief * smoothstep(90, 0, spot.depth)) + 1) * grain
}

fn sand(at: Vec2, spot: Spot, light: Light) -> Rgb {
  drift = noise(at * 0.06)
  wave = at.x * 1.5 + at.y * 2.3 + noise(at * 0.2) * 9 + drift * 14
  ripples = sin(wave + cos(wave) * 0.5) * smoothstep(0.25, 0.7, drift) * light.sunshine
  dry = red_sand.mix(pale_sand, drift) * (1 + ripples * 0.08)
  dry.mix(dry * rgb(0.76, 0.7, 0.66), spot.dampness)
}

fn mud(at: Vec2, spot: Spot, mottle: F32, light: Light) -> Rgb {
  dryness = smoothstep(0.95, 0.1, spot.dampness + (mottle - 0.5) * 0.25)

  // The shore leaves faint rings behind it as it draws back.
  rings = sin(spot.height * 0.22 + mottle * 1.5) * 0.03
  smooth = wet_clay.mix(dry_clay, dryness) * (1 + rings)
  opening = smoothstep(0.45, 1, dryness) * spot.clay
  if opening == 0 { return smooth }

  // The plates curl up as they shrink, so their edges catch the sun on one side.
  plate = shapes.plate_at(at * 0.3 + vec2(mottle, noise(at * 0.8 + 9) * 0.5) * 0.22)
  gap = opening * (0.006 + mottle * 0.022)
  crack = light.coverage(plate.to_edge - gap, unit: 3.3) * opening
  curl = -light.facing(plate.outward) * exp(plate.to_edge * -14) * 0.16
  (smooth * (1 + (curl + (plate.shade - 0.5) * 0.09) * opening)).mix(crack_color, crack * 0.6)
}

fn under_water(bottom: Rgb, at: Vec2, spot: Spot, light: Light) -> Rgb {
  lit = bottom.mix(shallows, smoothstep(0, 22, spot.depth))
  film =
    smoothstep(0.5, 9, spot.settled * (0.6 + noise(at * 1.7) * 0.8)) * smoothstep(0, 14, spot.depth)
  tinted = lit
    .mix(deeps, 1 - exp(spot.depth * -0.008))
    .mix(algae, film * 0.5)
    .mix(plume, stirred(at, spot, light.time))
  shimmer = caustics(at, light.time) * smoothstep(0, 40, spot.depth) * light.sunshine
  tinted + rgb(0.17, 0.18, 0.1) * (shimmer * mix(1, 0.4, saturate(spot.depth / 300)))
}

// Algae that have been stirred up hang in the water as a cloud of bright specks.
fn stirred(at: Vec2, spot: Spot, time: F32) -> F32 {
  eddy = at * 2.2 + vec2(sin(time + at.y * 0.7), cos(time + at.x * 0.7)) * 0.6
  from_speck = eddy.map(fract) - 0.2 - shapes.scatter(eddy.map(floor)) * 0.6
  speck = smoothstep(0.2, 0.1, from_speck.length())
  smoothstep(0, 2.4, spot.afloat) * (0.55 + speck * 0.6) * smoothstep(0, 14, spot.depth)
}

// The net of bright lines that ripples focus the sun into.
fn caustics(at: Vec2, time: F32) -> F32 {
  sway = vec2(sin(at.y * 0.9 + at.x * 0.4 + time * 1.1), sin(at.x * 0.8 - at.y * 0.3 + time * 0.9))
  edge = shapes.plate_at(at * 0.36 + sway * 0.14 + time * 0.04).to_edge
  exp(edge * -16) * noise(at * 0.16 + time * 0.15)
}
