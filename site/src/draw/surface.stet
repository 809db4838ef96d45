// The water's surface, which bends the view of what's under it, and mirrors the sky.
import graphics { RenderPass, Texture }
import shading { Camera2d, Rgb, Vec2, noise, rgb, saturate, smoothstep, vec2, white }
import ./field { Field }
import ./light { Light }

// `below` is the picture of everything under the surface, and `rings` of how splashes tilt it.
pub data Surface { below: Texture, rings: Texture, view: Camera2d }

pub fn draw(edit pass: RenderPass, surface: Surface, field: Field, light: Light) {
  pass.fill(
    pixel => surface.color_at(pixel.position_2d(), field.depth_at(pixel.position_2d()), light)
  )
}

fn Surface.color_at(self, at: Vec2, depth: F32, light: Light) -> Rgb {
  if depth <= 0 { return @below.sample(@uv_of(at)).rgb() }

  tilt = (breeze(at, light.time) + @rings.sample(@uv_of(at)).rg()) * smoothstep(0, 30, depth)
  seen = @below.sample(@uv_of(at + tilt * 0.3)).rgb()
  cloud = smoothstep(0.5, 0.9, noise((at + tilt * 7) * vec2(0.035, 0.06) + light.time * 0.02))
  mirrored = light.sky.mix(white, cloud) * (0.006 + cloud * 0.04)

  // Under storm clouds the water turns steel blue.
  veiled = seen * white.mix(rgb(0.5, 1.05, 1.6), light.overcast * smoothstep(0, 16, depth))
  glint = (saturate(light.facing(tilt) - 0.2) * 0.5 + saturate(tilt.length() - 0.3) * 0.25)
    * saturate(depth / 3)

  // A thin bright line runs along the shore, where the water curves up to meet the mud.
  shore = smoothstep(0, 1.2, depth) * smoothstep(4.5, 1.2, depth) * 0.16
  veiled + mirrored * saturate(depth / 3) + light.sky.mix(white, 0.6) * (glint + shore)
}

fn Surface.uv_of(self, at: Vec2) -> Vec2 { (at - @view.top_left) / @view.size }

// How the wind tilts the surface.
fn breeze(at: Vec2, time: F32) -> Vec2 {
  along = at * vec2(0.35, 0.6)
  (vec2(noise(along + vec2(time * 0.5, 0)), noise(along + vec2(17, time * 0.6))) - 0.5) * 0.4
}
