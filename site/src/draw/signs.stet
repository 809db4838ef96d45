// Signs that point out a tadpole's big moments, which would otherwise be lost in the crowd.
import gpu
import graphics { RenderPass }
import shading {
  Quad, Rgba, Vec2, abs, noise, saturate, sin, smoothstep, sqrt, srgb, transparent, vec2,
}
import ../pond/brood { Brood }
import ../pond/splashes { Splash }
import ../pond/tadpole { length_of }
import ./light { Light }

const gold = srgb(0xffb300)
const blood = srgb(0x9c1616)
const pale = srgb(0xfff4f6)

pub fn draw(edit pass: RenderPass, splashes: [Splash], light: Light) {
  pass.draw_quads(
    gpu.Buffer.of(splashes.filter(splash => splash.kind is not :raindrop | :ripple)),
    :alpha,
    splash => Quad.square(splash.at, splash.radius),
    (pixel, splash) => color_at(splash, pixel.position_2d() - splash.at, light),
  )
}

// A ring of dashes turns around the one that the viewer is watching.
pub fn draw_marker(edit pass: RenderPass, brood: Brood, id: Size, lead: F32, light: Light) {
  radius = 0.5 + length_of(brood.web.bodies[id]) * 0.75
  pass.draw_quads(
    gpu.Buffer.of([brood.place_of(id, lead: lead)]),
    :alpha,
    center => Quad.square(center, radius + 1),
    (pixel, center) => {
      at = pixel.position_2d() - center
      dashes = smoothstep(-0.6, -0.3, sin(at.y.atan2(at.x + 0.0001) * 8 - light.time * 3))
      pale.with_alpha(light.coverage(abs(at.length() - radius) - light.pixel * 1.3) * dashes)
    },
  )
}

fn color_at(splash: Splash, at: Vec2, light: Light) -> Rgba {
  progress = saturate(splash.age / splash.seconds)
  (reach, fade) = (splash.radius * sqrt(progress) * 0.85, smoothstep(1, 0.4, progress))
  match splash.kind {
    :new_hunter => gold.with_alpha(light.coverage(abs(at.length() - reach) - 0.14) * fade)
    :swallowed => {
      cloud = smoothstep(
        reach + 0.01,
        reach * 0.2,
        at.length() + (noise(at * 1.6 + splash.at) - 0.3) * reach * 0.7,
      )
      blood.with_alpha(cloud * fade * 0.75)
    }
    :spared => pale.with_alpha(light.coverage(heart(at + vec2(0, reach * 0.6))) * fade)
    else => transparent
  }
}

fn heart(at: Vec2) -> F32 {
  vec2(at.x, at.y * 1.2 + sqrt(abs(at.x) + 0.002) * 0.62 - 0.3).length() - 0.7
}
