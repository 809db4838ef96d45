// Eggs, which are dark specks in balls of clear jelly.
import gpu
import graphics { RenderPass }
import shading { Quad, Rgb, Rgba, Vec2, gray, smoothstep, white }
import ../pond/brood { Brood }
import ./light { Light }
import ./palette
import ./shapes { over }

const radius: F32 = 0.46

data Egg { at: Vec2, color: Rgb }

pub fn draw(edit pass: RenderPass, brood: Brood, light: Light) {
  var eggs = List<Egg>()
  for id, tadpole in brood.tadpoles {
    if brood.web.bodies[id].stage == :egg {
      eggs.push(Egg { at: tadpole.at, color: palette.of_family(tadpole.family) })
    }
  }

  pass.draw_quads(
    gpu.Buffer.of(eggs),
    :alpha,
    egg => Quad.square(egg.at, radius * 1.3),
    (pixel, egg) => egg.color_at((pixel.position_2d() - egg.at).length(), light),
  )
}

fn Egg.color_at(self, from_center: F32, light: Light) -> Rgba {
  jelly = light.coverage(from_center - radius) * (0.3 + smoothstep(0.2, radius, from_center) * 0.45)
  over(
    gray(0.006).with_alpha(light.coverage(from_center - 0.26)),
    @color.mix(white, 0.3).with_alpha(jelly),
  )
}
