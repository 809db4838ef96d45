// The toadlets' tracks. Each landing presses hands and feet into the mud, and the stub of a tail
// draws a line from one landing to the next.
import gpu
import graphics { RenderPass }
import shading { Quad, Rgb, Rgba, Vec2, abs, direction, mix, srgb, transparent, vec2 }
import ../pond/toadlets { Print, hiding_depth }
import ./field { Field }
import ./light { Light }
import ./palette
import ./shapes { limb, over }

const hollow = srgb(0x4f3220)

data Sprite { from: Vec2, at: Vec2, heading: F32, length: F32, color: Rgb, weight: F32 }

// `washed` rises from 0.0 to 1.0 as the next storm wipes them out.
pub fn draw(
  edit pass: RenderPass,
  prints: [Print],
  watched: Size?,
  washed: F32,
  field: Field,
  light: Light,
) {
  var sprites = prints.map(sprite_of)

  // The track of the one that's being watched is drawn again, boldly and on top of the rest.
  for print in prints {
    if print.id == watched {
      sprites.push(Sprite { ..sprite_of(print), color: hollow * 0.2, weight: 2 })
    }
  }

  pass.draw_quads(
    gpu.Buffer.of(sprites),
    :alpha,
    sprite => Quad.stroke(
      sprite.from - direction(sprite.heading) * 0.01,
      sprite.at,
      sprite.length * 0.3,
    ),
    (pixel, sprite) => {
      // The line to a print on the shore may have come from under deep water.
      spot = field.at(pixel.position_2d())
      if spot.depth >= hiding_depth { return transparent }

      // Loose sand takes a fainter print than clay does.
      strength = mix(0.25, 0.8, spot.clay) * sprite.weight * (1 - washed)
      sprite.color.with_alpha(sprite.coverage(pixel.position_2d(), light) * min(strength, 1))
    },
  )
}

fn sprite_of(print: Print) -> Sprite {
  color = hollow.mix(palette.of_family(print.family), 0.2)
  Sprite {
    from: print.from,
    at: print.at,
    heading: print.heading,
    length: print.length,
    color,
    weight: 1,
  }
}

fn Sprite.coverage(self, at: Vec2, light: Light) -> F32 {
  line = limb(at, @from, @at, @length * 0.012 * @weight, @length * 0.03 * @weight)
  local = (at - @at).rotate(direction(-@heading)) / @length
  max(light.coverage(line) * 0.8, light.coverage(feet(local), @length))
}

fn feet(local: Vec2) -> F32 {
  at = vec2(local.x, abs(local.y))
  min(
    limb(at, vec2(-0.16, 0.08), vec2(-0.02, 0.17), 0.04, 0.015),
    (at - vec2(0.1, 0.09)).length() - 0.025,
  )
}
