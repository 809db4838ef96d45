// A shrimp that the viewer feeds to a tadpole goes into its mouth, and green rays burst from there.
// Both move with the tadpole, so that it's plain who had the meal.
import gpu
import graphics { RenderPass }
import math { tau }
import shading { Quad, Rgba, Vec2, direction, round, saturate, smoothstep, sqrt, srgb, vec2 }
import ../pond/brood { Brood }
import ../pond/feeder { Meal, meal_seconds }
import ../pond/tadpole { length_of }
import ./light { Light }
import ./shapes { limb, over }
import ./shrimp

const lime = srgb(0xb4ff1e)
const swallowing_seconds: F32 = 0.5
const shrimp_size: F32 = 1.5
const reach: F32 = 2.8

data Sprite { mouth: Vec2, heading: F32, age: F32 }

pub fn draw(edit pass: RenderPass, brood: Brood, lead: F32, light: Light) {
  // A shrimp that's waiting, as it does during Pause, hangs in front of the mouth.
  waiting = Set.of(brood.feeder.offers).map(id => Meal { id })
  eaten = brood.feeder.meals.map(meal => Meal { ..meal, age: meal.age + lead })
  shown = (eaten + waiting).filter(meal => brood.web.bodies[meal.id].is_swimming())
  pass.draw_quads(
    gpu.Buffer.of(shown.map(meal => sprite_of(meal, brood, lead))),
    :alpha,
    sprite => Quad.square(sprite.mouth, reach),
    (pixel, sprite) => {
      at = (pixel.position_2d() - sprite.mouth).rotate(direction(-sprite.heading))
      over(shrimp_at(at, sprite.age, light), rays_at(at, sprite.age, light))
    },
  )
}

fn sprite_of(meal: Meal, brood: Brood, lead: F32) -> Sprite {
  heading = brood.tadpoles[meal.id].heading
  snout = direction(heading) * length_of(brood.web.bodies[meal.id]) * 0.22
  Sprite { mouth: brood.place_of(meal.id, lead: lead) + snout, heading, age: meal.age }
}

// The mouth is at the origin, and faces along x. What has gone in can't be seen.
fn shrimp_at(at: Vec2, age: F32, light: Light) -> Rgba {
  center = (0.9 - saturate(age / swallowing_seconds).powi(2) * 1.7) * shrimp_size
  local = vec2(center - at.x, at.y) / shrimp_size
  color = shrimp.color_at(local, light.time * 16, light)
  color.rgb().with_alpha(color.a * light.coverage(-at.x))
}

fn rays_at(at: Vec2, age: F32, light: Light) -> Rgba {
  progress = saturate(age / meal_seconds)
  nearest = direction(round(at.y.atan2(at.x + 0.0001) * 10 / tau) * tau / 10)
  tip = nearest * (1.2 + sqrt(progress) * 1.4)
  ray = light.coverage(limb(at, tip - nearest * 0.8, tip, 0.04, 0.15))
  lime.with_alpha(ray * smoothstep(0, 0.1, progress) * smoothstep(1, 0.6, progress))
}
