// Draws one frame, from the bottom of the pond upward.
import browser
import gpu
import graphics { Frame, RenderPass }
import shading { Camera2d, black, smoothstep, transparent }
import ../pond/grid
import ../pond/world { World }
import ./field { Field }
import ./garden { Plant }
import ./ground
import ./light { Light }
import ./plants
import ./surface

// The parts of the picture that stay on the GPU from frame to frame.
pub type Scene { plants: gpu.Buffer<Plant> }

pub fn Scene.new() -> Scene { Scene { plants: gpu.Buffer.of(garden.plants()) } }

// `lead` is the seconds that have passed since the world's last tick. Drawing things that far ahead
// keeps them smooth on a screen that's quicker than the ticks.
pub fn Scene.draw(self, canvas: HTMLCanvasElement, world: World, view: Camera2d, lead: F32) {
  var frame = Frame.new(canvas)
  time = F32(world.tick) * grid.tick_seconds + lead
  light = Light.new(world.weather, time, view.size.y / F32(frame.height))
  field = Field.new(edit frame, world)

  below = frame.render_to_texture(frame.width, frame.height, transparent, (edit pass) => {
    pass.camera = view
    pass.fill(pixel => ground.color_at(pixel.position_2d(), field.at(pixel.position_2d()), light))
  })

  frame.render_to_screen(black, (edit pass) => {
    pass.camera = view
    pass.fill(pixel => {
      at = pixel.position_2d()
      surface.color_at(at, field.depth_at(at), below, view, light)
    })

    @draw_plants(edit pass, world, light)
    pass.fill_with_alpha(:multiply, pixel => light.grade(pixel.position_2d(), pixel.uv).opaque())
  })
}

fn Scene.draw_plants(self, edit pass: RenderPass, world: World, light: Light) {
  bloom = smoothstep(0.05, 0.3, world.weather.hour) * smoothstep(1, 0.85, world.weather.hour)
  pass.draw_quads(
    @plants,
    :alpha,
    plant => plants.shadow_quad(plant, light),
    (pixel, plant) => light.shade(plants.color_at(plant, pixel.uv, bloom, light).a),
  )
  pass.draw_quads(
    @plants,
    :alpha,
    plant => plants.quad(plant),
    (pixel, plant) => plants.color_at(plant, pixel.uv, bloom, light),
  )
}
