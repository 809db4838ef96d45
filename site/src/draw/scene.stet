// Draws one frame, from the bottom of the pond upward.
import browser
import graphics { Frame }
import shading { Camera2d, black, transparent }
import ../pond/grid
import ../pond/world { World }
import ./field { Field }
import ./ground
import ./light { Light }
import ./surface

// `lead` is the seconds that have passed since the world's last tick. Drawing things that far ahead
// keeps them smooth on a screen that's quicker than the ticks.
pub fn draw(canvas: HTMLCanvasElement, world: World, view: Camera2d, lead: F32) {
  var frame = Frame.new(canvas)
  time = F32(world.tick) * grid.tick_seconds + lead
  light = Light.new(world.weather, time, view.size.y / F32(frame.height))
  field = Field.new(edit frame, world)

  below = frame.render_to_texture(frame.width, frame.height, transparent, (edit pass) => {
    pass.camera = view
    pass.fill(pixel => ground.color_at(pixel.position_2d(), field.at(pixel.position_2d()), light))
  })

  frame.render_to_screen(black, (edit pass) => {
    pass.camera = view
    pass.fill(pixel => {
      at = pixel.position_2d()
      surface.color_at(at, field.depth_at(at), below, view, light)
    })

    pass.fill_with_alpha(:multiply, pixel => light.grade(pixel.position_2d(), pixel.uv).opaque())
  })
}
