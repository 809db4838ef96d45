// Draws one frame, from the bottom of the pond upward.
import browser
import gpu
import graphics { Frame, RenderPass }
import shading { Camera2d, black, transparent }
import ../pond/splashes { Splash }
import ../pond/world { World }
import ./burrows
import ./dust
import ./eggs
import ./field { Field }
import ./garden { Plant }
import ./ground
import ./light { Light }
import ./meals
import ./plants
import ./rain
import ./shrimp
import ./signs
import ./surface { Surface }
import ./tadpoles
import ./toads
import ./tracks

// The parts of the picture that stay on the GPU from frame to frame.
pub type Scene { low_plants: gpu.Buffer<Plant>, tall_plants: gpu.Buffer<Plant> }

pub fn Scene.new() -> Scene {
  all = garden.plants()
  Scene {
    low_plants: gpu.Buffer.of(all.filter(plant => plant.is_low())),
    tall_plants: gpu.Buffer.of(all.filter(plant => not plant.is_low())),
  }
}

// What the layers of one frame have in common.
type Shot {
  world: read World,
  field: Field,
  light: Light,
  splashes: List<Splash>,
  watched: Size?,
  lead: F32,
}

// `lead` is the seconds that have passed since the world's last tick. Drawing things that far ahead
// keeps them smooth on a screen that's quicker than the ticks.
pub fn Scene.draw(
  self,
  canvas: HTMLCanvasElement,
  world: World,
  view: Camera2d,
  watched: Size?,
  lead: F32,
) {
  var frame = Frame.new(canvas)
  time = world.weather.age + lead
  shot = Shot {
    world,
    field: Field.new(edit frame, world),
    light: Light.new(world.weather, time, view.size.y / F32(frame.height)),
    splashes: world.splashes.all.map(splash => Splash { ..splash, age: splash.age + lead }),
    watched,
    lead,
  }

  below = frame.render_to_texture(frame.width, frame.height, transparent, (edit pass) => {
    pass.camera = view
    shot.draw_below_surface(edit pass)
  })

  rings = frame.render_to_texture(frame.width, frame.height, transparent, (edit pass) => {
    pass.camera = view
    rain.draw_rings(edit pass, shot.splashes)
  })

  frame.render_to_screen(black, (edit pass) => {
    pass.camera = view
    surface.draw(edit pass, Surface { below, rings, view }, shot.field, shot.light)
    shot.draw_above_surface(edit pass, self)
  })
}

fn Shot.draw_below_surface(self, edit pass: RenderPass) {
  ground.draw(edit pass, @field, @light)
  tracks.draw(
    edit pass,
    @world.brood.toadlets.prints_on_show(@world.basin),
    @watched,
    @world.weather.gathering(),
    @field,
    @light,
  )
  rain.draw_spots(edit pass, @splashes, @field, @light)
  eggs.draw(edit pass, @world.brood, @light)
  shrimp.draw(edit pass, @world.brood.shoal, @lead, @light)
  tadpoles.draw(edit pass, @world, @watched, @lead, @light)
}

fn Shot.draw_above_surface(self, edit pass: RenderPass, scene: Scene) {
  light = @light
  dust.draw(edit pass, @field, light)
  signs.draw(edit pass, @splashes, light)
  plants.draw(edit pass, scene.low_plants, @world.weather.hour, light)
  toads.draw(edit pass, @world, @lead, light)
  plants.draw(edit pass, scene.tall_plants, @world.weather.hour, light)
  burrows.draw(edit pass, @world, @watched, light)
  if @watched is some(id) { signs.draw_marker(edit pass, @world.brood, id, @lead, light) }
  meals.draw(edit pass, @world.brood, @lead, light)
  rain.draw_streaks(edit pass, @splashes, light)
  showers = gpu.Buffer.of(@world.hand.showers.this_tick().falling)
  pass.fill_with_alpha(:multiply, pixel => {
    at = pixel.position_2d()
    light.grade(at, pixel.uv, rain.cloud_at(at, showers)).opaque()
  })
}
