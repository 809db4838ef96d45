// The page: it steps the world, and draws it on each frame.
import browser
import gpu
import graphics
import shading { Camera2d, vec2 }
import ./draw/scene { Scene }
import ./pond/grid { tick_seconds }
import ./pond/world { World }

var screen: HTMLCanvasElement? = none
var has_gpu: Bool? = none

// A browser may take its GPU away, as after a long sleep, and then have none for a while.
task find_gpu {
  loop {
    @has_gpu = await gpu.start()
    if @has_gpu == true {
      await gpu.lost()
      @has_gpu = none
    }

    await sleep(2s)
  }
}

task play {
  run while @has_gpu == true and @screen is some(canvas)

  scene = Scene.new()
  var world = World.new(Random.below(1_000_000))
  world.run_for(3)
  var last_frame = await Window.next_frame(), lead: F32 = 0
  loop {
    now = await Window.next_frame()

    // A hidden tab gets no frames, so the gap is limited.
    lead += min(F32(now - last_frame) / 1000, 0.25)
    last_frame = now
    while lead >= tick_seconds {
      world.step()
      lead -= tick_seconds
    }

    graphics.resize_to_display(canvas, most_pixels: 2_600_000)
    scene.draw(canvas, world, Camera2d { top_left: vec2(0, 0), size: grid.size }, lead)
  }
}

view Page() {
  <main>
    <canvas role="img" aria-label="A desert pond" on.mount={@screen = element}></canvas>
    if @has_gpu == false { <p>"This page needs WebGPU."</p> }
  </main>
}
