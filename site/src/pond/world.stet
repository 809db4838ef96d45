// The whole world, which moves on a tick at a time. It knows nothing of the page or the GPU.
import ./basin { Basin }
import ./grid
import ./weather { Weather }

pub type World {
  pub readonly basin: Basin,
  pub readonly weather: Weather,
  pub readonly tick: Size = 0,
}

pub fn World.new() -> World { World { basin: Basin.new(), weather: Weather.new(125) } }

pub fn World.step(edit self) {
  @tick += 1
  @weather.step()
  if @weather.is_storming() {
    for cell in 0..grid.cell_count { @basin.rain_on(cell, @weather.rain()) }
  }

  @basin.step()
}

pub fn World.run_for(edit self, seconds: Int) {
  for _ in 0..seconds * grid.ticks_per_second { @step() }
}
