// The whole world, which moves on a tick at a time. It knows nothing of the page or the GPU.
import random { Rng }
import ./basin { Basin }
import ./brood { Brood }
import ./chance
import ./family { Family }
import ./genes
import ./grid
import ./parents { Clutch, Parent }
import ./splashes { Splashes }
import ./weather { Weather }

pub type World {
  pub readonly basin: Basin,
  pub readonly weather: Weather,
  pub readonly parents: List<Parent>,
  pub readonly brood: Brood = Brood {},
  pub readonly splashes: Splashes = Splashes(),
  pub readonly tick: Size = 0,
  rng: Rng,
}

pub fn World.new(seed: Int) -> World {
  var rng = random.new(seed), sleepers = List<Parent>()
  for family in Family.all {
    sleepers.append(
      parents.pair_of(Clutch { family, genes: genes.wild(edit rng), eggs: 160 }, edit rng)
    )
  }

  World { basin: Basin.new(), weather: Weather.new(160), parents: sleepers, rng }
}

pub fn World.step(edit self) {
  @tick += 1
  @weather.step()
  if @weather.is_storming() { @storm() }
  @basin.step()
  for edit parent in @parents {
    parent.step(@weather.age, edit @brood, edit @splashes, edit @rng)
  }

  @parents.retain(parent => not parent.is_gone())
  @brood.step(@tick, @weather.age, @basin, edit @splashes, edit @rng)
  @splashes.step()
}

fn World.storm(edit self) {
  rain = @weather.rain()
  for cell in 0..grid.cell_count { @basin.rain_on(cell, rain) }
  for _ in 0..min((weather.storm_seconds - @weather.age) * 18, 55).to_int_clamped() {
    @splashes.add(:raindrop, chance.near(edit @rng, grid.size / 2, 80), 2.2)
  }
}

pub fn World.run_for(edit self, seconds: Int) {
  for _ in 0..seconds * grid.ticks_per_second { @step() }
}
