// Fairy shrimp, whose eggs wait in the mud for rain. The food web counts them, and this places
// them.
import random { Rng }
import shading { Vec2, direction }
import ../rules/food_web { FoodWeb, most_shrimp }
import ./basin { Basin }
import ./chance
import ./crowd { Crowd }
import ./grid { tick_seconds }

const speed: F32 = 1.5

// `turning` is in radians a second.
pub data Shrimp { at: Vec2, heading: F32, turning: F32 = 0, age: F32 = 0, is_gone: Bool = false }

pub fn Shrimp.velocity(self) -> Vec2 { direction(@heading) * speed }

// `all` runs from the oldest to the youngest. One that's gone keeps its place until the next step,
// since `crowd` knows them by their places.
pub type Shoal { pub readonly all: List<Shrimp> = [], crowd: Crowd = Crowd() }

pub fn Shoal.new() -> Shoal { Shoal {} }

// This does nothing on dry land, or if the pond has all the shrimp that it can hold.
fn Shoal.add(edit self, at: Vec2, edit web: FoodWeb, basin: Basin, edit rng: Rng) {
  if not basin.is_wet(at) or web.shrimp >= most_shrimp { return }
  web.add_shrimp()
  @all.push(Shrimp { at, heading: chance.angle(edit rng) })
}

// One that the viewer scatters on water always arrives, and replaces the oldest if the map is full.
pub fn Shoal.scatter(edit self, at: Vec2, edit web: FoodWeb, basin: Basin, edit rng: Rng) {
  claim if basin.is_wet(at) {
    @all.size == old @all.size + 1
      and identical(@all[@all.size - 1].at, at)
      and not @all[@all.size - 1].is_gone
      and web.shrimp == min(old web.shrimp + 1, 900)
      and web.spoiled == old web.spoiled + (if old web.shrimp == 900 { 2 } else { 0 })
  } else {
    identical(self, old self) and identical(web, old web)
  }

  if basin.is_wet(at) and web.shrimp == most_shrimp { @spoil_oldest(edit web) }
  @add(at, edit web, basin, edit rng)
}

fn Shoal.spoil_oldest(edit self, edit web: FoodWeb) {
  oldest = @all.find_where(shrimp => not shrimp.is_gone)
    else panic("the food web counts shrimp that the shoal doesn't have")
  @all[oldest].is_gone = true
  web.lose_shrimp()
}

// Most hatch soon after the storm, which broke `time` seconds ago.
pub fn Shoal.hatch(edit self, time: F32, edit web: FoodWeb, basin: Basin, edit rng: Rng) {
  // These replace none, so at the limit they don't hatch.
  claim web.spoiled == old web.spoiled

  for _ in 0..3 {
    if not rng.chance(hatching_chance(time.to_int_clamped())) { continue }
    @add(grid.center_of(rng.below(grid.cell_count)), edit web, basin, edit rng)
  }
}

table hatching_chance(second: Int) -> F64 {
  0..=10  => 0.0
  11..=25 => 1.0
  26..=59 => 0.2
  else    => 0.05
}

pub fn Shoal.step(edit self, edit web: FoodWeb, basin: Basin, edit rng: Rng) {
  for edit shrimp in @all {
    if shrimp.is_gone { continue }
    shrimp.swim(basin, edit rng)
    if basin.depth_at(shrimp.at) == 0 {
      shrimp.is_gone = true
      web.lose_shrimp()
    }
  }

  @all.retain(shrimp => not shrimp.is_gone)
  @crowd.clear()
  for index, shrimp in @all { @crowd.add(index, shrimp.at) }
}

fn Shrimp.swim(edit self, basin: Basin, edit rng: Rng) {
  @age += tick_seconds
  if rng.chance(0.04) { @turning = chance.between(edit rng, -1.6, 1.6) }
  @heading += @turning * tick_seconds
  if basin.depth_at(@at + @velocity()) < 14 {
    downhill = basin.downhill(@at).normalize_or_zero()
    @heading += direction(@heading).cross(downhill) * 7 * tick_seconds
  }

  next = @at + (@velocity() + basin.current(@at)) * tick_seconds
  if basin.is_wet(next) { @at = next }
}

// The place in `all` of the nearest shrimp within `radius`.
pub fn Shoal.nearest(self, at: Vec2, radius: F32) -> Size? {
  var found: Size? = none, least = radius
  @crowd.each_near(at, radius, (index, place) => {
    if not @all[index].is_gone and (place - at).length() < least {
      (found, least) = (index, (place - at).length())
    }
  })

  found
}

pub fn Shoal.feed_to(edit self, index: Size, tadpole: Size, edit web: FoodWeb) {
  if not @all[index].is_gone and web.catch_shrimp(tadpole) { @all[index].is_gone = true }
}
