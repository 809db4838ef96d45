// Swirls of relatives. Each is a point that its members circle, and that drifts toward fresh algae.
import math { tau }
import shading { Vec2, direction, sqrt }
import ../rules/food_web { FoodWeb }
import ./basin { Basin }
import ./family { Family }
import ./grid { cell_at }

// A tadpole joins a swirl that's this near, and starts one of its own if there's none.
const reach: F32 = 16
const most_members = 90

// Swirls are stepped this often, which is also how often each tadpole thinks.
pub const ticks_between_steps = 6
const step_seconds = grid.tick_seconds * F32(ticks_between_steps)

// `members` is how many joined it before the last step, and `joining` how many have since.
pub data Swirl {
  family: Family,
  center: Vec2,
  velocity: Vec2 = Vec2.zero(),
  members: Size = 1,
  joining: Size = 0,
}

pub type Swirls { pub readonly all: List<Swirl> = [] }

pub fn Swirls.new() -> Swirls { Swirls {} }

pub fn radius_for(members: Size) -> F32 { 0.9 + sqrt(F32(members)) * 0.6 }

// Returns the nearest swirl of this family that can be swum to.
pub fn Swirls.join(edit self, family: Family, at: Vec2, basin: Basin) -> Swirl {
  var chosen = @all.size, nearest = reach
  for index, swirl in @all {
    if swirl.family != family { continue }
    distance = (swirl.center - at).length()
    if distance < nearest and basin.is_open_water(at, swirl.center) {
      (chosen, nearest) = (index, distance)
    }
  }

  if chosen == @all.size { @all.push(Swirl { family, center: at }) }
  @all[chosen].joining += 1
  @all[chosen]
}

pub fn Swirls.step(edit self, basin: Basin, web: FoodWeb) {
  for edit swirl in @all { swirl.members = replace(edit swirl.joining, 0) }
  @all.retain(swirl => swirl.members > 0)
  @merge_one()
  @split_one()

  wishes = @all.map(swirl => swirl.toward_food(basin, web) + @jostling(swirl))
  for index, wish in wishes {
    edit swirl = @all[index]
    swirl.velocity = swirl.velocity.mix(wish / max(wish.length(), 1) * 1.3, step_seconds)
    swirl.center += (swirl.velocity + basin.current(swirl.center)) * step_seconds
  }
}

fn Swirl.can_merge_with(self, other: Swirl) -> Bool {
  @family == other.family and @members + other.members < most_members - 20
}

// When a swirl is removed, its members join the one beside it as soon as they next think.
fn Swirls.merge_one(edit self) {
  for index in 0..@all.size {
    swirl = @all[index]
    larger = @all.find_where(
      other => other.center != swirl.center
        and other.members >= swirl.members
        and other.can_merge_with(swirl)
        and (other.center - swirl.center).length() < 7
    )
    if larger is not none {
      _ = @all.remove(index)
      return
    }
  }
}

// The new swirl starts close by, and the two then push each other apart.
fn Swirls.split_one(edit self) {
  index = @all.find_where(swirl => swirl.members > most_members) else return
  @all[index].members /= 2
  @all.push(Swirl {
    ..@all[index],
    center: @all[index].center + direction(@all[index].center.x * 9) * 0.5,
  })
}

// It samples the bottom all around its rim, and shuns any side that's shallow.
fn Swirl.toward_food(self, basin: Basin, web: FoodWeb) -> Vec2 {
  var pull = @velocity * 0.5
  for k in 0..10 {
    way = direction(F32(k) * tau / 10)
    cell = cell_at(@center + way * (radius_for(@members) + 1.5))
    pull += way * (F32(web.patches[cell].settled) * 0.1 + min(basin.depth(cell), 50) * 0.025)
  }

  pull + basin.downhill(@center) * (if basin.depth_at(@center) < 40 { 0.3 } else { 0.01 })
}

fn Swirls.jostling(self, swirl: Swirl) -> Vec2 {
  var push = Vec2.zero()
  for other in @all {
    away = swirl.center - other.center
    overlap = radius_for(swirl.members) + radius_for(other.members) + 2 - away.length()
    if swirl.can_merge_with(other) {
      if away.length() < 30 { push -= away.normalize_or_zero() * 0.6 }
    } else if overlap > 0 {
      // A small swirl gives way to a large one.
      weight = min(F32(other.members) / F32(swirl.members), 1)
      push += away.normalize_or_zero() * overlap * weight * 0.6
    }
  }

  push
}
