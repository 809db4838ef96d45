// Rain, from the viewer's hand to the ground and the burrows, beside a plain model of it.
import random { Rng }
import shading { Vec2, vec2 }
import ../page/grip { Grip }
import ./chance
import ./grid
import ./hand { Gesture, Tool }
import ./helpers { at_new_year }
import ./world { World }

// The model has its own clock and numbers, and forgets nothing. `let_go` has the place where each
// shower was let go, and the tick.
pub data Sky { tick: Int = 0, held: Vec2? = none, let_go: List<(Vec2, Int)> = [] }

pub fn Sky.follow(edit self, gesture: Gesture) {
  if gesture is :press(_, _) | :release and @held.take() is some(at) { @let_go.push((at, @tick)) }
  if gesture is :press(:rain, at) { @held = at }
  if gesture is :move(to) and @held is not none { @held = to }
}

// How heavily it's raining on a place, from 0 to 30.
pub fn Sky.weight_at(self, at: Vec2) -> Int {
  if @held is some(center) and (at - center).length() <= 8 { return 30 }
  weights = @let_go.filter(one => (at - one.0).length() <= 8).map(one => 30 - (@tick - one.1))
  max(weights.max() else 0, 0)
}

// Whatever a viewer might do next. It's all so close together that most of the showers overlap.
fn next_gesture(is_down: Bool, edit rng: Rng) -> Gesture {
  at = chance.near(edit rng, vec2(60, 8), if rng.chance(0.3) { 0 } else { 14 })
  if not is_down {
    return :press(if rng.chance(0.8) { :rain } else { :shrimp }, at)
  }

  if rng.chance(0.4) { :move(at) } else { :release }
}

fn Grip.perform(edit self, gesture: Gesture, is_finger: Bool, time: F64) {
  match gesture {
    :press(tool, at) if is_finger => @land_finger(:pointer(1), tool, at, time)
    :press(tool, at) => @press(:pointer(1), tool, at)
    :move(to) => @move(:pointer(1), to)
    else => @release()
  }
}

// The viewer is busy for the first 58 ticks of a month, and the last shower has a second to fade.
fn expect_rain_as_modeled(take world: World, is_finger: Bool, edit rng: Rng) {
  (toadlets, before) = (copy world.brood.toadlets.all, world.basin.water.fallen)
  places = grid.cells_near(vec2(60, 8), 23).map(grid.center_of).filter(at => at.y > 4)
  var grip = Grip(), sky = Sky {}, time = 0.0
  var rain_ticks = List.filled(toadlets.size, 0), weights = List<Int>()
  while sky.tick < 90 {
    time += 30
    if sky.tick >= 58 or rng.chance(0.3) {
      gesture = if sky.tick >= 58 {
        :release
      } else {
        next_gesture(grip.holder is not none, edit rng)
      }

      grip.perform(gesture, is_finger, time)
      sky.follow(gesture)
    }

    for gesture in grip.take_gestures(time) { world.follow(gesture) }
    if sky.tick == 59 {
      expect toadlets.map(one => world.brood.sleepers.all.get(one.id)?.rain_ticks else -1)
        == rain_ticks
    }

    // Some frames have no tick, as on Pause.
    if rng.chance(0.3) { continue }
    world.step()
    grip.pass_tick()
    sky.tick += 1
    weights.extend(places.map(at => sky.weight_at(at)).filter(weight => weight > 0))
    for k, one in toadlets {
      if sky.weight_at(one.toad.at) > 0 { rain_ticks[k] += 1 }
    }
  }

  // A full shower brings 2,600 micrometers a tick. The world rounds each of a cell's shares down.
  lacking = weights.sum() * 2600 / 30 - (world.basin.water.fallen - before)
  expect 0 <= lacking <= 2 * weights.size and weights.size > 1000
}

test "by mouse or finger, each shower fades where it's let go, and only the heaviest counts" {
  set_time_limit(5m)
  start = at_new_year(11)
  var rng = random.new(1)
  for round in 0..40 { expect_rain_as_modeled(start, round % 2 == 1, edit rng) }
}
