// A tadpole's own sense of the falling water. It knows only where it has swum, so it can be wrong.
import shading { mix }

// All of these are in millimeters. `level` is the surface's height, `floor` is the lowest ground
// that it remembers, and `fall` is how far the level has been dropping each second.
pub type Gauge { level: F32, floor: F32, fall: F32 = 0 }

// Its memory of deep water fades by this much each second, since it may have been cut off from it.
const forgetting: F32 = 1.2

pub const longest_forecast: F32 = 300

pub fn Gauge.new(ground: F32, depth: F32) -> Gauge {
  Gauge { level: ground + depth, floor: ground }
}

// Call this once a second, with the height of the ground and the depth of the water where it is.
pub fn Gauge.feel(edit self, ground: F32, depth: F32) {
  @fall = mix(@fall, @level - (ground + depth), 0.2)
  @level = ground + depth
  @floor = min(@floor + forgetting, ground)
}

// How long it expects the water to last.
pub fn Gauge.seconds_left(self) -> F32 {
  if @fall <= 0 { return longest_forecast }
  ((@level - @floor) / @fall).clamp(0, longest_forecast)
}

test "it learns how fast the water falls, and is reassured by rain" {
  var gauge = Gauge.new(-200, 160)
  expect gauge.seconds_left() == longest_forecast
  for second in 1..=30 { gauge.feel(-200, 160 - F32(second) * 2) }
  expect gauge.seconds_left().is_near(50, 0.5)
  gauge.feel(-200, 115)
  expect gauge.seconds_left() == longest_forecast
}

test "a moment in the shallows doesn't alarm it" {
  var gauge = Gauge.new(-200, 160)
  for second in 1..=30 { gauge.feel(-200, 160 - F32(second) * 2) }
  gauge.feel(-110, 8)
  expect gauge.seconds_left() > 45
}
