import shading { Vec2 }
import ./gauge { Gauge }
import ./genes { Genes }

// What a grazer would settle for, in water that has fallen by 2 mm a second to this depth.
fn settles_for(depth: F32, daring: F32) -> Int {
  var gauge = Gauge.new(0, depth + 80)
  for second in reverse 0..40 { gauge.feel(0, depth + F32(second) * 2) }
  genes = Genes { appetite: 0, daring }
  tadpole = Tadpole { family: :rose, genes, gauge, quirk: 0, at: Vec2.zero(), heading: 0, wait: 0 }
  mass_to_settle_for(tadpole, Body.new(0, 0))
}

test "it settles for less as the water falls, but never for less than legs need" {
  expect settles_for(300, 0.5) == 66
  expect settles_for(100, 0.5) == 60
  expect settles_for(10, 0.5) == 30 and settles_for(0, 0) == 30
}

test "a daring tadpole holds out for more than a timid one" {
  expect settles_for(60, 0) == 30 and settles_for(60, 1) == 63
}
