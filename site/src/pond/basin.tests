fn run_for(edit basin: Basin, seconds: Int) {
  for _ in 0..seconds * ticks_per_second { basin.step() }
}

fn after_rain(millimeters: F32) -> Basin {
  var basin = Basin.new()
  for _ in 0..300 {
    for cell in 0..cell_count { basin.rain_on(cell, millimeters / 300) }
    basin.step()
  }

  run_for(edit basin, 5)
  basin
}

fn surface(basin: Basin, at: Vec2) -> F32 { basin.height(cell_at(at)) + basin.depth_at(at) }

test "rain gathers in the hollows, lies level there, and soaks into the sand" {
  basin = after_rain(160)
  expect basin.depth_at(terrain.pond_center) > 250
  expect surface(basin, terrain.pond_center).is_near(surface(basin, vec2(24, 48)), 3)
  expect surface(basin, terrain.high_pool_center) > surface(basin, terrain.pond_center) + 100
  expect basin.depth_at(vec2(10, 10)) == 0
}

test "the sun dries the pond to the last drop, and then the mud" {
  var basin = after_rain(20)
  run_for(edit basin, 100)
  expect basin.water.dried == basin.water.fallen > 0
  expect basin.ground.all(ground => ground.dampness == 0)
}
