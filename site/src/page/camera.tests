fn is_near(one: Vec2, other: Vec2) -> Bool { (one - other).length() < 0.01 }

test "a window of the grid's own shape shows just the grid" {
  expect Camera().view(1.6) == Camera2d { top_left: vec2(0, 0), size: vec2(128, 80) }
}

test "what's under the pointer stays there through a zoom and a drag" {
  var camera = Camera()
  camera.drag(vec2(0.25, 0.75), vec2(0.25, 0.75), 4, 1.6)
  expect is_near(camera.place_at(vec2(0.25, 0.75), 1.6), vec2(32, 60))
  camera.drag(vec2(0.25, 0.75), vec2(0.5, 0.5), 1, 1.6)
  expect is_near(camera.place_at(vec2(0.5, 0.5), 1.6), vec2(32, 60))
}

test "no drag or window stretches the picture, or shows where the scenery ends" (
  drags: List<(i8, i8, u8)>,
  shape: u8,
) {
  aspect = 0.2 + F32(shape) / 50
  var camera = Camera()
  for (x, y, scale) in drags {
    camera.drag(vec2(0.5, 0.5), vec2(F32(x), F32(y)) / 50, F32(scale) / 100, aspect)
  }

  view = camera.view(aspect)
  expect (view.size.x / view.size.y).is_near(aspect, 0.001)
  expect view.top_left.x > -16 and view.top_left.x + view.size.x < 144
  expect view.top_left.y > -40 and view.top_left.y + view.size.y < 120
}

// A card covers the window's left half.
fn following(at: Vec2, window: Vec2) -> Camera {
  card = Rect { x: 0, y: 0, width: F64(window.x) / 2, height: F64(window.y) }
  var camera = Camera()
  camera.zoom_to(3.5)
  for _ in 0..30 {
    camera.glide(0.2)
    _ = camera.follow(Subject { at, radius: 5 }, window, [card], 0.2)
  }

  camera
}

test "past the map's edge, no drag jumps or leaves the garden, and zooming out shows the map again" (
  corner: (Bool, Bool),
  drags: List<(i8, i8, u8)>,
  shape: u8,
) {
  aspect = 0.2 + F32(shape) / 50
  at = vec2(if corner.0 { 128 } else { 0 }, if corner.1 { 80 } else { 0 })
  var camera = following(at, vec2(aspect, 1) * 600)
  settled = camera.place_at(middle, aspect)
  camera.drag(middle, middle, 1, aspect)
  expect is_near(camera.place_at(middle, aspect), settled)

  for (x, y, scale) in drags {
    camera.drag(middle, vec2(F32(x), F32(y)) / 50, F32(scale) / 100, aspect)
    view = camera.view(aspect)
    expect view.top_left.x > -40.01 and view.top_left.x + view.size.x < 168.01
    expect view.top_left.y > -40.01 and view.top_left.y + view.size.y < 120.01
  }

  camera.drag(middle, middle, 0.1, aspect)
  var fresh = Camera()
  fresh.center = camera.center
  expect camera.view(aspect) == fresh.view(aspect)
}

test "once it has been dragged back over the map, the view stops at the edge as usual" {
  var camera = following(vec2(64, 80), vec2(1024, 640))
  expect camera.place_at(vec2(0.5, 1), 1.6).y > 90
  for y in [2.0, -2.0] { camera.drag(vec2(0.5, 0.5), vec2(0.5, F32(y)), 1, 1.6) }
  expect camera.place_at(vec2(0.5, 1), 1.6).y.is_near(80, 0.01)
}

test "in any window and at any zoom, the arrows can aim at anywhere that the tools reach" (
  spot: (u8, u8),
  shape: u8,
  zoom: u8,
) {
  (goal, aspect) =
    (vec2(4, 4) + vec2(F32(spot.0) * 120, F32(spot.1) * 72) / 255, 0.4 + F32(shape) / 90)
  var camera = Camera(), aim = vec2(0.5, 0.5)
  camera.drag(aim, aim, 1 + F32(zoom) / 50, aspect)
  for _ in 0..400 {
    way = (goal - camera.place_at(aim, aspect)).map(gap => if gap < 0 { -1 } else { 1 })
    aim = camera.steer(aim, way, aspect)
  }

  // It ends up stepping to and fro across the goal, by at most 3.75 cells each way.
  expect (camera.place_at(aim, aspect) - goal).length() < 5.4
}
