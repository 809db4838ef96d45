// The clay's edge is soft, so a little of it still counts as sand.
test "from anywhere and in any direction, a toad comes to rest on sand, and within the grid" {
  var rng = random.new(1)
  for _ in 0..5000 {
    start = grid.center_of(rng.below(grid.cell_count))
    heading = chance.angle(edit rng)
    burrow = burrow_from(start, direction(heading), chance.between(edit rng, 1, 7))
    var toad = Toad { family: :rose, length: 2, at: start, heading, hop_seconds: 0.5 }
    while not toad.has_reached(burrow) { _ = toad.hop_toward(burrow, edit rng) }
    expect 0 < toad.at.x < 128 and 0 < toad.at.y < 80
    expect terrain.clay_at(toad.at) < 0.3
  }
}
