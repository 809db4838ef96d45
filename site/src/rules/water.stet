// The water that stands on each cell of the ground, in whole micrometers of depth.

// No drop is made or lost by flowing: all that has fallen is still standing, or has dried.
pub type Water {
  pub readonly depths: List<Size>,
  pub readonly fallen: Size = 0,
  pub readonly dried: Size = 0,
}
  claim @depths.sum() + @dried == @fallen
  claim every method except [rain_on] { @fallen == old @fallen }
  claim every method except [dry] { @dried == old @dried }

spec fn are_alike_but_for(cells: [Size], was: [Size], now: [Size]) -> Bool {
  now.size == was.size and every cell in 0..was.size { cells.has(cell) or now[cell] == was[cell] }
}

pub fn Water.new(cell_count: Size) -> Water { Water { depths: List.filled(cell_count, 0) } }

pub fn Water.rain_on(edit self, cell: Size, amount: Size) {
  claim @depths[cell] == old @depths[cell] + amount and @fallen == old @fallen + amount
  claim are_alike_but_for([cell], old @depths, @depths)

  @depths[cell] += amount
  @fallen += amount
}

pub fn Water.dry(edit self, cell: Size, amount: Size) {
  claim @depths[cell] == max(old @depths[cell] - amount, 0)
  claim are_alike_but_for([cell], old @depths, @depths)

  taken = min(amount, @depths[cell])
  @depths[cell] -= taken
  @dried += taken
}

// Moves as much of `amount` as there is, and returns how much that was.
pub fn Water.pour(edit self, from: Size, to: Size, amount: Size) -> Size {
  claim result == min(amount, old @depths[from])
  claim from == to or @depths[to] == old @depths[to] + result
  claim are_alike_but_for([from, to], old @depths, @depths)

  moved = min(amount, @depths[from])
  @depths[from] -= moved
  @depths[to] += moved
  moved
}

test "a cell can't give more than it has" {
  var water = Water.new(2)
  water.rain_on(0, 10)
  expect water.pour(0, 1, 25) == 10
  water.dry(1, 4)
  water.dry(0, 4)
  expect water.depths == [0, 6] and water.dried == 4
}
