// The ground is a grid of square cells, seen from above. Places are measured in cells, with x
// running right and y running down.
import shading { Vec2, vec2 }
import ../rules/ticks { ticks_per_second }

pub const width = 128
pub const height = 80
pub const cell_count = width * height
pub const size = vec2(F32(width), F32(height))

pub const tick_seconds: F32 = 1.0 / F32(ticks_per_second)

pub type Cell = Int where 0 <= it < cell_count

// Beyond the grid's edge, this is the nearest cell inside it.
pub fn cell_at(at: Vec2) -> Cell {
  at.y.to_int_clamped(0, height - 1) * width + at.x.to_int_clamped(0, width - 1)
}

pub fn center_of(cell: Cell) -> Vec2 { vec2(F32(cell % width) + 0.5, F32(cell / width) + 0.5) }

pub fn is_on_rim(cell: Cell) -> Bool {
  (column, row) = (cell % width, cell / width)
  column == 0 or column == width - 1 or row == 0 or row == height - 1
}

// The cells whose centers are within `radius` of a place.
pub fn cells_near(at: Vec2, radius: F32) -> List<Cell> {
  (first, last) = (cell_at(at - radius), cell_at(at + radius))
  var cells = List<Cell>()
  for row in first / width..=last / width {
    for column in first % width..=last % width {
      cell = row * width + column
      if (center_of(cell) - at).length() <= radius { cells.push(cell) }
    }
  }

  cells
}

expect cell_at(vec2(2.9, 1.1)) == 130 and center_of(130) == vec2(2.5, 1.5)
expect cell_at(vec2(-5, 900)) == 79 * 128
expect cells_near(vec2(2.5, 1.5), 1) == [2, 129, 130, 131, 258]
expect cells_near(vec2(-9, -9), 2).is_empty()
