// Finds the animals that are near a place, without looking at all of them.
import shading { Vec2 }
import ./grid { cell_at }

data Entry { id: Size, at: Vec2, next: Size? }

// Each cell has a chain of the entries that are in it, which begins at its place in `firsts`.
pub type Crowd { firsts: List<Size?>, entries: List<Entry> = [] }

pub fn Crowd.new() -> Crowd { Crowd { firsts: List.filled(grid.cell_count, none) } }

pub fn Crowd.clear(edit self) {
  for entry in @entries { @firsts[cell_at(entry.at)] = none }
  @entries.clear()
}

pub fn Crowd.add(edit self, id: Size, at: Vec2) {
  @entries.push(Entry { id, at, next: @firsts[cell_at(at)] })
  @firsts[cell_at(at)] = @entries.size - 1
}

// Calls `visit` with the id and place of each one that's within `radius`.
pub fn Crowd.each_near(self, at: Vec2, radius: F32, visit: fn(Size, Vec2)) {
  (first, last) = (cell_at(at - radius), cell_at(at + radius))
  for row in first / grid.width..=last / grid.width {
    for column in first % grid.width..=last % grid.width {
      var next = @firsts[row * grid.width + column]
      while next is some(index) {
        entry = @entries[index]
        if (entry.at - at).length_squared() <= radius * radius { visit(entry.id, entry.at) }
        next = entry.next
      }
    }
  }
}

test "finds just what a look at everyone finds" (
  places: List<(u8, u8)>,
  spot: (u8, u8),
  reach: u8,
) {
  spread = places.map(((x, y)) => shading.vec2(F32(x), F32(y)) / 8 - 4)
  (at, radius) = (shading.vec2(F32(spot.0), F32(spot.1)) / 8 - 4, F32(reach) / 8)
  var crowd = Crowd.new(), found = List<Int>(), expected = List<Int>()
  crowd.add(999, at)
  crowd.clear()
  for id, place in spread {
    crowd.add(id, place)
    if (place - at).length_squared() <= radius * radius { expected.push(id) }
  }

  crowd.each_near(at, radius, (id, _) => found.push(id))
  expect found.sorted() == expected
}
