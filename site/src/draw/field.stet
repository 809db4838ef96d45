// The grid's cells as two small textures, so that a shader can read smooth values between them.
import gpu
import graphics { Frame, Output, Texture }
import shading { Rgba, Vec2, rgba, smoothstep, vec2 }
import ../pond/grid
import ../pond/world { World }

data Cell { height: F32, depth: F32, dampness: F32, clay: F32, settled: F32, afloat: F32 }

// The ground at one place. Outside the water, `depth` goes on below zero, so that the shore is a
// smooth line between cells. `downhill` is in millimeters for each cell. `settled` and `afloat` are
// units of algae.
pub data Spot {
  depth: F32,
  dampness: F32,
  downhill: Vec2,
  clay: F32,
  height: F32,
  settled: F32,
  afloat: F32,
}

pub type Field { water: Texture, land: Texture }

pub fn Field.new(edit frame: Frame, world: World) -> Field {
  cells = gpu.Buffer.of(List.filled_by(grid.cell_count, cell => cell_of(world, cell)))
  textures = frame.render_to_textures(
    grid.width,
    grid.height,
    [:rgba16_float, :rgba16_float],
    (edit pass) => pass.fill_with_output(:replace, pixel => {
      (x, y) = (pixel.column(), pixel.row())
      here = cell_in(cells, x, y)
      (left, right) = (cell_in(cells, x - 1, y), cell_in(cells, x + 1, y))
      (above, below) = (cell_in(cells, x, y - 1), cell_in(cells, x, y + 1))
      nearby = max(max(left.surface(), right.surface()), max(above.surface(), below.surface()))
      depth = if here.is_flooded() { here.depth } else { (nearby - here.height).clamp(-25, -0.5) }

      // The grid's rim is made level, since it's repeated over all the ground beyond.
      from_rim = min(min(x, grid.width - 1 - x), min(y, grid.height - 1 - y))
      downhill = vec2(left.height - right.height, above.height - below.height)
        * (smoothstep(0, 7, F32(from_rim)) / 2)
      Output {
        color: rgba(depth, here.dampness, here.settled, here.afloat),
        second: rgba(downhill.x, downhill.y, here.clay, here.height),
      }
    }),
  )

  Field { water: textures[0], land: textures[1] }
}

fn cell_of(world: World, cell: grid.Cell) -> Cell {
  (ground, patch) = (world.basin.ground[cell], world.brood.web.patches[cell])
  Cell {
    height: world.basin.height(cell),
    depth: world.basin.depth(cell),
    dampness: ground.dampness,
    clay: ground.clay,
    settled: F32(patch.settled),
    afloat: F32(patch.afloat),
  }
}

fn cell_in(cells: gpu.Buffer<Cell>, x: Int, y: Int) -> Cell {
  cells.items()[y.clamp(0, grid.height - 1) * grid.width + x.clamp(0, grid.width - 1)]
}

// The film of rain that's running off a slope doesn't count.
fn Cell.is_flooded(self) -> Bool { @depth > 2 }

fn Cell.surface(self) -> F32 {
  if @is_flooded() { @height + @depth } else { -9999 }
}

pub fn Field.at(self, at: Vec2) -> Spot {
  (water, land) = (blurred(@water, at), blurred(@land, at))
  Spot {
    depth: water.r,
    dampness: water.g,
    downhill: land.rg(),
    clay: land.b,
    height: land.a,
    settled: water.b,
    afloat: water.a,
  }
}

pub fn Field.depth_at(self, at: Vec2) -> F32 { blurred(@water, at).r }

// Four samples round off the corners that one would leave between cells.
fn blurred(texture: Texture, at: Vec2) -> Rgba {
  (one, other) = (vec2(0.5, 0.25), vec2(-0.25, 0.5))
  (
    texture.sample((at + one) / grid.size) + texture.sample((at - one) / grid.size)
      + texture.sample((at + other) / grid.size) + texture.sample((at - other) / grid.size)
  ) / 4
}
