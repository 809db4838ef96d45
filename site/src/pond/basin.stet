// The ground and the water on it, which runs downhill, soaks into sand and dries in the sun.
import shading { Vec2, mix, smoothstep, vec2 }
import ../rules/ticks { ticks_per_second }
import ../rules/water { Water }
import ./grid { Cell, cell_at, cell_count }
import ./terrain

// The ground's heights and the water's depths are kept in whole micrometers, and given out in
// millimeters.
const millimeter = 1000

// What the sun and open sand each take from a cell in a tick.
const evaporation = 66
const soaking = 900

// Water any shallower than this many millimeters is only wet mud.
pub const swimming_depth: F32 = 6

const seconds_for_mud_to_dry: F32 = 34

// In each of a storm's ticks, silt fills one part in this many of what's left of a channel.
const silting_parts = 500

// `clay` and `dampness` run from 0.0 to 1.0. `flow_right` and `flow_down` are how much water went
// to the next cell in the last tick, and are negative if it came from there.
pub data Ground {
  height: Int,
  clay: F32,
  dampness: F32 = 0,
  flow_right: Int = 0,
  flow_down: Int = 0,
}

// `undug` is the ground as it was at first. For each cell of a channel or its banks,
// `bed_millimeters` has the height of that channel's bed. It's the spade's own number, and isn't
// rounded to micrometers, so that a stroke that goes on from it digs exactly what an unbroken one
// would have.
pub type Basin {
  pub readonly ground: List<Ground>,
  pub readonly water: Water,
  undug: List<Ground>,
  bed_millimeters: Map<Cell, F32> = Map(),
}
  claim @water.depths.size == cell_count

  // Only rain brings water and only drying takes it, so flowing and digging can't change how much
  // stands.
  claim every method except [rain_on] { @water.fallen == old @water.fallen }
  claim every method except [step, dry] { @water.dried == old @water.dried }

pub fn Basin.new() -> Basin {
  ground = List.filled_by(cell_count, cell => {
    at = grid.center_of(cell)
    Ground { height: micrometers(terrain.height_at(at)), clay: terrain.clay_at(at) }
  })

  Basin { ground, undug: ground, water: Water.new(cell_count) }
}

fn micrometers(millimeters: F32) -> Int { (millimeters * F32(millimeter)).to_int_clamped() }

fn millimeters(micrometers: Int) -> F32 { F32(micrometers) / F32(millimeter) }

pub fn Basin.depth(self, cell: Cell) -> F32 { millimeters(@water.depths[cell]) }

pub fn Basin.height(self, cell: Cell) -> F32 { millimeters(@ground[cell].height) }

pub fn Basin.depth_at(self, at: Vec2) -> F32 { @depth(cell_at(at)) }

pub fn Basin.deepest(self) -> F32 { millimeters(@water.depths.max() else 0) }

pub fn Basin.is_wet(self, at: Vec2) -> Bool { @depth_at(at) >= swimming_depth }

// Whether there seems to be water all the way from one place to another.
pub fn Basin.is_open_water(self, from: Vec2, to: Vec2) -> Bool {
  @is_wet(from.mix(to, 0.35)) and @is_wet(from.mix(to, 0.65))
}

// The way in which the ground falls, in millimeters for each cell.
pub fn Basin.downhill(self, at: Vec2) -> Vec2 {
  (right, down) = (vec2(1, 0), vec2(0, 1))
  vec2(
    @height(cell_at(at - right)) - @height(cell_at(at + right)),
    @height(cell_at(at - down)) - @height(cell_at(at + down)),
  ) / 2
}

// How fast the water is moving, in cells a second.
pub fn Basin.current(self, at: Vec2) -> Vec2 {
  cell = cell_at(at)
  flow = vec2(millimeters(@ground[cell].flow_right), millimeters(@ground[cell].flow_down))
  flow * (F32(ticks_per_second) / max(@depth(cell), 40))
}

pub fn Basin.rain_on(edit self, cell: Cell, millimeters: F32) {
  @water.rain_on(cell, micrometers(millimeters))
  @ground[cell].dampness = min(@ground[cell].dampness + millimeters * 0.04, 1)
}

// Cuts down to the height `bed`, with sloping banks. The spade reaches clay, so a channel holds
// water.
pub fn Basin.dig(edit self, at: Vec2, bed: F32) {
  for cell in grid.cells_near(at, 3) {
    bank = smoothstep(1, 3, (grid.center_of(cell) - at).length())
    cut = micrometers(mix(bed, millimeters(@undug[cell].height), bank))
    edit ground = @ground[cell]
    if cut <= ground.height { (ground.height, @bed_millimeters[cell]) = (cut, bed) }
    ground.clay = max(ground.clay, smoothstep(1, 0.7, bank))
    ground.dampness = max(ground.dampness, 1 - bank)
  }
}

// The height of the bed of the channel that a place is in. It's none on undug ground.
pub fn Basin.bed_at(self, at: Vec2) -> F32? { @bed_millimeters.get(cell_at(at)) }

// A storm calls this in each of its ticks, and so fills in about half of whatever has been dug.
// A height is divided as a whole number, and today's seasons depend on how that rounds.
pub fn Basin.silt_up(edit self) {
  share = 1 / F32(silting_parts)
  for cell, undug in @undug {
    edit ground = @ground[cell]
    ground.height += (undug.height - ground.height) / silting_parts
    ground.clay = mix(ground.clay, undug.clay, share)
  }

  for cell, edit bed in @bed_millimeters { bed = mix(bed, millimeters(@undug[cell].height), share) }
}

// The grid's rim stands for all the ground beyond it, so water there would have no end.
pub spec fn is_dry_at_rim(depths: [Size]) -> Bool {
  every cell, depth in depths {
    if cell % 128 is 0 | 127 or cell / 128 is 0 | 79 { depth == 0 }
  }
}

pub fn Basin.step(edit self) {
  claim is_dry_at_rim(@water.depths)

  @press()
  @flow()
  @dry()
}

// Every flow is worked out before any water moves, so that no direction is favored.
fn Basin.press(edit self) {
  for row in 0..grid.height - 1 {
    for cell in row * grid.width..(row + 1) * grid.width - 1 {
      @ground[cell].flow_right = @next_flow(cell, cell + 1, @ground[cell].flow_right)
      @ground[cell].flow_down = @next_flow(cell, cell + grid.width, @ground[cell].flow_down)
    }
  }
}

// Water speeds up toward the lower surface, and friction slows it. A cell has four neighbors, so it
// gives no more than a quarter of its water to each.
fn Basin.next_flow(self, from: Cell, to: Cell, flow: Int) -> Int {
  (here, there) = (@water.depths[from], @water.depths[to])
  if here == 0 and there == 0 { return 0 }

  drop = (@ground[from].height + here) - (@ground[to].height + there)
  (flow * 24 / 25 + drop / 5).clamp(-(there / 4), here / 4)
}

fn Basin.flow(edit self) {
  for cell in 0..cell_count {
    @move_water(cell, cell + 1, @ground[cell].flow_right)
    @move_water(cell, cell + grid.width, @ground[cell].flow_down)
  }
}

fn Basin.move_water(edit self, from: Size, to: Size, amount: Int) {
  if amount > 0 { _ = @water.pour(from, to, amount) }
  if amount < 0 { _ = @water.pour(to, from, -amount) }
}

// Whatever reaches the rim is lost to the desert at once.
fn Basin.dry(edit self) {
  claim is_dry_at_rim(@water.depths)

  for cell in 0..cell_count {
    invariant is_dry_at_rim(@water.depths[..cell])

    if grid.is_on_rim(cell) { @water.dry(cell, @water.depths[cell]) }
    edit ground = @ground[cell]
    if @water.depths[cell] > millimeter {
      ground.dampness = 1
    } else {
      speed = (3 - 2 * ground.clay) / seconds_for_mud_to_dry
      ground.dampness = max(ground.dampness - speed * grid.tick_seconds, 0)
    }

    if @water.depths[cell] > 0 {
      @water.dry(cell, evaporation + (F32(soaking) * (1 - ground.clay)).to_int_clamped(0, soaking))
    }
  }
}
