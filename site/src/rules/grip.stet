// The contest between the wind and a leaf on the ground. Both sides are measured as a speed of
// wind, in cells a second.
import ./air { Air, Wind }
import ./grid { Cell, cell_count }
import ./leaves { Leaf, leaf_count }

// It takes more wind than this to lift even a dry leaf.
pub const dry_hold = 15
pub const wet = 28
pub const sodden = 60

pub type Dampness = Int where 0 <= it <= sodden

// A pile or a fence shelters this many cells.
const lee_length = 4

// Whether the top leaf is stuck to the one under it, as two wet leaves are.
pub fn is_matted(stack: [Leaf], dampness: [Dampness]) -> Bool {
  require dampness.size == leaf_count

  stack.size >= 2
    and dampness[stack[stack.size - 1]] >= wet
    and dampness[stack[stack.size - 2]] >= wet
}

// The strongest wind that leaves the top leaf where it is.
pub fn hold(stack: [Leaf], dampness: [Dampness]) -> Int {
  require stack.size > 0 and dampness.size == leaf_count
  claim result >= dry_hold + dampness[stack[stack.size - 1]]

  dry_hold + dampness[stack[stack.size - 1]] + (if is_matted(stack, dampness) { 20 } else { 0 })
}

// The wind on top of a stack, which is weaker behind a higher pile and on either side of a fence.
pub fn felt_wind(stacks: [List<Leaf>], air: Air, cell: Cell) -> Size {
  require stacks.size == cell_count
  claim result <= air.wind(grid.patch_of(cell)).speed()

  wind = air.wind(grid.patch_of(cell))
  (east, south) = heading(wind)
  cover = max(cover_at(stacks, air, cell, -east, -south), fence_cover(air, cell, east, south))
  wind.speed() * 8 / (8 + min(cover, 24))
}

// How far the highest thing upwind rises above this stack, less the farther away it is.
fn cover_at(stacks: [List<Leaf>], air: Air, cell: Cell, east: Int, south: Int) -> Size {
  require stacks.size == cell_count

  var cover = fence_cover(air, cell, east, south)
  for distance in 1..=lee_length {
    upwind = grid.beside(cell, east * distance, south * distance)
    cover = max(cover, stacks[upwind].size - stacks[cell].size - 2 * distance)
  }

  cover
}

fn fence_cover(air: Air, cell: Cell, east: Int, south: Int) -> Size {
  for distance in 1..=lee_length {
    patch = grid.patch_of(grid.beside(cell, east * distance, south * distance))
    if air.plan.ground(patch) == :fence { return 6 - distance }
  }

  0
}

// The nearest of the eight ways to a neighboring cell.
fn heading(wind: Wind) -> (Int, Int) {
  east = if wind.east.abs() * 2 > wind.south.abs() { wind.east.clamp(-1, 1) } else { 0 }
  south = if wind.south.abs() * 2 > wind.east.abs() { wind.south.clamp(-1, 1) } else { 0 }
  (east, south)
}
