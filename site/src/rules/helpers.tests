// Scenes that the tests of several modules set up.
import shading { Vec2, vec2 }
import ./air { Air, Wind }
import ./boards { Board }
import ./flight { Flight }
import ./gardener { Request }
import ./grid { Cell }
import ./leaves { Leaves, Tree }
import ./plan { Build, Plan, fixture }
import ./yard { Yard }

// Drops leaves from a tree straight onto a cell.
pub fn heap(edit leaves: Leaves, cell: Cell, count: Int, dampness: i8 = 0, tree: Tree = 0) {
  for _ in 0..count {
    leaves.shed(tree, leaf => Flight(grid.center(cell), 0.0, leaf))
    slot = leaves.aloft.size - 1
    leaves.dampen(leaves.aloft[slot].leaf, dampness)
    leaves.land(slot)
  }
}

// Air that's moving east at this many cells a second, wherever it can.
pub fn east_wind(plan: Plan, speed: F32) -> Air {
  var air = Air(plan)
  for patch in 0..grid.patch_count {
    for _ in 0..12 { air.fan(patch, Wind.of(vec2(speed + 0.5, 0.0))) }
  }

  air
}

pub fn leaves_near(leaves: Leaves, point: Vec2, radius: F32) -> Int {
  var count = 0
  grid.each_cell_near(point, radius, cell => count += leaves.depth(cell))
  count
}

// A wall or a fence runs slantwise across the whole yard, in patches that only touch at their
// corners, as those at 88 east and 48 south do.
pub fn slantwise(build: Build) -> Plan {
  Plan(List.filled_by(grid.patch_rows, row => fixture(build, u8(row + 20), u8(row), 1, 1)))
}

pub fn is_west_of_slant(cell: Cell) -> Bool {
  cell % grid.columns / 2 < cell / grid.columns / 2 + 20
}

// Covers the lawn on the slant's west side, around its middle.
pub fn heap_west_of_slant(edit leaves: Leaves, depth: Int) {
  grid.each_cell_near(vec2(88, 48), 9, cell => {
    if is_west_of_slant(cell) { heap(edit leaves, cell, depth) }
  })
}

pub fn leaves_beyond_slant(leaves: Leaves) -> Int {
  var count = leaves.aloft.count(flier => not is_west_of_slant(grid.cell_at(flier.flight.at)))
  for cell in 0..grid.cell_count {
    if not is_west_of_slant(cell) { count += leaves.depth(cell) }
  }

  count
}

// Stone walls round a rectangle of patches. They only touch at their corners, unless it
// `has_posts`. The east wall stops `gap` patches short at its south end.
pub fn walled_garden(
  left: u8,
  top: u8,
  width: u8 = 6,
  height: u8 = 6,
  has_posts: Bool = false,
  gap: u8 = 0,
) -> Plan {
  post: u8 = if has_posts { 1 } else { 0 }
  Plan([
    fixture(:stonework, left - post, top - 1, width + post * 2, 1),
    fixture(:stonework, left - post, top + height, width + post * 2, 1),
    fixture(:stonework, left - 1, top, 1, height),
    fixture(:stonework, left + width, top, 1, height - gap),
  ])
}

pub fn stand(edit yard: Yard, from: Vec2, to: Vec2) { expect yard.put_up(Board(from, to)) is none }

// From each corner to the next, and from the last back to the first.
pub fn sides_of(corners: [Vec2]) -> List<(Vec2, Vec2)> {
  List.filled_by(corners.size, k => (corners[k], corners[(k + 1) % corners.size]))
}

pub fn stand_round(edit yard: Yard, corners: [Vec2]) {
  for (from, to) in sides_of(corners) { stand(edit yard, from, to) }
}

// The corners of a pen in the middle of the yard, which takes all four boards.
pub const diamond = [vec2(88, 34), vec2(102, 48), vec2(88, 62), vec2(74, 48)]

// Keeps up one request for this many steps. With none, the pointer rests where the hand is.
pub fn run_steps(edit yard: Yard, steps: Int, request: Request? = none) {
  for _ in 0..steps { yard.step(request else Request { at: yard.gardener.hand }) }
}
