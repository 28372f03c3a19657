// What the tests of several modules set up and measure. The empty yards are in yard.tests.
import shading { Vec2, vec2 }
import ./air { Air, Wind }
import ./boards { Board, Refusal }
import ./flight { Flight }
import ./gardener { Request }
import ./grid { Cell }
import ./leaves { Leaves, Tree }
import ./plan { Build, Plan, fixture }
import ./yard { Yard, empty_yard }

// Drops leaves from a tree straight onto a cell.
pub fn heap(edit leaves: Leaves, cell: Cell, count: Int, dampness: i8 = 0, tree: Tree = 0) {
  for _ in 0..count {
    leaves.shed(tree, leaf => Flight(grid.center(cell), 0.0, leaf))
    slot = leaves.aloft.size - 1
    leaves.dampen(leaves.aloft[slot].leaf, dampness)
    leaves.land(slot)
  }
}

// Air that's moving east at this many cells a second, wherever it can.
pub fn east_wind(plan: Plan, speed: F32) -> Air {
  var air = Air(plan)
  for patch in 0..grid.patch_count {
    for _ in 0..12 { air.fan(patch, Wind.of(vec2(speed + 0.5, 0.0))) }
  }

  air
}

pub fn leaves_near(leaves: Leaves, point: Vec2, radius: F32) -> Int {
  var count = 0
  grid.each_cell_near(point, radius, cell => count += leaves.depth(cell))
  count
}

// A wall or a fence runs slantwise across the whole yard, in patches that only touch at their
// corners, as those at 88 east and 48 south do.
pub fn slantwise(build: Build) -> Plan {
  Plan(List.filled_by(grid.patch_rows, row => fixture(build, u8(row + 20), u8(row), 1, 1)))
}

pub fn is_west_of_slant(cell: Cell) -> Bool {
  cell % grid.columns / 2 < cell / grid.columns / 2 + 20
}

// Covers the lawn on the slant's west side, around its middle.
pub fn heap_west_of_slant(edit leaves: Leaves, depth: Int) {
  grid.each_cell_near(vec2(88, 48), 9, cell => {
    if is_west_of_slant(cell) { heap(edit leaves, cell, depth) }
  })
}

pub fn leaves_beyond_slant(leaves: Leaves) -> Int {
  var count = leaves.aloft.count(flier => not is_west_of_slant(grid.cell_at(flier.flight.at)))
  for cell in 0..grid.cell_count {
    if not is_west_of_slant(cell) { count += leaves.depth(cell) }
  }

  count
}

// Stone walls round a rectangle of patches. They only touch at their corners, unless it
// `has_posts`. The east wall stops `gap` patches short at its south end.
pub fn walled_garden(
  left: u8,
  top: u8,
  width: u8 = 6,
  height: u8 = 6,
  has_posts: Bool = false,
  gap: u8 = 0,
) -> Plan {
  post: u8 = if has_posts { 1 } else { 0 }
  Plan([
    fixture(:stonework, left - post, top - 1, width + post * 2, 1),
    fixture(:stonework, left - post, top + height, width + post * 2, 1),
    fixture(:stonework, left - 1, top, 1, height),
    fixture(:stonework, left + width, top, 1, height - gap),
  ])
}

pub fn stand(edit yard: Yard, from: Vec2, to: Vec2) { expect yard.put_up(Board(from, to)) is none }

// From each corner to the next, and from the last back to the first.
pub fn sides_of(corners: [Vec2]) -> List<(Vec2, Vec2)> {
  List.filled_by(corners.size, k => (corners[k], corners[(k + 1) % corners.size]))
}

pub fn stand_round(edit yard: Yard, corners: [Vec2]) {
  for (from, to) in sides_of(corners) { stand(edit yard, from, to) }
}

// The corners of a pen in the middle of the yard, which takes all four boards.
pub const diamond = [vec2(88, 34), vec2(102, 48), vec2(88, 62), vec2(74, 48)]

// Keeps up one request for this many steps. With none, the pointer rests where the hand is.
pub fn run_steps(edit yard: Yard, steps: Int, request: Request? = none) {
  for _ in 0..steps { yard.step(request else Request { at: yard.gardener.hand }) }
}

pub fn lying(yard: Yard) -> Int { yard.leaves.stacks.sum(stack => stack.size) }

pub fn lying_near(yard: Yard, point: Vec2, radius: F32) -> Set<Int> {
  var found = Set<Int>()
  grid.each_cell_near(point, radius, cell => {
    for leaf in yard.leaves.stacks[cell] { found.add(leaf) }
  })

  found
}

pub fn lying_where(yard: Yard, suits: fn(Vec2) -> Bool) -> Set<Int> {
  var found = Set<Int>()
  for cell, stack in yard.leaves.stacks {
    if not suits(grid.center(cell)) { continue }
    for leaf in stack { found.add(leaf) }
  }

  found
}

pub fn wind_at(yard: Yard, x: F32, y: F32) -> Int {
  yard.air.wind(grid.patch_at(vec2(x, y))).speed()
}

// Counts the leaves one at a time, without trusting the yard's own totals.
pub fn times_seen(all: Leaves) -> List<Int> {
  var seen = List.filled(leaves.leaf_count, 0)
  for tree, count in all.hanging {
    for k in 0..count { seen[tree * leaves.leaves_per_tree + k] += 1 }
  }

  for stack in all.stacks {
    for leaf in stack { seen[leaf] += 1 }
  }

  for flier in all.aloft { seen[flier.leaf] += 1 }
  for leaf in all.in_bags { seen[leaf] += 1 }
  seen
}

// Counts how many of these leaves are seen in the air while a request is kept up.
pub fn take_offs_during(edit yard: Yard, watched: Set<Int>, steps: Int, request: Request) -> Int {
  var seen = Set<Int>()
  for _ in 0..steps {
    yard.step(request)
    for flier in yard.leaves.aloft {
      if watched.has(flier.leaf) { seen.add(flier.leaf) }
    }
  }

  seen.size
}

pub fn expect_refused(edit yard: Yard, from: Vec2, to: Vec2, why: Refusal) {
  before = copy yard
  expect yard.put_up(Board(from, to)) == why
  expect yard == before
}

// Boards make a slot along the long wall's north face, which is open at its east end.
pub fn yard_with_slot() -> Yard {
  var yard = empty_yard()
  stand(edit yard, vec2(57, 57), vec2(73, 57))
  stand(edit yard, vec2(57, 55), vec2(57, 61))
  yard
}
