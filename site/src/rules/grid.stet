// The yard is a grid of cells, each of which holds a stack of leaves. Air and walls are kept more
// coarsely, in patches of two cells by two. Both are numbered in rows, from the north-west corner.
// A point in the yard is a Vec2, measured in cells, with y running south.
import shading { Vec2, vec2 }

pub const columns = 176
pub const rows = 96
pub const cell_count = columns * rows
pub const patch_columns = columns / 2
pub const patch_rows = rows / 2
pub const patch_count = patch_columns * patch_rows

pub const extent = vec2(F32(columns), F32(rows))

pub type Cell = Int where 0 <= it < cell_count
pub type Patch = Int where 0 <= it < patch_count

// Past an edge, this is the nearest cell inside.
pub fn cell(column: Int, row: Int) -> Cell {
  row.clamp(0, rows - 1) * columns + column.clamp(0, columns - 1)
}

pub fn cell_at(point: Vec2) -> Cell {
  point.y.to_int_clamped(0, rows - 1) * columns + point.x.to_int_clamped(0, columns - 1)
}

// The cell that's this far east and south of another.
pub fn beside(from: Cell, east: Int, south: Int) -> Cell {
  cell(from % columns + east, from / columns + south)
}

pub fn center(of: Cell) -> Vec2 { vec2(F32(of % columns) + 0.5, F32(of / columns) + 0.5) }

pub fn patch_of(of: Cell) -> Patch { of / columns / 2 * patch_columns + of % columns / 2 }

pub fn cells_of(patch: Patch) -> [Cell; 4] {
  claim every one in result { patch_of(one) == patch }
  claim result[0] < result[1] < result[2] < result[3]

  first = patch / patch_columns * 2 * columns + patch % patch_columns * 2
  [first, first + 1, first + columns, first + columns + 1]
}

pub fn patch_at(point: Vec2) -> Patch { patch_of(cell_at(point)) }

pub fn middle_of(patch: Patch) -> Vec2 { center(cells_of(patch)[0]) + vec2(0.5, 0.5) }

// Calls `visit` with the patches that are east, west, south and north of one. At an end of a row
// that wraps round to the next, but both of those are on the rim.
pub inline fn each_neighbor(patch: Patch, visit: fn(Patch)) {
  for stride in [1, -1, patch_columns, -patch_columns] {
    if Patch.of(patch + stride) is some(neighbor) { visit(neighbor) }
  }
}

// The point of a patch that's nearest to another, or just inside it if that's on its edge.
pub fn nearest_in(patch: Patch, point: Vec2) -> Vec2 {
  claim patch_at(result) == patch

  vec2(nearest_along(patch % patch_columns, point.x), nearest_along(patch / patch_columns, point.y))
}

// The same along one axis, for the patch that has this many before it.
fn nearest_along(before: Int, place: F32) -> F32 {
  require 0 <= before < patch_columns
  claim result.to_int_clamped() / 2 == before and result > 0

  (low, high) = (F32(before * 2) + 0.01, F32(before * 2) + 1.99)
  if place > high { high } else if place > low { place } else { low }
}

// The outermost ring of patches is the countryside, where the weather comes from.
pub fn is_rim(patch: Patch) -> Bool {
  patch < patch_columns
    or patch >= patch_count - patch_columns
    or patch % patch_columns == 0
    or patch % patch_columns == patch_columns - 1
}

pub fn is_beside_rim(patch: Patch) -> Bool {
  (column, row) = (patch % patch_columns, patch / patch_columns)
  column == 1 or column == patch_columns - 2 or row == 1 or row == patch_rows - 2
}

// Calls `visit` with each cell whose center is within `radius` of a point.
pub fn each_cell_near(point: Vec2, radius: F32, visit: fn(Cell)) {
  (first, last) = (cell_at(point - vec2(radius, radius)), cell_at(point + vec2(radius, radius)))
  for row in first / columns..=last / columns {
    for column in first % columns..=last % columns {
      if (center(cell(column, row)) - point).length() <= radius { visit(cell(column, row)) }
    }
  }
}

// A patch that a line passes through, and how far along the line it's entered.
pub data Crossing { patch: Patch, distance: F32 }

// Every patch on a straight line, in order. Each shares a side with the last, so a line through a
// corner takes in one of the patches beside that.
pub fn crossings(from: Vec2, to: Vec2) -> List<Crossing> {
  claim is_path(result, patch_at(from), patch_at(to))

  (way, last) = ((to - from).normalize_or_zero(), patch_at(to))
  var patch = patch_at(from), path: List<Crossing> = [Crossing { patch, distance: 0 }]
  while patch != last {
    invariant is_path(path, patch_at(from), patch)

    (column, row) = (patch % patch_columns, patch / patch_columns)
    east = (last % patch_columns - column).clamp(-1, 1)
    south = (last / patch_columns - row).clamp(-1, 1)
    to_next_column = (F32(column * 2 + 1 + east) - from.x) / way.x
    to_next_row = (F32(row * 2 + 1 + south) - from.y) / way.y
    if south == 0 or (east != 0 and to_next_column < to_next_row) {
      patch += east
      path.push(Crossing { patch, distance: to_next_column })
    } else {
      patch += south * patch_columns
      path.push(Crossing { patch, distance: to_next_row })
    }
  }

  path
}

spec fn is_path(path: [Crossing], first: Patch, last: Patch) -> Bool {
  path.size > 0
    and path[0].patch == first
    and path[path.size - 1].patch == last
    and every k in 1..path.size {
      (path[k].patch - path[k - 1].patch).abs() == 1
        or (path[k].patch - path[k - 1].patch).abs() == patch_columns
    }
}

test "a cell's center is in that cell" (any_cell: Cell) {
  expect cell_at(center(any_cell)) == any_cell
}

test "a patch's cells are in that patch" (patch: Patch) {
  expect cells_of(patch).all(one => patch_of(one) == patch)
}

test "each point of a line is in the patch that was last entered" (from: Cell, to: Cell) {
  (start, end) = (center(from), center(to))
  path = crossings(start, end)
  for k, crossing in path {
    left_at = path.get(k + 1)?.distance else (end - start).length()
    halfway = start + (end - start).normalize_or_zero() * ((crossing.distance + left_at) / 2)
    expect left_at - crossing.distance > -0.001
    expect left_at - crossing.distance < 0.05 or patch_at(halfway) == crossing.patch
  }
}

expect patch_of(cell(5, 3)) == patch_columns + 2
expect middle_of(patch_columns + 2) == vec2(5, 3)
expect beside(cell(0, 7), -1, 1) == cell(0, 8)
