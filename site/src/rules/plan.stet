// What stands where in the yard. The air, the leaves and the picture all go by this one plan.
import shading { Vec2, vec2 }
import ./grid { Cell, Patch, patch_columns, patch_count, patch_rows }

// Leaves only lie on the lawn. Air gets through a fence, but not through a wall.
pub type Ground = lawn | fence | wall | countryside

pub table Build | ground: Ground {
  pickets       | :fence
  stonework     | :wall
  shed          | :wall
  trunk         | :wall
}

// Something that's built on a rectangle of patches.
pub data Fixture { build: Build, left: u8, top: u8, width: u8, height: u8 }

pub fn Fixture.size(self) -> Vec2 { vec2(F32(@width), F32(@height)) * 2.0 }

pub fn Fixture.center(self) -> Vec2 { vec2(F32(@left), F32(@top)) * 2.0 + @size() * 0.5 }

fn Fixture.covers(self, patch: Patch) -> Bool {
  0 <= patch % patch_columns - @left < @width and 0 <= patch / patch_columns - @top < @height
}

pub fn fixture(build: Build, left: u8, top: u8, width: u8, height: u8) -> Fixture {
  Fixture { build, left, top, width, height }
}

pub const boundary = [
  fixture(:pickets, 1, 1, patch_columns - 2, 1),
  fixture(:pickets, 1, patch_rows - 2, patch_columns - 2, 1),
  fixture(:pickets, 1, 1, 1, patch_rows - 2),
  fixture(:pickets, patch_columns - 2, 1, 1, patch_rows - 2),
]

pub const shed = fixture(:shed, 75, 1, 12, 9)

const buildings = [
  fixture(:pickets, 64, 32, 1, 15),
  fixture(:stonework, 25, 31, 1, 9),
  fixture(:stonework, 25, 30, 14, 1),
  fixture(:stonework, 50, 1, 1, 13),
  shed,
]

// There's one for each tree.
pub const trunks = [
  fixture(:trunk, 13, 11, 2, 2),
  fixture(:trunk, 37, 10, 2, 2),
  fixture(:trunk, 62, 13, 2, 2),
  fixture(:trunk, 11, 35, 2, 2),
  fixture(:trunk, 75, 33, 2, 2),
]

pub fn fixtures() -> List<Fixture> { boundary[..] + buildings[..] + trunks[..] }

pub type Plan { grounds: List<Ground> } where grounds.size == patch_count
  claim every patch in 0..patch_count {
    if grid.is_rim(patch) { @grounds[patch] == :countryside }
  }

// Where fixtures overlap, the later one counts.
pub fn Plan.new(built: [Fixture]) -> Plan {
  Plan {
    grounds: List.filled_by(patch_count, patch => {
      if grid.is_rim(patch) { return Ground.countryside }
      built.last_where(one => one.covers(patch))?.build.ground else :lawn
    }),
  }
}

// The same plan with a wall on each of these patches that's lawn.
pub fn Plan.walled(self, patches: [Patch]) -> Plan {
  claim every patch in 0..patch_count {
    result.ground(patch)
      == if @ground(patch) == :lawn and patches.has(patch) { :wall } else { @ground(patch) }
  }

  var grounds = @grounds
  for patch in patches {
    if grounds[patch] == :lawn { grounds[patch] = :wall }
  }

  Plan { grounds }
}

pub fn Plan.ground(self, patch: Patch) -> Ground { @grounds[patch] }

pub fn Plan.is_wall(self, patch: Patch) -> Bool { @grounds[patch] == :wall }

// Whether a patch has air that can be stirred, which neither a wall nor the countryside does.
pub fn Plan.is_open_yard(self, patch: Patch) -> Bool { @grounds[patch] is :lawn | :fence }

pub fn Plan.is_lawn(self, cell: Cell) -> Bool { @grounds[grid.patch_of(cell)] == :lawn }

pub spec fn has_lawn(plan: Plan) -> Bool {
  any patch in 0..patch_count { plan.ground(patch) == :lawn }
}

pub fn Plan.nearest_lawn(self, point: Vec2) -> Vec2? {
  claim if result is some(nearest) { @is_lawn(grid.cell_at(nearest)) } else { not has_lawn(self) }

  var best: Vec2? = none
  for patch in 0..patch_count {
    if @grounds[patch] != :lawn { continue }
    near = grid.nearest_in(patch, point)
    if best is some(other) and (other - point).length() <= (near - point).length() { continue }
    best = near
  }

  best
}

// A room is any set of patches that has nothing but walls around it.
pub spec fn is_walled_in(plan: Plan, room: Set<Int>) -> Bool {
  every patch in 0..patch_count {
    if room.has(patch) {
      not grid.is_rim(patch)
        and (room.has(patch + 1) or plan.is_wall(patch + 1))
        and (room.has(patch - 1) or plan.is_wall(patch - 1))
        and (room.has(patch + patch_columns) or plan.is_wall(patch + patch_columns))
        and (room.has(patch - patch_columns) or plan.is_wall(patch - patch_columns))
    }
  }
}

// Whether a room is walled in, and this patch is neither in it nor on a wall.
pub spec fn is_outside(plan: Plan, room: Set<Int>, patch: Patch) -> Bool {
  is_walled_in(plan, room) and not room.has(patch) and not plan.is_wall(patch)
}

pub spec fn is_in_no_room(plan: Plan, patch: Patch) -> Bool {
  every room: Set<Int> { not (is_walled_in(plan, room) and room.has(patch)) }
}

// Whether air could get to a patch from the countryside, by any way round the walls.
pub fn Plan.is_open_to_country(self, goal: Patch) -> Bool {
  claim if result { is_in_no_room(self, goal) }

  var is_seen = List.filled(patch_count, false), waiting: List<Patch> = [0]
  while waiting.pop() is some(patch) {
    invariant every one in waiting { not @is_wall(one) and is_in_no_room(self, one) }

    if patch == goal { return true }
    grid.each_neighbor(patch, next => {
      if is_seen[next] or @is_wall(next) { return }
      is_seen[next] = true
      waiting.push(next)
    })
  }

  false
}

// Whether a straight line misses every wall, and doesn't squeeze between two that touch.
pub fn Plan.is_clear(self, from: Vec2, to: Vec2) -> Bool {
  claim every room: Set<Int> {
    if result and is_walled_in(self, room) and room.has(grid.patch_at(to)) {
      room.has(grid.patch_at(from))
    }
  }

  path = grid.crossings(from, to)
  for k, crossing in path {
    invariant every room: Set<Int> {
      if k > 0 and is_walled_in(self, room) and room.has(path[k - 1].patch) {
        room.has(path[0].patch)
      }
    }

    invariant k == 0 or not @is_wall(path[k - 1].patch)

    if @is_wall(crossing.patch) { return false }
  }

  true
}

// A pen is any set of lawn patches that has no other lawn beside it. So if one part of the lawn is
// a pen, the rest is too.
pub spec fn is_pen(plan: Plan, pen: Set<Int>) -> Bool {
  every patch in 0..patch_count {
    if pen.has(patch) {
      plan.ground(patch) == :lawn
        and (pen.has(patch + 1) or plan.ground(patch + 1) != :lawn)
        and (pen.has(patch - 1) or plan.ground(patch - 1) != :lawn)
        and (pen.has(patch + patch_columns) or plan.ground(patch + patch_columns) != :lawn)
        and (pen.has(patch - patch_columns) or plan.ground(patch - patch_columns) != :lawn)
    }
  }
}

// Whether a leaf could get from one cell to the other without leaving any pen.
pub spec fn are_joined(plan: Plan, from: Cell, to: Cell) -> Bool {
  every pen: Set<Int> {
    if is_pen(plan, pen) and pen.has(grid.patch_of(from)) { pen.has(grid.patch_of(to)) }
  }
}

// Whether a straight line is all lawn, and doesn't squeeze between two things that touch.
pub fn Plan.is_all_lawn(self, from: Vec2, to: Vec2) -> Bool {
  claim result == every crossing in grid.crossings(from, to) { @grounds[crossing.patch] == :lawn }
  claim if result { @is_lawn(grid.cell_at(from)) and @is_lawn(grid.cell_at(to)) }

  // So it never leads out of a pen.
  claim every pen: Set<Int> {
    if result and is_pen(self, pen) and pen.has(grid.patch_at(from)) { pen.has(grid.patch_at(to)) }
  }

  path = grid.crossings(from, to)
  for k, crossing in path {
    invariant every pen: Set<Int> {
      if k > 0 and is_pen(self, pen) and pen.has(path[0].patch) { pen.has(path[k - 1].patch) }
    }

    if @grounds[crossing.patch] != :lawn { return false }
  }

  true
}

// Whether a leaf can get from one cell to another in one move, without leaving the lawn. It goes no
// farther than a neighboring patch, and to a diagonal one only if there's lawn to go round by.
pub fn Plan.has_way(self, from: Cell, to: Cell) -> Bool {
  claim if result { @is_lawn(from) and @is_lawn(to) }
  claim if @is_lawn(from) and from == to { result }
  claim if result {
    (from % grid.columns / 2 - to % grid.columns / 2).abs() <= 1
      and (from / grid.columns / 2 - to / grid.columns / 2).abs() <= 1
  }

  claim every pen: Set<Int> {
    if result and is_pen(self, pen) and pen.has(grid.patch_of(from)) { pen.has(grid.patch_of(to)) }
  }

  (here, there) = (grid.patch_of(from), grid.patch_of(to))
  east = there % patch_columns - here % patch_columns
  south = there / patch_columns - here / patch_columns
  if east.abs() > 1 or south.abs() > 1 { return false }
  @grounds[here] == :lawn
    and @grounds[there] == :lawn
    and (@grounds[here + east] == :lawn or @grounds[there - east] == :lawn)
}
