import shading { vec2 }
import ./boards { Board }
import ./dice { Dice }
import ./drifts
import ./flight { Flight }
import ./helpers { expect_refused, heap, lying, stand, yard_with_slot }
import ./yard { empty_yard, leaves_of }

test "on open lawn, leaves that lie or fly low under a board go to its nearer side" {
  var yard = empty_yard()
  heap(edit leaves_of(edit yard), grid.cell(100, 50), 2)
  heap(edit leaves_of(edit yard), grid.cell(100, 51), 3)
  for (y, height) in [(F32(50.4), F32(2)), (51.6, 5), (51, 9)] {
    leaves_of(edit yard).shed(1, leaf => Flight(vec2(95, y), height, leaf))
  }

  stand(edit yard, vec2(85, 51), vec2(115, 51))
  expect yard.leaves.depth(grid.cell(100, 49)) == 2 and yard.leaves.depth(grid.cell(100, 52)) == 3
  expect yard.leaves.aloft.map(flier => (flier.flight.cell(), flier.flight.height))
    == [(grid.cell(95, 49), F32(2)), (grid.cell(95, 52), F32(5)), (grid.cell(95, 51), F32(9))]
}

test "a leaf at the end of a board goes to its side, though the lawn past the end is as near" {
  var yard = empty_yard()
  places = [(84, 50), (84, 51), (115, 50), (115, 51)].map(((x, y)) => grid.cell(x, y))
  for cell in places { heap(edit leaves_of(edit yard), cell, 1) }
  before = places.map(cell => yard.leaves.stacks[cell])

  stand(edit yard, vec2(85, 51), vec2(115, 51))
  exits = [(84, 49), (84, 52), (115, 49), (115, 52)].map(((x, y)) => grid.cell(x, y))
  expect exits.map(cell => yard.leaves.stacks[cell]) == before and lying(yard) == 4
}

test "a board against a wall pushes the leaves under it to the lawn on its own side" {
  var yard = empty_yard()
  for column in 54..76 {
    for row in 54..60 {
      heap(edit leaves_of(edit yard), grid.cell(column, row), 3, dampness: 60, tree: column % 5)
    }
  }

  before = copy yard.leaves
  stand(edit yard, vec2(57, 59), vec2(73, 59))
  for cell, stack in yard.leaves.stacks {
    at = grid.center(cell)
    is_under = 56 < at.x < 74 and 58 < at.y < 60
    expect stack.is_empty() == (is_under or not (54 < at.x < 76 and 54 < at.y < 60))
  }

  expect lying(yard) == 396 and yard.leaves.aloft.is_empty() and yard.leaves.in_bags.is_empty()
  expect yard.leaves.dampness == before.dampness and yard.leaves.hanging == before.hanging
  expect every tree in 0..leaves.tree_count { yard.leaves.in_yard(tree) == before.in_yard(tree) }
}

test "leaves that are hemmed in on both sides of a board are pushed out at its end" {
  var yard = yard_with_slot()
  heap(edit leaves_of(edit yard), grid.cell(60, 58), 4)
  stand(edit yard, vec2(59, 59), vec2(71, 59))
  expect yard.leaves.depth(grid.cell(72, 58)) == 4
}

test "a board that would fill a closed slot is refused if a leaf lies or flies low in it" {
  height = each<F32?>(none, 0, 3, 9)
  var yard = yard_with_slot()
  stand(edit yard, vec2(73, 55), vec2(73, 61))
  if height is some(up) {
    leaves_of(edit yard).shed(0, leaf => Flight(vec2(65, 59), up, leaf))
  }

  drifts.settle(edit leaves_of(edit yard))
  if height is some(up) and up < 5 {
    expect_refused(edit yard, vec2(59, 59), vec2(71, 59), :leaves_trapped)
  } else {
    stand(edit yard, vec2(59, 59), vec2(71, 59))
  }
}

// The cells that a leaf could be slid to from this one, by way of those that the board then covers.
fn cells_beside_board(before: Plan, after: Plan, start: Cell) -> Set<Cell> {
  var found = Set<Cell>(), waiting: List<Cell> = [start]
  while waiting.pop() is some(cell) {
    if found.has(cell) or not before.is_lawn(cell) { continue }
    found.add(cell)
    if after.is_lawn(cell) { continue }
    for (east, south) in [(1, 0), (0, 1), (-1, 0), (0, -1)] {
      waiting.push(grid.beside(cell, east, south))
    }
  }

  found
}

test "boards that crowd round a fixture only push leaves from under them to beside them" (
  seed: u32,
) {
  set_time_limit(10m)
  var dice = Dice(seed), yard = empty_yard()
  middle = [vec2(52, 60), vec2(28, 24), vec2(129, 90), vec2(150, 6)][dice.below(4)]
  grid.each_cell_near(middle, 12, cell => {
    if yard.leaves.plan.is_lawn(cell) { heap(edit leaves_of(edit yard), cell, 1) }
  })

  for _ in 0..7 {
    before = copy yard.leaves
    if dice.chance(0.25) {
      yard.take_up(middle + dice.scatter(4))
    } else {
      _ = yard.put_up(Board(middle + dice.scatter(5), middle + dice.scatter(5)))
    }

    expect lying(yard) == before.stacks.sum(stack => stack.size)
    for cell, stack in before.stacks {
      leaf = stack.first() else continue
      expect cells_beside_board(before.plan, yard.leaves.plan, cell).any(other => {
        yard.leaves.plan.is_lawn(other) and yard.leaves.stacks[other].has(leaf)
      })
    }
  }

  while yard.boards.nearest(middle) is some(spot) { yard.take_up(spot.at) }
  expect yard.leaves.plan == Plan(plan.fixtures())
}

test "a board pushes aside a stack of all 100,000 leaves" {
  set_time_limit(10m)
  var yard = empty_yard()
  for tree in 0..leaves.tree_count {
    heap(edit leaves_of(edit yard), grid.cell(100, 50), 20_000, tree: tree)
  }

  stand(edit yard, vec2(85, 51), vec2(115, 51))
  expect yard.leaves.depth(grid.cell(100, 49)) == leaves.leaf_count
}
