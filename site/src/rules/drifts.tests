import ./helpers { east_wind, heap, heap_west_of_slant, leaves_beyond_slant, slantwise }
import ./plan { Plan, fixture }

fn blow_for(edit leaves: Leaves, air: Air, seconds: Int) {
  var dice = Dice(1)
  for _ in 0..seconds * 60 {
    peel(edit leaves, air, edit dice)
    leaves.fly(air)
    settle(edit leaves)
  }
}

// How many leaves lie in these columns.
fn count_between(leaves: Leaves, from: Int, to: Int) -> Int {
  var count = 0
  for cell in 0..grid.cell_count {
    if from <= cell % grid.columns < to { count += leaves.depth(cell) }
  }

  count
}

test "the wind hands dry leaves downwind, and leaves the wet ones under them" {
  var leaves = Leaves(Plan([]))
  heap(edit leaves, grid.cell(20, 48), 4, dampness: 60)
  heap(edit leaves, grid.cell(20, 48), 30)
  blow_for(edit leaves, east_wind(leaves.plan, 45.0), 3)
  expect count_between(leaves, 0, 25) == 4 and leaves.depth(grid.cell(20, 48)) == 4
}

test "wind that goes on long enough dries a wet mat, and peels it off" {
  var leaves = Leaves(Plan([]))
  heap(edit leaves, grid.cell(20, 48), 3, dampness: 60)
  blow_for(edit leaves, east_wind(leaves.plan, 60.0), 5)
  expect leaves.depth(grid.cell(20, 48)) == 0
}

test "a wind that's no stronger than a leaf's dampness takes a while to dry it" {
  var leaves = Leaves(Plan([])), dice = Dice(1), steps = 0
  heap(edit leaves, grid.cell(20, 48), 1, dampness: 60)
  air = east_wind(leaves.plan, 60.0)
  while leaves.aloft.is_empty() and steps < 600 {
    peel(edit leaves, air, edit dice)
    steps += 1
  }

  expect 16 < steps < 100 and leaves.dampness[leaves.aloft[0].leaf] == 44
}

test "a fence collects a drift" {
  var leaves = Leaves(Plan([fixture(:pickets, 30, 1, 1, 46)]))
  for row in 30..60 { heap(edit leaves, grid.cell(45, row), 3) }
  blow_for(edit leaves, east_wind(leaves.plan, 35.0), 6)
  expect count_between(leaves, 55, 60) + leaves.aloft.size == 90
  expect count_between(leaves, 55, 60) > 45
}

fn height_after_slumping(dampness: i8) -> Int {
  var leaves = Leaves(Plan([])), dice = Dice(1)
  heap(edit leaves, grid.cell(60, 40), 200, dampness: dampness)
  for _ in 0..300 { slump(edit leaves, edit dice, _ => false) }
  leaves.depth(grid.cell(60, 40))
}

test "a tower slumps into a pile, which stands higher if it's matted" {
  expect 8 <= height_after_slumping(0) <= 11
  expect 14 <= height_after_slumping(50) <= 19
}

test "a pile slumps away from a wall or a fence, and not through it, even at a corner" {
  var leaves = Leaves(slantwise(each(:stonework, :pickets))), dice = Dice(1)
  heap_west_of_slant(edit leaves, 60)
  for _ in 0..300 { slump(edit leaves, edit dice, _ => false) }
  expect leaves_beyond_slant(leaves) == 0 and leaves.depth(grid.cell(78, 56)) > 0
}

// `Leaves.lift` panics if a flight starts anywhere else.
test "every leaf rests well inside its cell, and is lifted from lower than the walls" {
  corners = [0, grid.columns - 1, grid.cell_count - grid.columns, grid.cell_count - 1]
  for leaf in 0..leaves.leaf_count {
    expect offset_in_cell(leaf).max_abs_component() < 0.495
    expect corners.all(cell => grid.cell_at(resting_place(leaf, cell)) == cell)
  }

  var all = Leaves(Plan([])), dice = Dice(1)
  heap(edit all, grid.cell(60, 40), 5000)
  peel(edit all, east_wind(all.plan, 100), edit dice)
  expect all.aloft.size == 1 and not all.aloft[0].flight.is_above_walls()
}
