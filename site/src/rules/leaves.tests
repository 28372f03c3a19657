import shading { direction }
import ./air { Wind }
import ./helpers { east_wind, heap }
import ./plan { fixture }

const spot = grid.cell(60, 40)

fn lifts(edit leaves: Leaves, speed: F32) -> Bool {
  leaves.lift(spot, east_wind(leaves.plan, speed), Flight(grid.center(spot), 0.0, 0))
}

test "the wind takes the uppermost leaf, and none from bare grass" {
  var leaves = Leaves(Plan([]))
  expect not lifts(edit leaves, 100.0)

  heap(edit leaves, spot, 1, tree: 1)
  heap(edit leaves, spot, 1, tree: 3)
  expect lifts(edit leaves, 100.0)
  expect leaves.aloft.map(flier => tree_of(flier.leaf)) == [3]
  expect leaves.stacks[spot].map(tree_of) == [1]
}

test "a wet leaf takes more wind than a dry one, and a mat of them takes more again" {
  (count, dampness, hold) = each((1, 0, 15), (1, 40, 55), (2, 20, 35), (2, 40, 75))
  var leaves = Leaves(Plan([]))
  heap(edit leaves, spot, count, dampness: i8(dampness))
  expect not lifts(edit leaves, F32(hold))
  expect lifts(edit leaves, F32(hold + 1))
}

test "a rising wind from any side lifts a leaf soon after it beats its dampness" (angle: u8) {
  dampness = each(0, 28, 60)
  var leaves = Leaves(Plan([])), air = Air(leaves.plan)
  heap(edit leaves, spot, 1, dampness: i8(dampness))
  patch = grid.patch_of(spot)
  for speed in 0..100 {
    for fanned in [patch, patch - 1, patch - grid.patch_columns] {
      air.fan(fanned, Wind.of(direction(F32(angle)) * F32(speed)))
    }

    if leaves.lift(spot, air, Flight(grid.center(spot), 0.0, 0)) { break }
  }

  expect leaves.depth(spot) == 0
  expect F32(dampness + 7) < air.wind(patch).velocity().length() < F32(dampness + 18)
}

test "a wet leaf on top keeps the dry ones under it down" {
  var leaves = Leaves(Plan([]))
  heap(edit leaves, spot, 3)
  heap(edit leaves, spot, 1, dampness: 60)
  expect not lifts(edit leaves, 50.0)
}

test "a pile shelters what's behind it, and not what's in front of it or far away" {
  (east, is_sheltered) = each((-2, true), (2, false), (-8, false))
  var leaves = Leaves(Plan([]))
  heap(edit leaves, spot, 1)
  heap(edit leaves, grid.beside(spot, east, 0), 20)
  expect lifts(edit leaves, 30.0) == not is_sheltered
}

test "a fence shelters the leaves on both of its sides" {
  (left, is_sheltered) = each((29, true), (31, true), (36, false))
  var leaves = Leaves(Plan([fixture(:pickets, u8(left), 10, 1, 20)]))
  heap(edit leaves, spot, 1)
  expect lifts(edit leaves, 20.0) == not is_sheltered
}

test "a flier lands on the cell under it, and not on a wall" {
  var leaves = Leaves(Plan([fixture(:stonework, 31, 20, 1, 1)]))
  leaves.shed(0, leaf => Flight(grid.center(spot + 2), 0.0, leaf))
  leaves.shed(1, leaf => Flight(grid.center(spot), 0.0, leaf))
  for slot in reverse 0..2 { leaves.land(slot) }
  expect leaves.stacks[spot].map(tree_of) == [1] and leaves.aloft.size == 1
}

test "a leaf is counted on its tree, then in the yard, and then in a bag" {
  var leaves = Leaves(Plan([]))
  heap(edit leaves, spot, 3, tree: 2)
  expect leaves.slide(spot, spot + 1) and leaves.bag(spot + 1) and not leaves.bag(spot + 1)
  expect (leaves.hanging[2], leaves.in_yard(2), leaves.bagged[2]) == (19_997, 2, 1)
  expect (leaves.hanging[1], leaves.in_yard(1), leaves.bagged[1]) == (20_000, 0, 0)
}
