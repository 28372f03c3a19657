import ../rules/helpers { heap }
import ../rules/plan { Plan }

test "leaves are only ringed once there are few left" {
  var all = Leaves(Plan([]))
  heap(edit all, grid.cell(30, 20), 1)
  for tree in 0..leaves.tree_count {
    expect places(all).is_empty()
    heap(edit all, grid.cell(50, 50), all.hanging[tree], tree: tree)
    while all.bag(grid.cell(50, 50)) {}
  }

  expect places(all).map(grid.cell_at) == [grid.cell(30, 20)]
}
