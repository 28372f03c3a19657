import ./grid

fn run_for(edit yard: Yard, seconds: Int) {
  for _ in 0..seconds * 60 { yard.step() }
}

fn lying(yard: Yard) -> Int { yard.leaves.stacks.sum(stack => stack.size) }

test "the yard starts with most of its leaves down, and each tree's lie thickest around it" {
  yard = Yard(1)
  expect lying(yard) == 92_000 and yard.leaves.hanging.all(count => count == 1600)
  for tree in 0..leaves.tree_count {
    var own = 0, all = 0
    grid.each_cell_near(trees.trunk(tree), 12, cell => {
      own += yard.leaves.stacks[cell].count(leaf => leaves.tree_of(leaf) == tree)
      all += yard.leaves.depth(cell)
    })

    expect own > 1500 and own * 10 > all * 8
  }
}

test "the last leaves come down a few at a time" {
  var yard = Yard(1)
  run_for(edit yard, 8)
  expect yard.leaves.hanging.all(count => 1500 < count < 1600)
  expect lying(yard) > 92_000 and yard.leaves.aloft.size > 0
}
