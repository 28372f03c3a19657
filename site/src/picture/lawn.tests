import ../rules/figures
import ../rules/marks { Marks }
import ../rules/yard { Yard }

fn expect_stands_out(grass: Marks, tree: Int) {
  grid.each_cell_near(figures.all[tree].at, figures.all[tree].radius + 2, cell => {
    pallor = solidity(F32(grass.cells[cell].covered))
    if figures.coverage(tree, cell) == 0 { expect pallor < 0.3 }
    if figures.coverage(tree, cell) == 1 { expect pallor > 0.9 }
  })
}

test "the oak's figure stands out for someone who takes half an hour to get to it" {
  set_time_limit(2m)
  fallen = Yard(1).leaves
  var grass = Marks(fallen)
  for _ in 0..30 * 60 { grass.tick(fallen) }
  expect_stands_out(grass, 2)
}
