import ./helpers { heap }
import ./plan { Plan }

test "grass is palest where leaves lay longest, and greens again more slowly" {
  var fallen = Leaves(Plan([])), marks = Marks(fallen)
  (early, late, never_covered) = (grid.cell(10, 10), grid.cell(11, 10), grid.cell(12, 10))
  heap(edit fallen, early, 1, tree: 2)
  for _ in 0..30 { marks.tick(fallen) }
  heap(edit fallen, late, 9)
  for _ in 0..30 { marks.tick(fallen) }
  expect [early, late, never_covered].map(cell => Int(marks.cells[cell].covered)) == [60, 30, 0]
  expect leaves.tree_of(marks.cells[early].print) == 2

  fallen.bag(early)
  for _ in 0..30 { marks.tick(fallen) }
  expect marks.cells[early].covered == 50
}

test "each figure lies on open lawn, and is found once when it has been cleared" {
  var fallen = Leaves(Plan(plan.fixtures()))
  figures.lay_out(edit fallen)
  var marks = Marks(fallen)
  marks.tick(fallen)
  expect marks.found.is_empty()

  tree = each(0..tree_count)
  for cell in figures.cells(tree) { expect fallen.bag(cell) and fallen.bag(cell) }

  for _ in 0..2 { marks.tick(fallen) }
  expect marks.found == [tree]
}
