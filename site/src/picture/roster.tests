import ../rules/helpers { heap }
import ../rules/plan { Plan }

test "a place comes back from its word" (cell: grid.Cell, dampness: Dampness) {
  word = pack(grid.center(cell), 3.5, dampness)
  expect word != 0
  expect unpack(word) == Place { at: grid.center(cell), height: 3.5, wetness: F32(dampness) / 60 }
}

test "higher leaves are drawn later, and deeply buried ones aren't drawn" {
  var all = Leaves(Plan([]))
  heap(edit all, grid.cell(10, 10), 9)
  heap(edit all, grid.cell(11, 10), 3, tree: 1)
  expect lying(all).map(leaf_of)
    == [39_999, 39_998, 19_997, 39_997, 19_996, 19_995, 19_994, 19_993, 19_992, 19_991]
  expect lying(all).map(count_of) == [2.0, 1.0, 6.0, 0.0, 5.0, 4.0, 3.0, 2.0, 1.0, 0.0]
  expect places(all, Bag { at: vec2(50, 50) }).count(word => word != 0) == 12
}

test "bagged leaves are shown in the open bag, until it's full and taken away" {
  var all = Leaves(Plan([]))
  heap(edit all, grid.cell(10, 10), bag.capacity + 3)
  while all.bag(grid.cell(10, 10)) {}
  words = places(all, Bag { at: vec2(50, 50) })
  expect bagged(all).size == 3
  expect bagged(all).all(one => (unpack(words[leaf_of(one)]).at - vec2(50, 50)).length() < 2)
}

test "a lying leaf is shown where it would be lifted from" {
  var all = Leaves(Plan([]))
  heap(edit all, grid.cell(30, 20), 1, dampness: 30)
  place = place_of(19_999, places(all, Bag { at: vec2(50, 50) })[19_999])
  expect place
    == Place { at: drifts.resting_place(19_999, grid.cell(30, 20)), height: 0, wetness: 0.5 }
}
