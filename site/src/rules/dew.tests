import ./day { Day }
import ./helpers { heap }
import ./plan { Plan }

const spot = grid.cell(60, 40)

// The dampness of a stack's leaves, from the grass up, after it has lain for a minute.
fn after_a_minute(depth: Int, dampness: i8, time: Day) -> List<Int> {
  var all = Leaves(Plan([])), dice = Dice(1)
  heap(edit all, spot, depth, dampness: dampness)
  for _ in 0..3600 { step(edit all, edit dice, time.dew()) }
  all.stacks[spot].map(leaf => Int(all.dampness[leaf]))
}

test "a night's dew soaks the bottom layers, and barely touches the rest" {
  expect after_a_minute(5, 0, Day { phase: 0.97 }) == [60, 48, 36, 9, 9]
}

test "the afternoon dries a thin stack right through, but not the bottom of a deep one" {
  expect after_a_minute(3, 60, Day { phase: 0.5 }) == [0, 0, 0]
  expect after_a_minute(8, 60, Day { phase: 0.5 }) == [42, 33, 25, 0, 0, 0, 0, 0]
}
