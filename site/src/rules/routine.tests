import ./helpers { heap }
import ./leaves { leaf_count }
import ./plan { Plan }

test "left alone, the gardener uses every tool, finds every figure and bags every leaf" {
  set_time_limit(10m)
  var autumn = Yard(1), alone = Routine(autumn), used = Set<Tool>()
  for _ in 0..15 * 60 * 60 {
    request = alone.next_request(autumn)
    if request.is_pressed { used.add(request.tool) }
    autumn.step(request)
    if autumn.is_tidy() { break }
  }

  expect autumn.leaves.in_bags.sorted() == List.filled_by(leaf_count, leaf => leaves.Leaf(leaf))
  expect used.size == 3 and autumn.marks.found.size == 5

  // The clock stops when the work is done.
  worked = autumn.seconds_worked
  for _ in 0..120 { autumn.step(alone.next_request(autumn)) }
  expect autumn.seconds_worked == worked > 300
}

test "the gardener doesn't sweep leaves toward a bag that's just behind a wall" {
  (y, count) = each((F32(58), 10), (F32(63), 0))
  var all = Leaves(Plan(plan.fixtures()))
  heap(edit all, grid.cell(64, 48), 10)
  expect look_along(all, vec2(64, y), vec2(0, -1)).count == count
}

fn is_bagged_in_time(stray: grid.Cell) -> Bool {
  var autumn = Yard.nearly_tidy(1, stray), alone = Routine(autumn)
  for _ in 0..15 * 60 {
    autumn.step(alone.next_request(autumn))
    if autumn.is_tidy() { return true }
  }

  false
}

test "the gardener gets a last leaf from round any corner of any fixture" {
  set_time_limit(10m)
  layout = Plan(plan.fixtures())
  for built in plan.fixtures() {
    for corner in [vec2(-0.5, -0.5), vec2(0.5, -0.5), vec2(-0.5, 0.5), vec2(0.5, 0.5)] {
      grid.each_cell_near(built.center() + built.size() * corner, 1, stray => {
        expect not layout.is_lawn(stray) or is_bagged_in_time(stray)
      })
    }
  }
}
