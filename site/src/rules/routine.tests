import ./leaves { leaf_count }

test "left alone, the gardener uses every tool, finds every figure and bags every leaf" {
  set_time_limit(10m)
  var autumn = Yard(1), alone = Routine(autumn), used = Set<Tool>()
  for _ in 0..15 * 60 * 60 {
    request = alone.next_request(autumn)
    if request.is_pressed { used.add(request.tool) }
    autumn.step(request)
    if autumn.is_tidy() { break }
  }

  expect autumn.leaves.in_bags.sorted() == List.filled_by(leaf_count, leaf => leaves.Leaf(leaf))
  expect used.size == 3 and autumn.marks.found.size == 5

  // The clock stops when the work is done.
  worked = autumn.seconds_worked
  for _ in 0..120 { autumn.step(alone.next_request(autumn)) }
  expect autumn.seconds_worked == worked > 300
}
