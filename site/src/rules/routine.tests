import ./boards { Board }
import ./dice { Dice }
import ./helpers { diamond, heap, stand_round }
import ./leaves { leaf_count }
import ./plan { Plan }

test "left alone, the gardener uses every tool, finds every figure and bags every leaf" {
  set_time_limit(10m)
  var autumn = Yard(1), alone = Routine(autumn), used = Set<Tool>()
  for _ in 0..15 * 60 * 60 {
    alone.step(edit autumn)
    if autumn.gardener.is_working { used.add(autumn.gardener.tool) }
    expect not autumn.gardener.is_in_mid_air()
    if autumn.is_tidy() { break }
  }

  expect autumn.leaves.in_bags.sorted() == List.filled_by(leaf_count, leaf => leaves.Leaf(leaf))
  expect used.size == 3 and autumn.marks.found.size == 5

  // The clock stops when the work is done.
  worked = autumn.seconds_worked
  for _ in 0..120 { alone.step(edit autumn) }
  expect autumn.seconds_worked == worked > 300
}

test "the gardener doesn't sweep leaves toward a bag that's just behind a wall" {
  (y, count) = each((F32(58), 10), (F32(63), 0))
  var all = Leaves(Plan(plan.fixtures()))
  heap(edit all, grid.cell(64, 48), 10)
  expect look_along(all, vec2(64, y), vec2(0, -1)).count == count
}

fn is_tidied_within(take autumn: Yard, seconds: Int) -> Bool {
  var alone = Routine(autumn)
  for _ in 0..seconds * 60 {
    alone.step(edit autumn)
    if autumn.is_tidy() { return true }
  }

  false
}

test "the gardener gets a last leaf from round any corner of any fixture" {
  set_time_limit(10m)
  layout = Plan(plan.fixtures())
  for built in plan.fixtures() {
    for corner in [vec2(-0.5, -0.5), vec2(0.5, -0.5), vec2(-0.5, 0.5), vec2(0.5, 0.5)] {
      grid.each_cell_near(built.center() + built.size() * corner, 1, stray => {
        expect not layout.is_lawn(stray) or is_tidied_within(Yard.nearly_tidy(1, stray), 15)
      })
    }
  }
}

test "the gardener takes up a diamond of boards first, and is done within eleven minutes" {
  set_time_limit(10m)
  var autumn = Yard(1)
  stand_round(edit autumn, diamond)
  var alone = Routine(autumn)
  for _ in 0..11 * 60 * 60 {
    alone.step(edit autumn)
    expect autumn.boards.spare() == 4 or not autumn.gardener.is_working
    if autumn.is_tidy() { break }
  }

  expect autumn.is_tidy() and autumn.leaves.plan == Plan(plan.fixtures())
}

test "the gardener gets a last leaf whatever boards were up, near it or far off" (seed: u32) {
  set_time_limit(10m)
  var dice = Dice(seed)
  stray = [vec2(4.5, 4.5), vec2(52.5, 62.5), vec2(149.5, 4.5), vec2(130.5, 91.5)][dice.below(4)]
  var autumn = Yard.nearly_tidy(1, grid.cell_at(stray))
  while autumn.boards.spare() > 0 {
    middle = if dice.chance(0.5) { stray } else { vec2(dice.roll(), dice.roll()) * grid.extent }
    _ = autumn.put_up(Board(middle + dice.scatter(4), middle + dice.scatter(12)))
  }

  expect is_tidied_within(autumn, 30)
}

test "left alone in mid-air, the gardener lands and bursts the pile before taking up a board" {
  var autumn = Yard(1)
  expect autumn.put_up(Board(vec2(101, 38), vec2(101, 58))) is none
  expect autumn.jump_to(vec2(88, 48)) is none
  var alone = Routine(autumn)
  for _ in 0..29 { alone.step(edit autumn) }
  expect autumn.boards.spare() == 3 and autumn.leaves.aloft.size < 20

  alone.step(edit autumn)
  expect autumn.gardener.at == vec2(88, 48) and autumn.leaves.aloft.size > 250
  for _ in 0..60 { alone.step(edit autumn) }
  expect autumn.boards.spare() == 4
}
