// The empty yards that other tests start from, and the tests of the yard as a whole.
import ./helpers { heap_west_of_slant, is_west_of_slant, lying, run_steps, slantwise, times_seen }
import ./flight

// A yard with nothing on the ground yet, and most of a minute to go before the first gust.
pub fn calm_yard(layout: Plan) -> Yard { Yard.around(Leaves(layout), 0, Dice(1)) }

// The same, but the first gust is getting up.
pub fn gusty_yard(layout: Plan) -> Yard {
  var yard = calm_yard(layout)
  for _ in 0..48 * 4 { yard.gusts.step(layout, 0.25) }
  yard
}

// The real yard, calm and empty. The bag is by the shed, and the hedgehog is shut in it.
pub fn empty_yard() -> Yard {
  Yard {
    ..calm_yard(Plan(plan.fixtures())),
    bag: Bag { at: vec2(162, 21) },
    hedgehog: Hedgehog { at: plan.shed.center(), angle: 0 },
  }
}

// Only this file may change a yard's parts, so it lends them to the tests of the other modules.
pub fn leaves_of(yard: Yard) -> edit Leaves { yard.leaves }

pub fn gardener_of(yard: Yard) -> edit Gardener { yard.gardener }

pub fn bag_of(yard: Yard) -> edit Bag { yard.bag }

pub fn hedgehog_of(yard: Yard) -> edit Hedgehog { yard.hedgehog }

pub fn gusts_of(yard: Yard) -> edit Gusts { yard.gusts }

pub fn dice_of(yard: Yard) -> edit Dice { yard.dice }

// The tool's part of a step, with no wind or slumping after it.
pub fn work_only(edit yard: Yard, request: Request) { yard.work(request) }

test "the yard starts with most of its leaves down, and each tree's lie thickest around it" {
  yard = Yard(1)
  expect lying(yard) == 92_000 and yard.leaves.hanging.all(count => count == 1600)
  for tree in 0..leaves.tree_count {
    var own = 0, all = 0
    grid.each_cell_near(trees.trunk(tree), 12, cell => {
      own += yard.leaves.stacks[cell].count(leaf => leaves.tree_of(leaf) == tree)
      all += yard.leaves.depth(cell)
    })

    expect own > 1500 and own * 10 > all * 8
  }
}

test "the last leaves come down a few at a time" {
  var yard = Yard(1)
  run_steps(edit yard, 8 * 60)
  expect yard.leaves.hanging.all(count => 1500 < count < 1600)
  expect lying(yard) > 92_000 and yard.leaves.aloft.size > 0
}

data Move { x: i16, y: i16, tool: gardener.Tool, is_pressed: Bool }

test "wild play in a gust loses no leaf, and carries none out of the yard" (moves: [Move; 6]) {
  set_time_limit(10m)
  var yard = Yard(1)
  for _ in 0..48 * 4 { gusts_of(edit yard).step(yard.air.plan, 0.25) }
  for move in moves {
    request = Request {
      at: vec2(F32(move.x % 250), F32(move.y % 150)),
      tool: move.tool,
      is_pressed: move.is_pressed,
    }

    if move.tool == :jump and move.is_pressed { _ = yard.jump_to(request.at) }
    run_steps(edit yard, 8, request)
  }

  expect times_seen(yard.leaves).all(count => count == 1)
  expect yard.leaves.aloft.all(flier => flight.is_inside_boundary(flier.flight.at))
}

test "no tool, gust, hedgehog or slump takes a fallen leaf across a wall or a fence" (seed: u32) {
  set_time_limit(10m)
  var dice = Dice(seed)
  var yard = gusty_yard(slantwise(if dice.chance(0.5) { :stonework } else { :pickets }))
  heap_west_of_slant(edit leaves_of(edit yard), 30)
  hedgehog_of(edit yard).at = vec2(82, 52)
  (start, first_fallen) = (copy yard.leaves.stacks, Int(yard.leaves.hanging[0]))
  is_watched = List.filled_by(leaves.leaf_count, leaf => first_fallen <= leaf < 20_000)

  for _ in 0..6 {
    request = Request {
      at: vec2(88, 48) + dice.scatter(10),
      tool: if dice.chance(0.5) { :rake } else { :blower },
      is_pressed: dice.chance(0.8),
    }

    run_steps(edit yard, 15, request)
  }

  expect yard.leaves.stacks != start
  for cell, stack in yard.leaves.stacks {
    expect is_west_of_slant(cell) or not stack.any(leaf => is_watched[leaf])
  }

  for flier in yard.leaves.aloft {
    expect is_west_of_slant(flier.flight.cell()) or not is_watched[flier.leaf]
  }
}
