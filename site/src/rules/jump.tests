import math { tau }
import shading { direction, vec2 }
import ./bag { Bag }
import ./boards { Board }
import ./gardener { Gardener, Request }
import ./helpers {
  expect_refused, heap, lying_near, run_steps, stand, take_offs_during, times_seen, wind_at,
  yard_with_slot,
}
import ./yard { Yard, bag_of, dice_of, empty_yard, gardener_of, hedgehog_of, leaves_of }

pub const landing = vec2(88, 48)

// The pointer rests here, with Jump chosen.
pub fn aiming_at(at: Vec2) -> Request { Request { at, tool: :jump } }

pub fn jump_and_land(edit yard: Yard, at: Vec2) {
  expect yard.jump_to(at) is none
  run_steps(edit yard, 30, aiming_at(at))
  expect yard.gardener.at == at and not yard.gardener.is_in_mid_air()
}

test "a jump takes half a second, and a second one only begins after the landing" {
  var yard = empty_yard()
  expect yard.jump_to(landing) is none
  run_steps(edit yard, 15, aiming_at(landing))
  expect yard.gardener.at == vec2(86, 62)

  before = copy yard
  for other in [vec2(110, 48), vec2(160, 10)] {
    expect yard.jump_to(other) is none and yard == before
  }

  run_steps(edit yard, 14, aiming_at(vec2(110, 48)))
  expect yard.gardener.is_in_mid_air()
  run_steps(edit yard, 1, aiming_at(vec2(110, 48)))
  expect yard.gardener.at == landing and not yard.gardener.is_in_mid_air()
  jump_and_land(edit yard, vec2(110, 48))
}

test "a jump goes over a board, which stays as it was" {
  var yard = empty_yard()
  stand(edit yard, vec2(100, 38), vec2(100, 58))
  gardener_of(edit yard) = Gardener(vec2(90, 48), vec2(1, 0))
  before = copy yard
  jump_and_land(edit yard, vec2(112, 48))
  run_steps(edit yard, 60, aiming_at(landing))
  expect yard.boards == before.boards and yard.boards.spare() == 3
  expect yard.air.plan == before.air.plan and yard.bag.at == before.bag.at
}

test "a jump goes over the shed, and lands closer to it than the gardener would walk" {
  var yard = empty_yard()
  gardener_of(edit yard) = Gardener(vec2(171, 24), vec2(0, -1))
  expect yard.jump_to(vec2(149, 6)) is none
  run_steps(edit yard, 15, aiming_at(landing))
  expect yard.gardener.at == vec2(160, 15)
  run_steps(edit yard, 15, aiming_at(landing))
  expect yard.gardener.at == vec2(149, 6)
}

test "the gardener crouches where the jump lands, and then walks on" {
  var yard = empty_yard()
  jump_and_land(edit yard, landing)
  run_steps(edit yard, 12, aiming_at(vec2(20, 48)))
  expect yard.gardener.at == landing and yard.gardener.crouch > 0
  run_steps(edit yard, 60, aiming_at(vec2(20, 48)))
  expect yard.gardener.at.x < 32 and yard.gardener.crouch == 0
}

test "a jump is refused off the lawn, or by the bag or the hedgehog, and that changes nothing" {
  set_time_limit(10m)
  (at, why) = each<(Vec2, Refusal)>(
    (vec2(100, 48), :off_lawn),
    (vec2(64, 61), :off_lawn),
    (vec2(160, 10), :off_lawn),
    (vec2(129, 80), :off_lawn),
    (vec2(-20, 300), :off_lawn),
    (vec2(89, 81), :by_bag),
    (vec2(89, 79), :by_bag),
    (vec2(80, 68), :by_hedgehog),
    (vec2(83, 68), :by_hedgehog),
  )

  var pressed = Yard(1)
  stand(edit pressed, vec2(100, 38), vec2(100, 58))
  var untouched = copy pressed
  expect pressed.jump_to(at) == why

  // Nor does holding the press down, which would frighten the hedgehog if it were a tool.
  run_steps(edit pressed, 40, Request { at, tool: :jump, is_pressed: true })
  run_steps(edit untouched, 40, aiming_at(at))
  expect pressed == untouched and pressed.hedgehog.fright == 0
}

test "a jump just over 6 cells from the bag or the hedgehog goes ahead" {
  var yard = Yard(1)
  jump_and_land(edit yard, each(vec2(89, 78.9), vec2(83.1, 68)))
}

test "no tool works in mid-air, even one that was in use, and each works again after the landing" {
  tool = each(gardener.Tool.blower, :rake, :bag)
  var working = Yard(1)
  run_steps(edit working, 20, Request { at: vec2(84, 50), tool, is_pressed: true })

  expect working.jump_to(vec2(110, 48)) is none
  var idle = copy working
  for k in 0..30 {
    at = vec2(84 - F32(k), 50)
    working.step(Request { at, tool, is_pressed: true })
    idle.step(Request { at, tool: :jump })
  }

  expect working == idle and working.gardener.at == vec2(110, 48)
  working.step(Request { at: vec2(54, 50), tool, is_pressed: true })
  expect working.gardener.is_using(tool)
}

test "no board goes up or comes down in mid-air" {
  var yard = empty_yard()
  stand(edit yard, vec2(100, 38), vec2(100, 58))
  expect yard.jump_to(landing) is none
  expect_refused(edit yard, vec2(80, 48), vec2(96, 48), :in_mid_air)
  yard.take_up(vec2(100, 48))
  expect yard.boards.spare() == 3

  run_steps(edit yard, 30, aiming_at(landing))
  yard.take_up(vec2(100, 48))
  expect yard.boards.spare() == 4
}

pub fn take_offs(edit yard: Yard, watched: Set<Int>, steps: Int, at: Vec2 = landing) -> Int {
  take_offs_during(edit yard, watched, steps, Request { at, tool: :jump })
}

fn yard_with_pile(depth: Int, dampness: i8 = 0) -> Yard {
  var yard = empty_yard()
  gardener_of(edit yard) = Gardener(vec2(88, 59), vec2(0, -1))
  grid.each_cell_near(
    landing,
    6,
    cell => heap(edit leaves_of(edit yard), cell, depth, dampness: dampness),
  )
  yard
}

// Where each of these leaves lies, from the landing.
fn offsets_of(yard: Yard, watched: Set<Int>) -> List<Vec2> {
  var offsets = List<Vec2>()
  for cell, stack in yard.leaves.stacks {
    for leaf in stack {
      if watched.has(leaf) { offsets.push(grid.center(cell) - landing) }
    }
  }

  offsets
}

test "a pile bursts on landing and comes down all around, and leaves far off aren't moved" {
  set_time_limit(10m)
  var yard = yard_with_pile(12, dampness: each(0, 60))
  dice_of(edit yard) = Dice(u32(each(1..=4)))
  heap(edit leaves_of(edit yard), grid.cell(118, 48), 3)
  (pile, strays) = (lying_near(yard, landing, 6), copy yard.leaves.stacks[grid.cell(118, 48)])
  expect pile.size == 1344 and yard.jump_to(landing) is none
  expect take_offs(edit yard, pile, 29) == 0
  expect take_offs(edit yard, pile, 1) >= 250 and yard.gardener.at == landing

  for _ in 0..5 * 60 {
    run_steps(edit yard, 1, aiming_at(landing))
    expect yard.leaves.stacks[grid.cell(118, 48)].common_prefix(strays).size == 3
    expect wind_at(yard, 108, 48) <= grip.dry_hold
  }

  offsets = offsets_of(yard, pile)
  expect offsets.count(offset => offset.length() > 6) >= 200
  expect offsets.count(offset => offset.length() <= 30) >= 1300

  // The pile slumps a little way by itself, so these have gone well beyond that.
  for k in 0..8 {
    expect offsets.count(offset => offset.dot(direction(F32(k) * tau / 8)) > 10) > 10
  }
}

test "a thin layer bursts upward, and some of it flies into a bag nearby" {
  var yard = yard_with_pile(3)
  bag_of(edit yard) = Bag { at: vec2(102, 48) }
  pile = lying_near(yard, landing, 6)
  jump_and_land(edit yard, landing)
  expect yard.leaves.aloft.all(flier => not pile.has(flier.leaf) or flier.flight.height < 2)
  expect pile.size == 336 and take_offs(edit yard, pile, 20) >= 67
  expect yard.leaves.aloft.count(flier => pile.has(flier.leaf) and flier.flight.height > 3) > 67

  run_steps(edit yard, 5 * 60, aiming_at(landing))
  expect yard.leaves.in_bags.any(leaf => pile.has(leaf)) and yard.bag.at == vec2(102, 48)
  expect times_seen(yard.leaves).all(count => count == 1)
}

// Jumps, and expects enough of the leaves that lie in reach at the landing to take off in a second.
// A second jump begins at once, and is still in the air when they've been counted.
fn expect_burst(edit yard: Yard, at: Vec2) {
  expect yard.jump_to(at) is none
  run_steps(edit yard, 29, aiming_at(at))
  pile = lying_near(yard, at, 6)
  run_steps(edit yard, 1, aiming_at(at))
  var watched = Set<Int>(), first = 0
  flying = Set.of(yard.leaves.aloft.map(flier => Int(flier.leaf)))
  for leaf in pile {
    if flying.has(leaf) { first += 1 } else { watched.add(leaf) }
  }

  expect yard.jump_to(vec2(110, 10)) is none
  expect first + take_offs(edit yard, watched, 29) >= min(pile.size / 5, 250)
}

test "a fifth of the leaves burst, even sodden ones in one cell right under the gardener" {
  (east, south) = (each(0..4), each(0..4))
  var yard = empty_yard()
  heap(edit leaves_of(edit yard), grid.cell(88, 48), 7, dampness: 60)
  expect_burst(edit yard, vec2(87.5 + F32(east) * 0.5, 47.5 + F32(south) * 0.5))
}

test "a fifth of any pile bursts, wet or dry, in the open or against a wall, fence or trunk" (
  seed: u32,
) {
  set_time_limit(10m)
  var dice = Dice(seed), yard = empty_yard()
  places = [landing, vec2(64, 58), vec2(54, 64), vec2(6, 6), vec2(129, 66), vec2(24, 24)]
  middle = places[dice.below(places.size)]
  at = yard.leaves.plan.nearest_lawn(middle + dice.scatter(1)) else panic("there's a lawn")
  dampest = [0, 30, 60][dice.below(3)]
  for _ in 0..=dice.below(3) {
    (depth, dampness) = (1 + dice.below(30), i8(dampest - dice.below(dampest / 2 + 1)))
    grid.each_cell_near(at + dice.scatter(2), dice.between(1, 8), cell => {
      if yard.leaves.plan.is_lawn(cell) and yard.leaves.plan.is_clear(at, grid.center(cell)) {
        heap(edit leaves_of(edit yard), cell, depth, dampness: dampness)
      }
    })
  }

  expect_burst(edit yard, at)
}

test "a wet pile against a wall bursts, though its peak is in the first puff's calm spot" {
  var yard = empty_yard()
  grid.each_cell_near(vec2(64, 60), 5, cell => {
    if grid.center(cell).y < 60 { heap(edit leaves_of(edit yard), cell, 85, dampness: 54) }
  })

  expect_burst(edit yard, vec2(F32(each(62..67)), 59.9))
}

test "a fifth of the dry leaves burst in any nook of boards that is big enough for a wind" (
  seed: u32,
) {
  set_time_limit(10m)
  var dice = Dice(seed), yard = empty_yard()
  for _ in 0..4 {
    _ = yard.put_up(Board(landing + dice.scatter(6), landing + dice.scatter(6)))
  }

  layout = copy yard.leaves.plan
  at = layout.nearest_lawn(landing) else panic("there's a lawn")
  grid.each_cell_near(at, 4, cell => {
    if layout.is_all_lawn(at, grid.center(cell)) {
      heap(edit leaves_of(edit yard), cell, dice.below(9))
    }
  })

  sides = [vec2(2, 0), vec2(-2, 0), vec2(0, 2), vec2(0, -2)]
  if sides.any(side => layout.is_lawn(grid.cell_at(at + side))) { expect_burst(edit yard, at) }
}

test "the puff gets through a fence and round a trunk, to the leaves behind them" {
  (at, cell) = each((vec2(126, 80), grid.cell(130, 80)), (vec2(25.5, 24), grid.cell(30, 24)))
  var yard = empty_yard()
  heap(edit leaves_of(edit yard), cell, 5)
  expect_burst(edit yard, at)
}

test "a landing stirs no leaf behind the long wall" {
  var yard = empty_yard()
  for column in 60..68 { heap(edit leaves_of(edit yard), grid.cell(column, 62), 3) }
  behind = lying_near(yard, vec2(64, 59), 6)
  expect behind.size == 24 and yard.jump_to(vec2(64, 59)) is none
  expect take_offs(edit yard, behind, 90, at: vec2(64, 59)) == 0
}

test "in a pen that's too small for any wind, a landing lifts nothing" {
  var yard = yard_with_slot()
  stand(edit yard, vec2(61, 55), vec2(61, 61))
  heap(edit leaves_of(edit yard), grid.cell(58, 58), 10)
  penned = lying_near(yard, vec2(59, 59), 6)
  expect yard.jump_to(vec2(59, 59)) is none
  expect take_offs(edit yard, penned, 90, at: vec2(59, 59)) == 0
}

test "the hedgehog curls up if a landing is within 9 cells, even behind a wall" {
  (hedgehog_at, curls) = each((vec2(64, 64), true), (vec2(64, 67), true), (vec2(64, 67.1), false))
  var yard = empty_yard()
  expect yard.jump_to(vec2(64, 58)) is none
  run_steps(edit yard, 29, aiming_at(landing))
  hedgehog_of(edit yard).at = hedgehog_at
  run_steps(edit yard, 60, aiming_at(landing))
  expect (yard.hedgehog.curl > 0.99) == curls
}

test "a jump 7 cells from the hedgehog makes it curl up, but only on landing" {
  var yard = Yard(1)
  expect yard.jump_to(vec2(84, 68)) is none
  run_steps(edit yard, 29, aiming_at(landing))
  expect yard.hedgehog.curl == 0
  run_steps(edit yard, 60, aiming_at(landing))
  expect yard.hedgehog.curl > 0.99
}

test "a jump bursts a pile of all 100,000 leaves, and loses none" {
  set_time_limit(10m)
  var yard = empty_yard()
  expect yard.jump_to(landing) is none
  run_steps(edit yard, 29, aiming_at(landing))
  for tree in 0..leaves.tree_count {
    heap(edit leaves_of(edit yard), grid.cell(92, 51), yard.leaves.hanging[tree], tree: tree)
  }

  run_steps(edit yard, 1, aiming_at(landing))
  expect yard.leaves.aloft.size == leaves.leaf_count
  expect times_seen(yard.leaves).all(count => count == 1)
}

test "sodden leaves go up too, and are down again within three seconds" {
  var yard = yard_with_pile(2, dampness: 60)
  pile = lying_near(yard, landing, 6)
  jump_and_land(edit yard, landing)
  run_steps(edit yard, 20, aiming_at(landing))
  expect yard.leaves.aloft.count(flier => pile.has(flier.leaf) and flier.flight.height > 2) > 44
  run_steps(edit yard, 160, aiming_at(landing))
  expect not yard.leaves.aloft.any(flier => pile.has(flier.leaf))
}
