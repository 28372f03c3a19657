import math { tau }
import shading { direction, vec2 }
import ./bag { Bag }
import ./dice { Dice }
import ./gardener { Gardener, Request }
import ./gusts { Gusts }
import ./helpers { expect_refused, heap, lying, run_steps, stand, wind_at }
import ./yard { Yard, bag_of, empty_yard, gardener_of, gusts_of, gusty_yard, leaves_of }

fn with_up(standing: List<Board>) -> Boards { Boards { site: Plan(plan.fixtures()), standing } }

test "a drag of under 4 cells is a tap, and one of over 30 is cut off" {
  start = vec2(85, 51)
  expect Drag { from: start, to: start }.board() is none
  expect Drag { from: start, to: vec2(88.99, 51) }.board() is none
  expect Drag { from: start, to: vec2(89, 51) }.board()?.to == vec2(89, 51)
  expect Drag { from: start, to: vec2(145, 51) }.board()?.to == vec2(115, 51)
  expect (Board(start, vec2(55, 11)).to - vec2(67, 27)).length() < 0.001
}

test "a board is as thick as a wall" {
  layout = with_up([Board(vec2(85, 51), vec2(115, 51))]).plan()
  grid.each_cell_near(vec2(100, 51), 19, cell => {
    at = grid.center(cell)
    expect layout.is_wall(grid.patch_of(cell)) == (84 < at.x < 116 and 50 < at.y < 52)
  })
}

fn distance_to(board: Board, point: Vec2) -> F32 {
  span = board.to - board.from
  along = ((point - board.from).dot(span) / span.length_squared()).clamp(0, 1)
  (board.from + span * along - point).length()
}

test "at any slant, a board walls off the lawn on its line, and changes nothing else" (seed: u32) {
  var dice = Dice(seed)

  // It may begin or end outside the yard.
  from = vec2(dice.between(-10, 186), dice.between(-10, 106))
  board = Board(from, from + direction(dice.roll() * tau) * dice.between(4, 40))
  all = with_up([board])
  layout = all.plan()
  for k in 0..=300 {
    expect not layout.is_lawn(grid.cell_at(board.from.mix(board.to, F32(k) / 300)))
  }

  for patch in 0..patch_count {
    if layout.ground(patch) == all.site.ground(patch) { continue }
    expect all.site.ground(patch) == :lawn and layout.is_wall(patch)
    expect distance_to(board, grid.center(grid.cells_of(patch)[0]) + vec2(0.5, 0.5)) < 1.42
  }
}

test "a tap finds the nearest board within 3 cells, where it stands on the lawn" {
  all = with_up([
    Board(vec2(85, 51), vec2(115, 51)),
    Board(vec2(85, 47), vec2(115, 47)),
    Board(vec2(161, 5), vec2(161, 30)),
  ])

  expect all.tapped(vec2(100, 54.9)) == 0 and all.tapped(vec2(100, 55.1)) is none
  expect all.tapped(vec2(100, 49.2)) == 0 and all.tapped(vec2(100, 48.8)) == 1
  expect all.tapped(vec2(161, 18)) == 2 and all.tapped(vec2(161, 10)) is none
  expect with_up([]).tapped(vec2(100, 51)) is none
}

fn is_solid(yard: Yard, x: F32, y: F32) -> Bool { yard.air.plan.is_wall(grid.patch_at(vec2(x, y))) }

test "a long drag stands a board of 30 cells, and a tap close to it takes it up" {
  var yard = empty_yard()
  board = Drag { from: vec2(85, 51), to: vec2(145, 51) }.board() else panic("it's no tap")
  expect yard.put_up(board) is none and yard.boards.spare() == 3
  expect is_solid(yard, 115, 51) and not is_solid(yard, 116, 51)

  yard.take_up(vec2(100, 58))
  expect yard.boards.spare() == 3 and is_solid(yard, 100, 51)
  yard.take_up(vec2(100, 53))
  expect yard.boards.spare() == 4 and not is_solid(yard, 100, 51)
}

test "a board is refused on the shed, the hedgehog or the bag, or if it's the fifth" {
  var yard = Yard(1)
  expect_refused(edit yard, vec2(155, 10), vec2(170, 10), :off_lawn)
  expect_refused(edit yard, vec2(20, 100), vec2(40, 104), :off_lawn)
  expect_refused(edit yard, vec2(70, 68), vec2(84, 68), :on_hedgehog)
  expect_refused(edit yard, vec2(79, 64), vec2(79, 74), :on_hedgehog)
  expect_refused(edit yard, vec2(80, 85), vec2(98, 85), :on_bag)

  // These only pass close by them.
  for y in [F32(65), 71, 83, 87] { stand(edit yard, vec2(70, y), vec2(98, y)) }
  expect_refused(edit yard, vec2(85, 51), vec2(115, 51), :none_spare)
}

test "boards that cross a wall and each other leave those whole when they're taken up" {
  var yard = empty_yard()
  stand(edit yard, vec2(65, 51), vec2(65, 71))
  stand(edit yard, vec2(57, 55), vec2(73, 55))
  yard.take_up(vec2(65, 69))
  expect not is_solid(yard, 65, 69) and not is_solid(yard, 65, 53)
  for x in 56..74 {
    expect is_solid(yard, F32(x), 55) and is_solid(yard, F32(x), 61)
  }

  yard.take_up(vec2(65, 55))
  expect yard.air.plan == Plan(plan.fixtures()) and yard.leaves.plan == yard.air.plan
}

test "a board that goes up in a gale stops the air at once" {
  var yard = gusty_yard(Plan([]))
  run_steps(edit yard, 2 * 60)
  expect wind_at(yard, 131, 31) > 10
  stand(edit yard, vec2(131, 21), vec2(131, 41))
  expect wind_at(yard, 131, 31) == 0
}

// The first year's first gust comes at once, before the damp has risen into the pile.
fn leaves_left_by_gust(has_board: Bool) -> Int {
  var yard = empty_yard()
  gusts_of(edit yard) = Gusts { ..Yard(1).gusts, clock: 45 }
  grid.each_cell_near(vec2(88, 48), 7, cell => heap(edit leaves_of(edit yard), cell, 12))
  expect lying(yard) == 1872
  if has_board { stand(edit yard, vec2(77, 37), vec2(77, 59)) }
  first_fallen = Int(yard.leaves.hanging[0])
  run_steps(edit yard, 11 * 60)

  var left = 0
  grid.each_cell_near(vec2(88, 48), 12, cell => {
    left += yard.leaves.stacks[cell].count(leaf => first_fallen <= leaf < 20_000)
  })

  left
}

test "a board shields a pile from the first gust, which would scatter it" {
  set_time_limit(10m)
  expect leaves_left_by_gust(true) >= 1500
  expect leaves_left_by_gust(false) < 10
}

// How many in a hundred of a dry pile's leaves are bagged by blowing at it from 36 cells off.
fn share_blown_in(has_funnel: Bool) -> Int {
  var yard = empty_yard()
  bag_of(edit yard) = Bag { at: vec2(124, 46) }
  grid.each_cell_near(vec2(88, 46), 5, cell => heap(edit leaves_of(edit yard), cell, 8))
  count = lying(yard)
  if has_funnel {
    stand(edit yard, vec2(96, 36), vec2(124, 40))
    stand(edit yard, vec2(96, 56), vec2(124, 52))
  }

  gardener_of(edit yard) = Gardener(vec2(70, 46), vec2(1, 0))
  for k in 0..10 * 60 {
    at = vec2(81 + F32(k) / 30, 46 + (F32(k) * 0.09).sin() * 3.5)
    yard.step(Request { at, is_pressed: true })
  }

  yard.leaves.bagged[0] * 100 / count
}

test "from 36 cells off, over half of a pile is blown into the bag, but only through a funnel" {
  set_time_limit(10m)
  expect share_blown_in(false) < 50 < share_blown_in(true)
}
