// Pens of boards and walled gardens: what they keep in and out, and what opening one lets go.
import math { tau }
import shading { Vec2, direction, vec2 }
import ./air { Air, Wind }
import ./boards { Board }
import ./dice { Dice }
import ./gardener { Gardener, Request }
import ./grid
import ./gusts { Gusts }
import ./helpers {
  diamond, heap, leaves_near, lying_near, lying_where, run_steps, sides_of, stand_round,
  take_offs_during, walled_garden, wind_at,
}
import ./jump { aiming_at, jump_and_land, landing, take_offs }
import ./leaves
import ./rake { rake_along }
import ./yard { Yard, empty_yard, gardener_of, gusts_of, gusty_yard, leaves_of }

test "a walled garden's air stays still through a gust, with the whirlwind and the blower outside" {
  // It covers 70 to 82 east and 42 to 54 south, and its walls only touch at their corners.
  var yard = gusty_yard(walled_garden(35, 21))
  var nearest_eye: F32 = 1000
  for _ in 0..8 * 60 {
    yard.step(Request { at: vec2(79, 50), is_pressed: true })
    nearest_eye = min(nearest_eye, (yard.gusts.eye - vec2(76, 48)).max_abs_component())
  }

  expect 8 < nearest_eye < 10 and wind_at(yard, 75, 57) > 15
  for row in 42..54 {
    for column in 70..82 {
      expect yard.air.wind(grid.patch_of(grid.cell(column, row))) == Wind {}
    }
  }
}

test "a walled garden's air stays still, though it's right in the whirlwind's way" {
  // It covers 80 to 96 east and 20 to 76 south.
  var yard = gusty_yard(walled_garden(40, 10, width: 8, height: 28, has_posts: true))
  run_steps(edit yard, 3 * 60)
  for y in 20..76 { expect wind_at(yard, 88, F32(y)) == 0 }
}

fn is_in_diamond(point: Vec2) -> Bool { (point.x - 88).abs() + (point.y - 48).abs() < 14 }

// The first tree's leaves lie in a diamond of boards and the second's outside it. No others fall.
fn yard_with_diamond() -> Yard {
  var yard = empty_yard()
  stand_round(edit yard, diamond)
  grid.each_cell_near(vec2(88, 48), 5, cell => heap(edit leaves_of(edit yard), cell, 3))
  grid.each_cell_near(vec2(88, 48), 22, cell => {
    if yard.leaves.plan.is_lawn(cell) and not is_in_diamond(grid.center(cell)) {
      heap(edit leaves_of(edit yard), cell, 3, tree: 1)
    }
  })

  for tree in 0..leaves.tree_count {
    while yard.leaves.hanging[tree] > 0 {
      heap(edit leaves_of(edit yard), grid.cell(10, 10), 1, tree: tree)
      leaves_of(edit yard).bag(grid.cell(10, 10))
    }
  }

  yard
}

fn expect_each_on_its_side(yard: Yard) {
  for cell, stack in yard.leaves.stacks {
    expect stack.all(leaf => (leaves.tree_of(leaf) == 0) == is_in_diamond(grid.center(cell)))
  }

  expect yard.leaves.aloft.all(flier => not is_in_diamond(grid.center(flier.flight.cell())))
}

test "a diamond of boards keeps out a whole gust and the blower, until one is taken up" {
  set_time_limit(10m)
  var yard = yard_with_diamond()
  gusts_of(edit yard) = Gusts { number: 100, clock: 45 }
  gardener_of(edit yard) = Gardener(vec2(100, 60), vec2(-1, -1).normalize_or_zero())
  blowing = Request { at: vec2(93, 53), is_pressed: true }
  before = copy yard.leaves.stacks
  for _ in 0..12 * 60 {
    yard.step(blowing)
    expect_each_on_its_side(yard)
    grid.each_cell_near(vec2(88, 48), 14, cell => {
      if not is_in_diamond(grid.center(cell)) { return }
      expect yard.air.wind(grid.patch_of(cell)) == Wind {}
      expect yard.leaves.stacks[cell] == before[cell]
    })
  }

  expect yard.leaves.stacks != before
  yard.take_up(vec2(95, 55))
  run_steps(edit yard, 120, blowing)
  expect leaves_near(yard.leaves, vec2(88, 48), 5) < 100
}

test "raking across a board takes no leaf through it, in or out" {
  var yard = yard_with_diamond()
  way = direction(F32(each(0..8)) * tau / 8)
  rake_along(edit yard, vec2(88, 48) - way * 20, vec2(88, 48) + way * 20)
  expect leaves_near(yard.leaves, vec2(88, 48), 3) < 10
  expect_each_on_its_side(yard)
}

test "a landing just outside a diamond of boards leaves its air still, and one inside stays inside" {
  var yard = yard_with_diamond()
  penned = lying_near(yard, landing, 5)
  jump_and_land(edit yard, vec2(97, 57))
  for _ in 0..30 {
    grid.each_cell_near(landing, 14, cell => {
      expect not is_in_diamond(grid.center(cell)) or yard.air.wind(grid.patch_of(cell)) == Wind {}
    })

    run_steps(edit yard, 1, aiming_at(landing))
  }

  expect yard.jump_to(landing) is none and take_offs(edit yard, penned, 5 * 60) > 200
  expect_each_on_its_side(yard)
}

const blowing_in_pen = Request { at: vec2(88, 44), is_pressed: true }

test "the blower lifts the leaves in a pen, and none outside it" {
  var yard = Yard(1)
  stand_round(edit yard, diamond)
  run_steps(edit yard, 60, Request { at: blowing_in_pen.at })
  var twin = copy yard
  inside = lying_where(yard, is_in_diamond)
  outside = lying_where(yard, point => not is_in_diamond(point))
  expect take_offs_during(edit yard, inside, 120, blowing_in_pen) >= 500
  expect take_offs_during(edit twin, outside, 120, blowing_in_pen) == 0
}

// Taps a board, and expects it to come up and no leaf to take off in the next five seconds.
pub fn expect_calm_opening(edit yard: Yard, tap: Vec2) {
  spare = yard.boards.spare()
  yard.take_up(tap)
  expect yard.boards.spare() == spare + 1
  all = lying_where(yard, _ => true)
  expect take_offs_during(edit yard, all, 5 * 60, Request { at: tap, tool: :boards }) == 0
}

test "a diamond that was blown in five seconds ago lifts no leaf when it's opened" {
  set_time_limit(10m)
  var yard = Yard(1)
  stand_round(edit yard, diamond)
  run_steps(edit yard, 60, Request { at: blowing_in_pen.at })
  run_steps(edit yard, each(15, 2 * 60, 20 * 60), blowing_in_pen)
  run_steps(edit yard, 5 * 60)
  expect_calm_opening(edit yard, vec2(95, 55))
}

test "a square that was blown in for 20 seconds lifts no leaf when it's opened" {
  set_time_limit(10m)
  var yard = Yard(1)
  stand_round(edit yard, [vec2(79, 37), vec2(99, 37), vec2(99, 57), vec2(79, 57)])
  run_steps(edit yard, 60, Request { at: blowing_in_pen.at })
  run_steps(edit yard, 20 * 60, blowing_in_pen)
  run_steps(edit yard, 5 * 60)
  expect_calm_opening(edit yard, vec2(99, 47))
}

// Boards stand around a place. One may be refused or fall short, so it may be a pen that leaks.
fn stand_random_pen(edit yard: Yard, edit dice: Dice, middle: Vec2) {
  (sides, radius, turn) = (3 + dice.below(2), dice.between(3, 21), dice.roll() * tau)
  corners =
    List.filled_by(sides, k => middle + direction(turn + F32(k) * tau / F32(sides)) * radius)
  gap = if dice.chance(0.5) { dice.between(2, 10) } else { 0 }
  for k, (from, to) in sides_of(corners) {
    shortfall = (to - from).normalize_or_zero() * (if k == 0 { gap } else { 0 })
    _ = yard.put_up(Board(from, to - shortfall))
  }
}

type Stirring = blower | jumps | gust

// Stands boards around the gardener, and returns once the air there has last been stirred.
fn stir_in_pen(edit yard: Yard, edit dice: Dice, stirring: Stirring) {
  (middle, hand) = (yard.gardener.at, yard.gardener.hand)
  if stirring == :gust { gusts_of(edit yard).clock = 45 }
  run_steps(edit yard, (1 + dice.below(7)) * 60)
  stand_random_pen(edit yard, edit dice, middle)
  match stirring {
    :blower => run_steps(edit yard, 15 + dice.below(300), Request { at: hand, is_pressed: true })
    :jumps => for _ in 0..3 {
      _ = yard.jump_to(middle)
      run_steps(edit yard, 30, aiming_at(middle))
    }
    :gust => while yard.gusts.seconds_left() == 0 { yard.step(Request { at: hand }) }
  }
}

// The fastest wind anywhere, while the air is left to a breeze for two seconds.
fn fastest_wind(edit air: Air, breeze: Wind) -> Int {
  var fastest = 0
  for _ in 0..2 * 60 {
    air.step(breeze)
    for patch in 0..grid.patch_count { fastest = max(fastest, air.wind(patch).speed()) }
  }

  fastest
}

test "five seconds after any stirring, opening any pen leaves no more wind than the breeze makes" (
  seed: u32,
  stirring: Stirring,
) {
  set_time_limit(10m)
  var dice = Dice(seed), yard = empty_yard()
  gusts_of(edit yard) = Gusts { number: seed }
  place = vec2(dice.between(15, 160), dice.between(15, 80))
  middle = yard.leaves.plan.nearest_lawn(place) else panic("there's a lawn")
  gardener_of(edit yard) = Gardener(middle, direction(dice.roll() * tau))
  stir_in_pen(edit yard, edit dice, stirring)
  run_steps(edit yard, 5 * 60)
  if yard.boards.nearest(middle + dice.scatter(20)) is some(board) { yard.take_up(board.at) }

  // The breeze is squeezed round corners, so this finds what it comes to among the same walls. It
  // swings a little, and speeds are rounded down.
  breeze = Wind.of(yard.gusts.wind())
  var stirred = copy yard.air, unstirred = Air(yard.air.plan)
  for _ in 0..3 * 60 { unstirred.step(breeze) }
  expect fastest_wind(edit stirred, breeze) <= fastest_wind(edit unstirred, breeze) + 3
}
