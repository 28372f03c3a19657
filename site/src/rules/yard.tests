import math { tau }
import shading { direction }
import ./grip
import ./helpers { diamond, heap, heap_west_of_slant, is_west_of_slant, leaves_near, lying, lying_near, lying_where, run_steps, sides_of, slantwise, stand, stand_round, take_offs_during, times_seen, walled_garden, wind_at }
import ./jump { aiming_at, jump_and_land, landing, take_offs }
import ./rake { rake_along }

// A yard with nothing on the ground yet, and most of a minute to go before the first gust.
pub fn calm_yard(layout: Plan) -> Yard { Yard.around(Leaves(layout), 0, Dice(1)) }

// The same, but the first gust is getting up.
pub fn gusty_yard(layout: Plan) -> Yard {
  var yard = calm_yard(layout)
  for _ in 0..48 * 4 { yard.gusts.step(layout, 0.25) }
  yard
}

// The real yard, calm and empty. The bag is by the shed, and the hedgehog is shut in it.
pub fn empty_yard() -> Yard {
  Yard {
    ..calm_yard(Plan(plan.fixtures())),
    bag: Bag { at: vec2(162, 21) },
    hedgehog: Hedgehog { at: plan.shed.center(), angle: 0 },
  }
}

// Only this file may change a yard's parts, so it lends them to the tests of the other modules.
pub fn leaves_of(yard: Yard) -> edit Leaves { yard.leaves }

pub fn gardener_of(yard: Yard) -> edit Gardener { yard.gardener }

pub fn bag_of(yard: Yard) -> edit Bag { yard.bag }

pub fn hedgehog_of(yard: Yard) -> edit Hedgehog { yard.hedgehog }

pub fn gusts_of(yard: Yard) -> edit Gusts { yard.gusts }

pub fn dice_of(yard: Yard) -> edit Dice { yard.dice }

// The tool's part of a step, with no wind or slumping after it.
pub fn work_only(edit yard: Yard, request: Request) { yard.work(request) }

test "the yard starts with most of its leaves down, and each tree's lie thickest around it" {
  yard = Yard(1)
  expect lying(yard) == 92_000 and yard.leaves.hanging.all(count => count == 1600)
  for tree in 0..leaves.tree_count {
    var own = 0, all = 0
    grid.each_cell_near(trees.trunk(tree), 12, cell => {
      own += yard.leaves.stacks[cell].count(leaf => leaves.tree_of(leaf) == tree)
      all += yard.leaves.depth(cell)
    })

    expect own > 1500 and own * 10 > all * 8
  }
}

test "the last leaves come down a few at a time" {
  var yard = Yard(1)
  run_steps(edit yard, 8 * 60)
  expect yard.leaves.hanging.all(count => 1500 < count < 1600)
  expect lying(yard) > 92_000 and yard.leaves.aloft.size > 0
}

data Move { x: i16, y: i16, tool: gardener.Tool, is_pressed: Bool }

test "wild play in a gust loses no leaf, and carries none out of the yard" (moves: [Move; 6]) {
  set_time_limit(10m)
  var yard = Yard(1)
  for _ in 0..48 * 4 { gusts_of(edit yard).step(yard.air.plan, 0.25) }
  for move in moves {
    request = Request {
      at: vec2(F32(move.x % 250), F32(move.y % 150)),
      tool: move.tool,
      is_pressed: move.is_pressed,
    }

    if move.tool == :jump and move.is_pressed { _ = yard.jump_to(request.at) }
    run_steps(edit yard, 8, request)
  }

  expect times_seen(yard.leaves).all(count => count == 1)
  expect yard.leaves.aloft.all(flier => flight.is_inside_boundary(flier.flight.at))
}

test "no tool, gust, hedgehog or slump takes a fallen leaf across a wall or a fence" (seed: u32) {
  set_time_limit(10m)
  var dice = Dice(seed)
  var yard = gusty_yard(slantwise(if dice.chance(0.5) { :stonework } else { :pickets }))
  heap_west_of_slant(edit leaves_of(edit yard), 30)
  hedgehog_of(edit yard).at = vec2(82, 52)
  (start, first_fallen) = (copy yard.leaves.stacks, Int(yard.leaves.hanging[0]))
  is_watched = List.filled_by(leaves.leaf_count, leaf => first_fallen <= leaf < 20_000)

  for _ in 0..6 {
    request = Request {
      at: vec2(88, 48) + dice.scatter(10),
      tool: if dice.chance(0.5) { :rake } else { :blower },
      is_pressed: dice.chance(0.8),
    }

    run_steps(edit yard, 15, request)
  }

  expect yard.leaves.stacks != start
  for cell, stack in yard.leaves.stacks {
    expect is_west_of_slant(cell) or not stack.any(leaf => is_watched[leaf])
  }

  for flier in yard.leaves.aloft {
    expect is_west_of_slant(flier.flight.cell()) or not is_watched[flier.leaf]
  }
}

test "a walled garden's air stays still through a gust, with the whirlwind and the blower outside" {
  // It covers 70 to 82 east and 42 to 54 south, and its walls only touch at their corners.
  var yard = gusty_yard(walled_garden(35, 21))
  var nearest_eye: F32 = 1000
  for _ in 0..8 * 60 {
    yard.step(Request { at: vec2(79, 50), is_pressed: true })
    nearest_eye = min(nearest_eye, (yard.gusts.eye - vec2(76, 48)).max_abs_component())
  }

  expect 8 < nearest_eye < 10 and wind_at(yard, 75, 57) > 15
  for row in 42..54 {
    for column in 70..82 {
      expect yard.air.wind(grid.patch_of(grid.cell(column, row))) == Wind {}
    }
  }
}

test "a walled garden's air stays still, though it's right in the whirlwind's way" {
  // It covers 80 to 96 east and 20 to 76 south.
  var yard = gusty_yard(walled_garden(40, 10, width: 8, height: 28, has_posts: true))
  run_steps(edit yard, 3 * 60)
  for y in 20..76 { expect wind_at(yard, 88, F32(y)) == 0 }
}

fn is_in_diamond(point: Vec2) -> Bool { (point.x - 88).abs() + (point.y - 48).abs() < 14 }

// The first tree's leaves lie in a diamond of boards and the second's outside it. No others fall.
fn yard_with_diamond() -> Yard {
  var yard = empty_yard()
  stand_round(edit yard, diamond)
  grid.each_cell_near(vec2(88, 48), 5, cell => heap(edit leaves_of(edit yard), cell, 3))
  grid.each_cell_near(vec2(88, 48), 22, cell => {
    if yard.leaves.plan.is_lawn(cell) and not is_in_diamond(grid.center(cell)) {
      heap(edit leaves_of(edit yard), cell, 3, tree: 1)
    }
  })

  for tree in 0..leaves.tree_count {
    while yard.leaves.hanging[tree] > 0 {
      heap(edit leaves_of(edit yard), grid.cell(10, 10), 1, tree: tree)
      leaves_of(edit yard).bag(grid.cell(10, 10))
    }
  }

  yard
}

fn expect_each_on_its_side(yard: Yard) {
  for cell, stack in yard.leaves.stacks {
    expect stack.all(leaf => (leaves.tree_of(leaf) == 0) == is_in_diamond(grid.center(cell)))
  }

  expect yard.leaves.aloft.all(flier => not is_in_diamond(grid.center(flier.flight.cell())))
}

test "a diamond of boards keeps out a whole gust and the blower, until one is taken up" {
  set_time_limit(10m)
  var yard = yard_with_diamond()
  gusts_of(edit yard) = Gusts { number: 100, clock: 45 }
  gardener_of(edit yard) = Gardener(vec2(100, 60), vec2(-1, -1).normalize_or_zero())
  blowing = Request { at: vec2(93, 53), is_pressed: true }
  before = copy yard.leaves.stacks
  for _ in 0..12 * 60 {
    yard.step(blowing)
    expect_each_on_its_side(yard)
    grid.each_cell_near(vec2(88, 48), 14, cell => {
      if not is_in_diamond(grid.center(cell)) { return }
      expect yard.air.wind(grid.patch_of(cell)) == Wind {}
      expect yard.leaves.stacks[cell] == before[cell]
    })
  }

  expect yard.leaves.stacks != before
  yard.take_up(vec2(95, 55))
  run_steps(edit yard, 120, blowing)
  expect leaves_near(yard.leaves, vec2(88, 48), 5) < 100
}

test "raking across a board takes no leaf through it, in or out" {
  var yard = yard_with_diamond()
  way = direction(F32(each(0..8)) * tau / 8)
  rake_along(edit yard, vec2(88, 48) - way * 20, vec2(88, 48) + way * 20)
  expect leaves_near(yard.leaves, vec2(88, 48), 3) < 10
  expect_each_on_its_side(yard)
}

test "a landing just outside a diamond of boards leaves its air still, and one inside stays inside" {
  var yard = yard_with_diamond()
  penned = lying_near(yard, landing, 5)
  jump_and_land(edit yard, vec2(97, 57))
  for _ in 0..30 {
    grid.each_cell_near(landing, 14, cell => {
      expect not is_in_diamond(grid.center(cell)) or yard.air.wind(grid.patch_of(cell)) == Wind {}
    })

    run_steps(edit yard, 1, aiming_at(landing))
  }

  expect yard.jump_to(landing) is none and take_offs(edit yard, penned, 5 * 60) > 200
  expect_each_on_its_side(yard)
}

// Taps a board, and expects it to come up and no leaf to take off in the next five seconds.
fn expect_calm_opening(edit yard: Yard, tap: Vec2) {
  spare = yard.boards.spare()
  yard.take_up(tap)
  expect yard.boards.spare() == spare + 1
  all = lying_where(yard, _ => true)
  expect take_offs_during(edit yard, all, 5 * 60, Request { at: tap, tool: :boards }) == 0
}

const blowing_in_pen = Request { at: vec2(88, 44), is_pressed: true }

test "the blower lifts the leaves in a pen, and none outside it" {
  var yard = Yard(1)
  stand_round(edit yard, diamond)
  run_steps(edit yard, 60, Request { at: blowing_in_pen.at })
  var twin = copy yard
  inside = lying_where(yard, is_in_diamond)
  outside = lying_where(yard, point => not is_in_diamond(point))
  expect take_offs_during(edit yard, inside, 120, blowing_in_pen) >= 500
  expect take_offs_during(edit twin, outside, 120, blowing_in_pen) == 0
}

test "a diamond that was blown in five seconds ago lifts no leaf when it's opened" {
  set_time_limit(10m)
  var yard = Yard(1)
  stand_round(edit yard, diamond)
  run_steps(edit yard, 60, Request { at: blowing_in_pen.at })
  run_steps(edit yard, each(15, 2 * 60, 20 * 60), blowing_in_pen)
  run_steps(edit yard, 5 * 60)
  expect_calm_opening(edit yard, vec2(95, 55))
}

test "a square that was blown in for 20 seconds lifts no leaf when it's opened" {
  set_time_limit(10m)
  var yard = Yard(1)
  stand_round(edit yard, [vec2(79, 37), vec2(99, 37), vec2(99, 57), vec2(79, 57)])
  run_steps(edit yard, 60, Request { at: blowing_in_pen.at })
  run_steps(edit yard, 20 * 60, blowing_in_pen)
  run_steps(edit yard, 5 * 60)
  expect_calm_opening(edit yard, vec2(99, 47))
}

// Boards stand around a place. One may be refused or fall short, so it may be a pen that leaks.
fn stand_around(edit yard: Yard, edit dice: Dice, middle: Vec2) {
  (sides, radius, turn) = (3 + dice.below(2), dice.between(3, 21), dice.roll() * tau)
  corners =
    List.filled_by(sides, k => middle + direction(turn + F32(k) * tau / F32(sides)) * radius)
  gap = if dice.chance(0.5) { dice.between(2, 10) } else { 0 }
  for k, (from, to) in sides_of(corners) {
    shortfall = (to - from).normalize_or_zero() * (if k == 0 { gap } else { 0 })
    _ = yard.put_up(Board(from, to - shortfall))
  }
}

type Stirring = blower | jumps | gust

// Stands boards around the gardener, and returns once the air there has last been stirred.
fn stir_in_pen(edit yard: Yard, edit dice: Dice, stirring: Stirring) {
  (middle, hand) = (yard.gardener.at, yard.gardener.hand)
  if stirring == :gust { gusts_of(edit yard).clock = 45 }
  run_steps(edit yard, (1 + dice.below(7)) * 60)
  stand_around(edit yard, edit dice, middle)
  match stirring {
    :blower => run_steps(edit yard, 15 + dice.below(300), Request { at: hand, is_pressed: true })
    :jumps => for _ in 0..3 {
      _ = yard.jump_to(middle)
      run_steps(edit yard, 30, aiming_at(middle))
    }
    :gust => while yard.gusts.seconds_left() == 0 { yard.step(Request { at: hand }) }
  }
}

// The fastest wind anywhere, while the air is left to a breeze for two seconds.
fn fastest_wind(edit air: Air, breeze: Wind) -> Int {
  var fastest = 0
  for _ in 0..2 * 60 {
    air.step(breeze)
    for patch in 0..grid.patch_count { fastest = max(fastest, air.wind(patch).speed()) }
  }

  fastest
}

test "five seconds after any stirring, opening any pen leaves no more wind than the breeze makes" (
  seed: u32,
  stirring: Stirring,
) {
  set_time_limit(10m)
  var dice = Dice(seed), yard = empty_yard()
  gusts_of(edit yard) = Gusts { number: seed }
  place = vec2(dice.between(15, 160), dice.between(15, 80))
  middle = yard.leaves.plan.nearest_lawn(place) else panic("there's a lawn")
  gardener_of(edit yard) = Gardener(middle, direction(dice.roll() * tau))
  stir_in_pen(edit yard, edit dice, stirring)
  run_steps(edit yard, 5 * 60)
  if yard.boards.nearest(middle + dice.scatter(20)) is some(board) { yard.take_up(board.at) }

  // The breeze is squeezed round corners, so this finds what it comes to among the same walls. It
  // swings a little, and speeds are rounded down.
  breeze = Wind.of(yard.gusts.wind())
  var stirred = copy yard.air, unstirred = Air(yard.air.plan)
  for _ in 0..3 * 60 { unstirred.step(breeze) }
  expect fastest_wind(edit stirred, breeze) <= fastest_wind(edit unstirred, breeze) + 3
}

// The boards meet at (83, 51), and this is whether a point is north of both.
fn is_north_of_v(point: Vec2) -> Bool { point.y < 51 - (point.x - 83).clamp(0, 22) * 18 / 22 }

test "from the crook of a narrow V, the blower blows the open lawn that's pointed at" {
  set_time_limit(10m)
  (at, pointer) = each((vec2(91, 49), vec2(91, 38)), (vec2(91, 47), vec2(91, 36)))
  var yard = Yard(1)
  gardener_of(edit yard) = Gardener(at, vec2(0, -1))
  for y in [F32(33), 45] { stand(edit yard, vec2(83, 51), vec2(105, y)) }
  north = lying_where(yard, is_north_of_v)
  blowing = Request { at: pointer, is_pressed: true }
  expect take_offs_during(edit yard, north, 3 * 60, blowing) >= 250

  run_steps(edit yard, 10 * 60)
  expect_calm_opening(edit yard, vec2(101, 35))
}

// The fastest wind on the lawn that suits, after the gardener has come to the pointer and blown for
// half a second.
fn wind_from_blowing(take yard: Yard, from: Vec2, pointer: Vec2, suits: fn(Vec2) -> Bool) -> Int {
  gardener_of(edit yard) = Gardener(from, vec2(0, 1))
  for _ in 0..90 { gardener_of(edit yard).step(Request { at: pointer }) }
  run_steps(edit yard, 30, Request { at: pointer, is_pressed: true })
  var fastest = 0
  grid.each_cell_near(pointer, 30, cell => {
    if yard.leaves.plan.is_lawn(cell) and suits(grid.center(cell)) {
      fastest = max(fastest, yard.air.wind(grid.patch_of(cell)).speed())
    }
  })

  fastest
}

// Up to four boards cross close together, in the open or by a wall, the shed, the fence or a trunk.
fn crowd_boards(edit yard: Yard, edit dice: Dice) -> Vec2 {
  places = [vec2(110, 48), vec2(110, 48), vec2(54, 60), vec2(148, 20), vec2(6, 6), vec2(28, 24)]
  middle = places[dice.below(places.size)]
  for _ in 0..=dice.below(4) {
    (through, way) = (middle + dice.scatter(2.5), direction(dice.roll() * tau))
    _ = yard.put_up(Board(through - way * dice.between(0, 15), through + way * 15))
  }

  middle
}

test "however the boards stand, the blower blows hard enough to lift dry leaves" (seed: u32) {
  set_time_limit(10m)
  var dice = Dice(seed), yard = empty_yard()
  middle = crowd_boards(edit yard, edit dice)
  for _ in 0..8 {
    (from, pointer) = (middle + dice.scatter(3), middle + dice.scatter(6))
    if not yard.leaves.plan.is_lawn(grid.cell_at(pointer)) { continue }
    expect wind_from_blowing(yard, from, pointer, _ => true) > grip.dry_hold + 5
  }
}

test "from in or on any narrow V, the blower blows the side that's pointed at" (seed: u32) {
  set_time_limit(10m)
  var dice = Dice(seed), yard = empty_yard()
  (point, way) = (vec2(110, 56) + dice.scatter(1), direction(dice.roll() * tau))
  (aside, length, width) = (way.perpendicular(), dice.between(8, 16), dice.between(1, 4))

  // The boards are no more than 4 cells apart where the gardener stands.
  stand(edit yard, point, point + way * 30)
  stand(edit yard, point, point + (way * length - aside * width) * 8)
  from = point + way * length - aside * dice.between(0, width)
  pointer = point + way * length + aside * dice.between(5, 7)
  if not yard.leaves.plan.is_lawn(grid.cell_at(pointer)) { return }
  expect wind_from_blowing(yard, from, pointer, place => (place - point).dot(aside) > 0) >= 60
}

test "the blower works inside a pen of 4 cells by 6, from in it or from its boards" (seed: u32) {
  var dice = Dice(seed), yard = empty_yard()
  stand_round(edit yard, [vec2(99, 39), vec2(105, 39), vec2(105, 47), vec2(99, 47)])
  from = vec2(dice.between(98, 106), dice.between(38, 48))
  pointer = vec2(dice.between(100, 104), dice.between(40, 46))
  wind = wind_from_blowing(yard, from, pointer, place => 100 < place.x < 104 and 40 < place.y < 46)
  expect wind > grip.dry_hold
}

test "from a crook outside a pen, the gardener steps back to blow, and the pen stays calm" {
  var yard = empty_yard()
  for (from, to) in [(vec2(51, 79), vec2(77, 79)), (vec2(77, 79), vec2(77, 61))] {
    stand(edit yard, from, to)
  }

  // The pen is against the long wall, and these shut in one patch beside its east board.
  stand(edit yard, vec2(77, 66.2), vec2(81.9, 68.2))
  stand(edit yard, vec2(77, 71), vec2(85, 71))
  (crook, pointer) = (vec2(79, 69), vec2(68, 69))
  expect yard.leaves.plan.is_lawn(grid.cell_at(crook))
  expect wind_from_blowing(yard, crook, pointer, place => place.x > 78) > 30
  expect wind_from_blowing(yard, crook, pointer, place => 52 < place.x < 76 and 62 < place.y < 78)
    == 0
}
