import ./drifts
import ./flight { Flight }
import ./gardener { Request }
import ./helpers { east_wind, heap, leaves_near, run_steps, stand }
import ./plan { fixture }
import ./yard { Yard, bag_of, calm_yard, empty_yard, gardener_of, leaves_of }

const left_alone = Request { at: vec2(80, 70) }

// Steps the bag and a gardener, and nothing else in the yard.
fn run_bag(edit open: Bag, edit all: Leaves, steps: Int, request: Request = left_alone) {
  var dice = Dice(1), holder = Gardener(vec2(80, 80), vec2(0, -1))
  for _ in 0..steps {
    holder.step(request)
    open.step(edit all, edit dice, holder)
  }
}

fn carry_to(edit open: Bag, edit all: Leaves, place: Vec2) {
  run_bag(edit open, edit all, 60, Request { at: place, tool: :bag, is_pressed: true })
}

test "the bag takes what's in its mouth, on the ground or in the air, and nothing else" {
  var all = Leaves(Plan([])), open = Bag { at: vec2(50, 50) }
  heap(edit all, grid.cell(53, 50), 8)
  heap(edit all, grid.cell(57, 50), 5)
  all.shed(1, leaf => Flight(vec2(49, 49), 3, leaf))
  all.shed(2, leaf => Flight(vec2(49, 49), 12, leaf))
  run_bag(edit open, edit all, 60)
  expect all.bagged == [8, 1, 0, 0, 0] and all.depth(grid.cell(57, 50)) == 5
}

test "the bag takes nothing while it's carried, and starts again where it's put down" {
  var all = Leaves(Plan([])), open = Bag { at: vec2(50, 50) }
  grid.each_cell_near(vec2(100, 30), 3, cell => heap(edit all, cell, 2))
  carry_to(edit open, edit all, vec2(100, 30))
  expect all.in_bags.is_empty() and (open.at - vec2(100, 30)).length() < 0.1

  run_bag(edit open, edit all, 60, Request { at: vec2(20, 20), tool: :bag })
  expect all.in_bags.size == 64 and leaves_near(all, vec2(100, 30), 3) == 0
}

test "a bag is full at 4,000 leaves" {
  (count, full, left) = each((3999, 0, 3999), (4000, 1, 0), (8001, 2, 1))
  var all = Leaves(Plan([]))
  heap(edit all, grid.cell(50, 50), count)
  while all.bag(grid.cell(50, 50)) {}
  expect (full_bags(all), in_open_bag(all)) == (full, left)
}

test "leaves that are blown at the bag's edge are caught" {
  var all = Leaves(Plan([])), open = Bag { at: vec2(60, 50) }, dice = Dice(1)
  grid.each_cell_near(vec2(46, 55), 3, cell => heap(edit all, cell, 5))
  count = leaves_near(all, vec2(46, 55), 3)
  gale = east_wind(all.plan, 80)
  for _ in 0..90 {
    open.step(edit all, edit dice, Gardener(vec2(80, 80), vec2(0, -1)))
    drifts.peel(edit all, gale, edit dice)
    all.fly(gale)
    drifts.settle(edit all)
  }

  expect all.in_bags.size * 10 > count * 9
}

test "a bag that stands clear of a wall doesn't catch a leaf that's flying beyond it" {
  var all = Leaves(Plan([fixture(:stonework, 30, 1, 1, 46)])), open = Bag { at: vec2(53.9, 50) }
  all.shed(0, leaf => Flight(vec2(62.2, 50), 2, leaf))
  run_bag(edit open, edit all, 60)
  expect all.in_bags.is_empty()
}

test "by a wall or a fence, the bag catches the fliers on its own side alone" (seed: u32) {
  var dice = Dice(seed)
  toward = [vec2(1, 0), vec2(0, 1), vec2(-1, 0), vec2(0, -1)][dice.below(4)]
  build = plan.Build.all[dice.below(plan.Build.all.size)]
  wall = if toward.x == 0 { fixture(build, 1, 24, 86, 1) } else { fixture(build, 44, 1, 1, 46) }
  var open = Bag { at: wall.center() - toward * dice.between(5.1, 9) }

  // The first tree's leaves are on the bag's side, and the second's are beyond the wall.
  var all = Leaves(Plan([wall]))
  for _ in 0..500 {
    at = open.at + dice.scatter(6)
    beyond = (at - wall.center()).dot(toward)
    if beyond.abs() < 1.01 or (at - open.at).length() > 8.4 { continue }
    all.shed(if beyond < 0 { 0 } else { 1 }, leaf => Flight(at, 2, leaf))
  }

  open.swallow(edit all, edit dice)
  expect all.bagged[0] > 0 and all.in_yard(0) == 0
  expect all.bagged[1] == 0
}

// The real yard, with 10 leaves on each of these cells and no others on the ground.
fn lawn_with_heaps(cells: [(Int, Int)]) -> Leaves {
  var all = Leaves(Plan(plan.fixtures()))
  for (column, row) in cells { heap(edit all, grid.cell(column, row), 10) }
  all
}

fn depths(all: Leaves, cells: [(Int, Int)]) -> List<Int> {
  cells.map(((column, row)) => Int(all.depth(grid.cell(column, row))))
}

test "south of the long wall, the bag takes no leaf from the north, lying or flying" {
  cells = [(64, 65), (64, 58), (64, 70)]
  var all = lawn_with_heaps(cells), open = Bag { at: vec2(64, 63) }
  all.shed(1, leaf => Flight(vec2(64, 66), 2, leaf))
  all.shed(2, leaf => Flight(vec2(64, 58), 2, leaf))
  run_bag(edit open, edit all, 2 * 60)
  expect depths(all, cells) == [0, 10, 10]
  expect all.bagged == [10, 1, 0, 0, 0] and all.aloft.size == 1
}

test "the bag takes no leaf from beyond the inner fence" {
  cells = [(124, 78), (130, 78)]
  var all = lawn_with_heaps(cells), open = Bag { at: vec2(126, 78) }
  run_bag(edit open, edit all, 2 * 60)
  expect depths(all, cells) == [0, 10] and all.in_bags.size == 10
}

test "the bag reaches past the long wall's end, but not round its corner" {
  cells = [(80, 58), (76, 59)]
  var all = lawn_with_heaps(cells), open = Bag { at: vec2(80, 63) }
  run_bag(edit open, edit all, 2 * 60)
  expect depths(all, cells) == [0, 10] and all.in_bags.size == 10
}

// Whether a line touches any of the yard's fixtures, once each has been grown by `margin` all
// round. It goes by their rectangles, and not by the patches that the bag goes by.
fn meets_a_fixture(from: Vec2, to: Vec2, margin: F32) -> Bool {
  half = (to - from) * 0.5
  plan.fixtures().any(built => {
    (gap, grown) = (from + half - built.center(), built.size() * 0.5 + vec2(margin, margin))
    gap.x.abs() <= grown.x + half.x.abs()
      and gap.y.abs() <= grown.y + half.y.abs()
      and half.cross(gap).abs() <= grown.x * half.y.abs() + grown.y * half.x.abs()
  })
}

// A leaf that's on the very edge of the bag's reach or sight may go either way.
fn expect_bagged_if_in_sight(is_bagged: Bool, middle: Vec2, at: Vec2, reach: F32) {
  distance = (at - middle).length()
  if distance > reach + 0.001 or meets_a_fixture(middle, at, -0.001) { expect not is_bagged }
  if distance < reach - 0.001 and not meets_a_fixture(middle, at, 0.001) { expect is_bagged }
}

// A point that's on a fixture or close by it, and as often as not near one of its corners.
fn point_near(built: plan.Fixture, edit dice: Dice) -> Vec2 {
  share = vec2(dice.between(-1, 1).clamp(-0.5, 0.5), dice.between(-1, 1).clamp(-0.5, 0.5))
  built.center() + built.size() * share + dice.scatter(2)
}

test "by any fixture, the bag takes just the leaves that are in reach and in sight" (seed: u32) {
  var dice = Dice(seed)
  for built in plan.fixtures() {
    var all = lawn_with_heaps([]), open = Bag { at: Vec2.zero() }
    while not all.plan.is_lawn(grid.cell_at(open.at)) { open.at = point_near(built, edit dice) }
    grid.each_cell_near(open.at, 10, cell => {
      if all.plan.is_lawn(cell) { heap(edit all, cell, 1) }
    })

    for _ in 0..100 {
      at = open.at + dice.scatter(5)
      if flight.is_inside_boundary(at) { all.shed(1, leaf => Flight(at, 2, leaf)) }
    }

    before = copy all
    run_bag(edit open, edit all, 2 * 60)
    for cell, stack in before.stacks {
      for leaf in stack {
        expect_bagged_if_in_sight(all.in_bags.has(leaf), open.at, grid.center(cell), 6)
      }
    }

    for flier in before.aloft {
      expect_bagged_if_in_sight(all.in_bags.has(flier.leaf), open.at, flier.flight.at, 8.5)
    }
  }
}

test "a bag that's let go on the long wall slides off to the nearer side, and works from there" {
  cells = [(64, 63), (64, 58)]
  var all = lawn_with_heaps(cells), open = Bag { at: vec2(89, 85) }
  carry_to(edit open, edit all, vec2(64, 61.5))
  run_bag(edit open, edit all, 2 * 60)
  expect (open.at - vec2(64, 62)).length() < 0.1 and depths(all, cells) == [0, 10]
}

test "a bag that's let go on the shed slides off its roof, and works from there" {
  var all = lawn_with_heaps([(162, 21)]), open = Bag { at: vec2(89, 85) }
  carry_to(edit open, edit all, vec2(162, 10))
  run_bag(edit open, edit all, 2 * 60)
  expect (open.at - vec2(162, 20)).length() < 0.1 and all.in_bags.size == 10
}

test "the bag is carried over anything, and comes to rest on the nearest lawn" (seed: u32) {
  var dice = Dice(seed), all = lawn_with_heaps([]), open = Bag { at: vec2(89, 85) }
  for built in plan.fixtures() {
    place = point_near(built, edit dice).max(vec2(7, 7)).min(grid.extent - vec2(7, 7))
    carry_to(edit open, edit all, place)
    expect (open.at - place).length() < 0.001

    let_go_at = open.at
    run_bag(edit open, edit all, 2 * 60)
    expect open.raised == 0 and all.plan.is_lawn(grid.cell_at(open.at))
    if all.plan.is_lawn(grid.cell_at(let_go_at)) { expect open.at == let_go_at }

    // No part of any cell of the lawn was nearer.
    slid = (open.at - let_go_at).length()
    grid.each_cell_near(let_go_at, slid + 1, cell => {
      gap = ((grid.center(cell) - let_go_at).abs() - vec2(0.5, 0.5)).max(Vec2.zero())
      expect not all.plan.is_lawn(cell) or gap.length() > slid - 0.02
    })
  }
}

// Sodden leaves lie 3 deep all round the middle of the yard, and 336 are in reach of it.
fn sodden_carpet() -> Leaves {
  var all = lawn_with_heaps([])
  grid.each_cell_near(vec2(88, 48), 12, cell => heap(edit all, cell, 3, dampness: 60))
  all
}

// Carries the bag to the middle of the yard, and stops at the step in which it touches the ground.
fn put_down_in_middle(edit all: Leaves) -> Bag {
  var open = Bag { at: vec2(89, 85) }
  carry_to(edit open, edit all, vec2(88, 48))
  while open.raised > 0 { run_bag(edit open, edit all, 1) }
  open
}

test "the leaves that the bag is put down on go in at 100 a second" {
  var all = sodden_carpet(), open = put_down_in_middle(edit all)
  run_bag(edit open, edit all, 59)
  expect all.in_bags.size == 100
  run_bag(edit open, edit all, 2 * 60)
  expect all.in_bags.size == 300
  run_bag(edit open, edit all, 2 * 60)
  expect all.in_bags.size == 336 and leaves_near(all, vec2(88, 48), 6) == 0
}

test "20 strays all go in within a second, whether they're scattered or in one stack" {
  spacing = each(0, 1, 2)
  var all = lawn_with_heaps([])
  for k in 0..20 {
    heap(edit all, grid.cell(84 + k % 5 * spacing, 45 + k / 5 * spacing), 1)
  }

  var open = put_down_in_middle(edit all)
  run_bag(edit open, edit all, 59)
  expect all.in_bags.size == 20
}

test "a leaf that has moved goes in at once, even if it was in reach all along" {
  var all = lawn_with_heaps([])
  heap(edit all, grid.cell(88, 48), 600)
  var open = put_down_in_middle(edit all)

  // The stack ends up as deep as it was, but its top 300 leaves are in another order.
  for (from, to) in [(88, 89), (89, 90), (90, 88)] {
    for _ in 0..300 { all.slide(grid.cell(from, 48), grid.cell(to, 48)) }
  }

  run_bag(edit open, edit all, 30)
  expect 300 < all.in_bags.size <= 352
}

test "leaves that came while the bag was down are slow again once it's been moved" {
  var all = lawn_with_heaps([]), open = put_down_in_middle(edit all)
  heap(edit all, grid.cell(88, 48), 600)
  carry_to(edit open, edit all, vec2(88, 48))
  run_bag(edit open, edit all, 60)
  expect 50 < all.in_bags.size < 100
}

test "a bag with nothing to take doesn't save up its appetite" {
  var all = lawn_with_heaps([]), open = put_down_in_middle(edit all)
  run_bag(edit open, edit all, 600)
  heap(edit all, grid.cell(110, 48), 600)
  carry_to(edit open, edit all, vec2(110, 48))
  run_bag(edit open, edit all, 60)
  expect 50 < all.in_bags.size < 100
}

test "no leaf is bagged from under an idle gardener who's far from the bag" {
  var yard = calm_yard(Plan(plan.fixtures()))
  gardener_of(edit yard) = Gardener(vec2(110, 50), vec2(0, -1))
  grid.each_cell_near(
    vec2(110, 50),
    3,
    cell => heap(edit leaves_of(edit yard), cell, 5, dampness: 60),
  )
  run_steps(edit yard, 5 * 60)
  expect yard.bag.at == vec2(89, 85) and yard.gardener.at == vec2(110, 50)
  expect yard.leaves.in_bags.size == 0
}

// How many steps it takes to rake 1,000 of the second tree's leaves into a bag that has just been
// put down on this depth of the first tree's, and how many of those are then left in its reach.
fn rake_in_load(depth: Int) -> (Int, Int) {
  var yard = empty_yard()
  middle = vec2(110, 48)
  bag_of(edit yard) = Bag { at: middle }
  grid.each_cell_near(middle, 6, cell => heap(edit leaves_of(edit yard), cell, depth, dampness: 60))
  for k in 0..50 {
    heap(edit leaves_of(edit yard), grid.cell(96 + k % 5, 43 + k / 5), 20, dampness: 60, tree: 1)
  }

  var steps = 0
  while yard.leaves.bagged[1] < 990 and steps < 600 {
    at = vec2(min(90 + F32(steps) / 2, 108), 48)
    yard.step(Request { at, tool: :rake, is_pressed: true })
    steps += 1
  }

  (steps, depth * 112 - yard.leaves.bagged[0])
}

test "a load that's raked in goes at full speed, though the bag is at work on leaves under it" {
  (on_grass, _) = rake_in_load(0)
  (on_leaves, left) = rake_in_load(3)

  // A bag that took every leaf at full speed needed 93 steps on grass, and 92 on leaves.
  expect on_grass <= 93 and on_leaves <= 92 and left > 0
}

fn deepest_spot(yard: Yard) -> Vec2 {
  var deepest = grid.cell(0, 0)
  for cell in 0..grid.cell_count {
    if yard.leaves.depth(cell) > yard.leaves.depth(deepest) { deepest = cell }
  }

  grid.center(deepest)
}

// Each move takes a second and a half, of which the bag is held for this many steps.
fn bagged_by_hopping(held_steps: Int) -> Int {
  var yard = Yard(1)
  for press in u32(1)..=40 {
    at = deepest_spot(yard)
    for k in 0..90 {
      yard.step(Request { at, tool: :bag, is_pressed: k < held_steps, press })
    }
  }

  yard.leaves.in_bags.size
}

test "putting the bag down on the deepest spot, over and over, bags under 15,000 in a minute" {
  set_time_limit(10m)
  expect 2000 < bagged_by_hopping(each(15, 30)) < 15_000
}

test "a board keeps the bag from the leaves behind it, until it's taken up" {
  var yard = empty_yard()
  bag_of(edit yard) = Bag { at: vec2(88, 48), raised: 1 }
  stand(edit yard, vec2(91, 41), vec2(91, 57))
  heap(edit leaves_of(edit yard), grid.cell(92, 48), 3)
  run_steps(edit yard, 2 * 60)
  expect yard.leaves.depth(grid.cell(92, 48)) == 3 and yard.leaves.in_bags.is_empty()

  yard.take_up(vec2(91, 48))
  run_steps(edit yard, 60)
  expect yard.leaves.depth(grid.cell(92, 48)) == 0 and yard.leaves.bagged[0] == 3
}
