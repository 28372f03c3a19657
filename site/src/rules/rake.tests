import math { tau }
import shading { direction, vec2 }
import ./dice { Dice }
import ./gardener { Request }
import ./helpers {
  heap, heap_west_of_slant, leaves_beyond_slant, leaves_near, run_steps, slantwise,
}
import ./plan { Plan, fixture }
import ./yard { Yard, empty_yard, leaves_of, work_only }

fn stroke(edit all: Leaves, from: Vec2, to: Vec2) {
  for k in 0..30 {
    drag(edit all, from.mix(to, F32(k) / 30), from.mix(to, F32(k + 1) / 30), 0)
  }
}

test "a stroke in any direction carries a wet mat to its end, and lifts nothing" {
  (middle, way) = (vec2(88, 48), direction(F32(each(0..7)) * 0.9))
  var all = Leaves(Plan([]))
  grid.each_cell_near(middle, 5, cell => heap(edit all, cell, 3, dampness: 60))
  count = leaves_near(all, middle, 6)

  stroke(edit all, middle - way * 12, middle + way * 20)
  expect leaves_near(all, middle + way * 22, 8) == count and all.aloft.is_empty()
}

test "a few dry leaves slip through the teeth, and those beside the stroke aren't touched" {
  var all = Leaves(Plan([]))
  grid.each_cell_near(vec2(88, 48), 15, cell => heap(edit all, cell, 3))
  beside = leaves_near(all, vec2(88, 59), 2)

  stroke(edit all, vec2(70, 48), vec2(110, 48))
  expect 0 < leaves_near(all, vec2(88, 48), 7) < 20
  expect leaves_near(all, vec2(88, 59), 2) == beside
}

test "the rake can't drag leaves through a wall or a fence" {
  var all = Leaves(Plan([fixture(each(:stonework, :pickets), 50, 1, 1, 46)]))
  grid.each_cell_near(vec2(90, 48), 6, cell => heap(edit all, cell, 5))
  stroke(edit all, vec2(80, F32(each(36, 48))), vec2(125, 50))
  expect every cell in 0..grid.cell_count { cell % grid.columns < 100 or all.depth(cell) == 0 }
}

test "the rake can't drag leaves between walls or fences that only touch at a corner" {
  var all = Leaves(slantwise(each(:stonework, :pickets)))
  heap_west_of_slant(edit all, 5)
  way = direction(F32(each(0..5)) * -0.4)
  stroke(edit all, vec2(88, 48) - way * 12, vec2(88, 48) + way * 12)
  expect leaves_beyond_slant(all) == 0
}

test "a rake that's drawn along the south fence takes the drift with it" {
  var all = Leaves(Plan(plan.fixtures()))
  for column in 70..90 {
    for row in 89..92 { heap(edit all, grid.cell(column, row), 10, dampness: 60) }
  }

  stroke(edit all, vec2(60, 93), vec2(105, 93))
  expect leaves_near(all, vec2(107, 91), 8) == 600
}

test "a stroke along any side of a wall or a fence carries a wet drift to its end" (seed: u32) {
  var dice = Dice(seed)
  toward = [vec2(1, 0), vec2(0, 1), vec2(-1, 0), vec2(0, -1)][dice.below(4)]
  way = toward.perpendicular() * F32(dice.below(2) * 2 - 1)
  build = plan.Build.all[dice.below(plan.Build.all.size)]
  wall = if toward.x == 0 { fixture(build, 1, 24, 86, 1) } else { fixture(build, 44, 1, 1, 46) }

  var all = Leaves(Plan([wall]))
  grid.each_cell_near(wall.center(), 4, cell => {
    if (grid.center(cell) - wall.center()).dot(toward) < -1 {
      heap(edit all, cell, 1 + dice.below(20), dampness: 60)
    }
  })

  // The middle of the head may be on either side, and may stray toward the wall as it goes.
  count = leaves_near(all, wall.center(), 4)
  start = wall.center() - way * 12 + toward * dice.between(-5, 1)
  end = start + way * 32 + toward * dice.between(0, 3)
  stroke(edit all, start, end)
  expect leaves_near(all, end + way * 2, 9) == count
}

test "the rake only moves leaves while it's held down, and not on its way to a new touch" {
  var yard = Yard(1)
  before = leaves_near(yard.leaves, vec2(38, 54), 3)
  for x in 10..50 { yard.step(Request { at: vec2(F32(x), 54), tool: :rake }) }
  run_steps(edit yard, 30, Request { at: vec2(10, 54), tool: :rake, is_pressed: true })

  expect leaves_near(yard.leaves, vec2(38, 54), 3) * 10 > before * 9 > 500

  for x in 10..70 {
    yard.step(Request { at: vec2(F32(x), 54), tool: :rake, is_pressed: true })
  }

  expect leaves_near(yard.leaves, vec2(38, 54), 3) * 10 < before
}

test "a deep load slows the rake, which is quick over bare grass" {
  (y, is_slowed) = each((F32(12), true), (F32(101), false))
  var yard = Yard(1)
  yard.step(Request { at: vec2(5, y), tool: :rake, is_pressed: true })
  run_steps(edit yard, 60, Request { at: vec2(170, y), tool: :rake, is_pressed: true })

  expect (yard.gardener.hand.x < 90) == is_slowed
}

test "a deep load stays ahead of the rake" {
  var yard = Yard(1)
  yard.step(Request { at: vec2(10, 50), tool: :rake, is_pressed: true })
  run_steps(edit yard, 360, Request { at: vec2(80, 50), tool: :rake, is_pressed: true })

  expect leaves_near(yard.leaves, vec2(70, 50), 5) < 15
  expect leaves_near(yard.leaves, vec2(84, 50), 7) > 2000
}

pub fn rake_along(edit yard: Yard, from: Vec2, to: Vec2) {
  for k in 0..30 {
    yard.step(Request { at: from.mix(to, min(F32(k) / 20, 1)), tool: :rake, is_pressed: true })
  }

  yard.step(Request { at: to, tool: :rake })
}

test "the dry leaves that slip through the rake are caught by the next few strokes" {
  var yard = empty_yard()
  grid.each_cell_near(vec2(88, 48), 12, cell => heap(edit leaves_of(edit yard), cell, 1))
  rake_along(edit yard, vec2(72, 48), vec2(104, 48))
  expect leaves_near(yard.leaves, vec2(88, 48), 7) > 0

  for _ in 0..5 { rake_along(edit yard, vec2(72, 48), vec2(104, 48)) }
  expect leaves_near(yard.leaves, vec2(88, 48), 7) == 0
}

test "enough strokes in any one direction clear open lawn of every leaf, wet or dry" (seed: u32) {
  set_time_limit(10m)
  var yard = empty_yard(), dice = Dice(seed)
  middle = vec2(dice.between(40, 140), dice.between(44, 46))
  grid.each_cell_near(middle, 7, cell => {
    heap(edit leaves_of(edit yard), cell, 1 + dice.below(3), dampness: i8(dice.below(40)))
  })

  way = direction(dice.roll() * tau)
  for _ in 0..30 {
    if leaves_near(yard.leaves, middle, 6) == 0 { break }
    rake_along(edit yard, middle - way * 10, middle + way * 10)
  }

  expect leaves_near(yard.leaves, middle, 6) == 0
}

test "a rake that has come to rest takes nothing from the stacks around it" {
  var yard = Yard(1)
  end = vec2(140, 40)
  work_only(edit yard, Request { at: end - direction(0.6) * 10, tool: :rake, is_pressed: true })
  while (yard.gardener.hand - end).length() > 0.01 {
    work_only(edit yard, Request { at: end, tool: :rake, is_pressed: true })
  }

  before = copy yard.leaves.stacks
  for _ in 0..60 {
    work_only(edit yard, Request { at: end, tool: :rake, is_pressed: true })
  }

  grid.each_cell_near(end, 12, cell => {
    if is_under(end, yard.gardener.heading, cell) { return }
    expect yard.leaves.depth(cell) >= before[cell].size
  })
}
