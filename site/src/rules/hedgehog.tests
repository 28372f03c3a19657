import ./boards { Board }
import ./dice { Dice }
import ./helpers {
  east_wind, heap, leaves_near, heap_west_of_slant, leaves_beyond_slant, sides_of, slantwise,
}
import ./plan { Plan }

test "the hedgehog roams the lawn, and never leaves it" {
  var all = Leaves(Plan(plan.fixtures()))
  var hog = Hedgehog { at: vec2(60, 66), angle: F32(each(0..6)) }
  var visited = Set<Int>()
  calm = Air(all.plan)
  for _ in 0..5 * 60 * 60 {
    hog.step(edit all, calm, none)
    expect all.plan.is_lawn(grid.cell_at(hog.at))
    visited.add(grid.cell_at(hog.at))
  }

  expect visited.size > 400
}

test "the hedgehog ploughs a furrow" {
  var all = Leaves(Plan([])), hog = Hedgehog { at: vec2(88, 48), angle: 0 }
  grid.each_cell_near(hog.at, 20, cell => heap(edit all, cell, 2))
  for _ in 0..180 { hog.step(edit all, Air(all.plan), none) }
  expect (hog.at - vec2(88, 48)).length() > 3 and leaves_near(all, hog.at, 1) == 0
}

test "wind or a tool makes it curl up and keep still, and it uncurls when they've gone" {
  (speed, tool_at) = each<(F32, Vec2?)>((40, none), (0, vec2(93, 48)))
  var all = Leaves(Plan([])), hog = Hedgehog { at: vec2(88, 48), angle: 0 }
  (air, calm) = (east_wind(all.plan, speed), Air(all.plan))
  for _ in 0..60 { hog.step(edit all, air, tool_at) }
  expect hog.curl > 0.99 and hog.at == vec2(88, 48)

  for _ in 0..300 { hog.step(edit all, calm, none) }
  expect hog.curl < 0.01
}

test "the hedgehog shoulders no leaf through a wall or a fence, even at a corner" {
  var all = Leaves(slantwise(each(:stonework, :pickets)))
  heap_west_of_slant(edit all, 20)
  before = copy all.stacks

  // It's put closer to the wall than it would choose to walk.
  for k in 0..16 {
    hog = Hedgehog { at: vec2(86.5, 48.5), angle: F32(k) * 0.4 }
    hog.shoulder_aside(edit all, direction(hog.angle))
  }

  expect leaves_beyond_slant(all) == 0 and all.stacks != before
}

test "the hedgehog stays in a pen of boards, and goes on roaming there" (seed: u32) {
  var dice = Dice(seed), layout = Plan([])
  corner = direction(dice.roll() * 7) * 20
  corners = [corner, corner.perpendicular(), corner * -1.0, corner.perpendicular() * -1.0]
  for (from, to) in sides_of(corners) {
    layout = layout.walled(Board(vec2(88, 48) + from, vec2(88, 48) + to).patches)
  }

  var all = Leaves(layout), hog = Hedgehog { at: vec2(88, 48), angle: dice.roll() * 7 }
  var visited = Set<Int>()
  for _ in 0..60 * 60 {
    hog.forage(edit all)
    offset = hog.at - vec2(88, 48)
    expect offset.dot(corner).abs() + offset.cross(corner).abs() < 400
    visited.add(grid.cell_at(hog.at))
  }

  expect visited.size > 20
}

test "the hedgehog can't squeeze between two boards that only touch at a corner" {
  layout = Plan([])
    .walled(Board(vec2(70, 47), vec2(87, 47)).patches)
    .walled(Board(vec2(89, 49), vec2(106, 49)).patches)
  var all = Leaves(layout), hog = Hedgehog { at: vec2(87.99, 48.01), angle: -1.1 }
  for _ in 0..600 {
    hog.forage(edit all)
    expect hog.at.y > 48 or not (70 < hog.at.x < 106)
  }
}
