import math { tau }
import shading { direction, vec2 }
import ./dice { Dice }
import ./plan { Plan, fixture }

fn blow_for_a_second(edit air: Air, at: Vec2, aim: Vec2) {
  for _ in 0..60 {
    blow(edit air, Gardener { ..Gardener(at, aim), effort: 1 })
    air.step(Wind {})
  }
}

test "the jet goes the way that the gardener faces, whichever that is" {
  aim = direction(F32(each(0..7)) * 0.9)
  var air = Air(Plan([]))
  blow_for_a_second(edit air, vec2(88, 48), aim)
  expect air.wind(grid.patch_at(vec2(88, 48) + aim * 25)).velocity().dot(aim) > 40
  expect air.wind(grid.patch_at(vec2(88, 48) - aim * 15)).speed() < 15
}

test "no air gets into a walled garden, however close to it the blower is held" {
  var air = Air(Plan([
    fixture(:stonework, 30, 20, 8, 1),
    fixture(:stonework, 30, 27, 8, 1),
    fixture(:stonework, 30, 20, 1, 8),
    fixture(:stonework, 37, 20, 1, 8),
  ]))

  blow_for_a_second(
    edit air,
    vec2(F32(each(52, 55, 58, 60, 61)), 47),
    direction(F32(each(-1, 0, 1)) * 0.6),
  )
  grid.each_cell_near(vec2(68, 48), 6, cell => { expect air.wind(grid.patch_of(cell)) == Wind {} })
}

// It covers 62 to 74 east and 42 to 54 south. Its walls only touch at their corners.
fn garden_without_posts() -> Plan {
  Plan([
    fixture(:stonework, 31, 20, 6, 1),
    fixture(:stonework, 31, 27, 6, 1),
    fixture(:stonework, 30, 21, 1, 6),
    fixture(:stonework, 37, 21, 1, 6),
  ])
}

fn is_garden_still(air: Air) -> Bool {
  every row in 42..54 {
    every column in 62..74 { air.wind(grid.patch_of(grid.cell(column, row))) == Wind {} }
  }
}

test "the blower can't be poked between two walls that meet at a corner" {
  var air = Air(garden_without_posts())
  blow_for_a_second(edit air, vec2(58, 38), vec2(1, 1).normalize_or_zero())
  expect is_garden_still(air)
}

test "a walled garden stays still, wherever outside it the gardener stands and faces" (seed: u32) {
  var air = Air(garden_without_posts()), dice = Dice(seed)
  for _ in 0..2000 {
    at = vec2(dice.between(46, 90), dice.between(26, 70))
    is_inside = 62 <= at.x < 74 and 42 <= at.y < 54
    if is_inside or air.plan.is_wall(grid.patch_at(at)) { continue }
    blow(edit air, Gardener { ..Gardener(at, direction(dice.roll() * tau)), effort: 1 })
  }

  air.step(Wind {})
  expect is_garden_still(air)
}
