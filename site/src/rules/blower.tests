import math { tau }
import shading { direction, vec2 }
import ./dice { Dice }
import ./gardener { Request }
import ./helpers { leaves_near, run_steps, walled_garden, wind_at }
import ./plan { fixture }
import ./yard { Yard, gardener_of }

// The air once the blower has been held at full power for this many steps.
fn after_holding(take air: Air, stance: Stance, steps: Int) -> Air {
  for _ in 0..steps {
    blow(edit air, stance, 1)
    air.step(Wind {})
  }

  air
}

test "the jet goes the way that the gardener faces, whichever that is" {
  aim = direction(F32(each(0..7)) * 0.9)
  air = after_holding(Air(Plan([])), Stance { at: vec2(88, 48), aim }, 60)
  expect air.wind(grid.patch_at(vec2(88, 48) + aim * 25)).velocity().dot(aim) > 40
  expect air.wind(grid.patch_at(vec2(88, 48) - aim * 15)).speed() < 15
}

// It covers 62 to 74 east and 42 to 54 south.
fn garden(has_posts: Bool = false) -> Plan { walled_garden(31, 21, has_posts: has_posts) }

fn is_garden_still(air: Air) -> Bool {
  every row in 42..54 {
    every column in 62..74 { air.wind(grid.patch_of(grid.cell(column, row))) == Wind {} }
  }
}

test "no air gets into a walled garden, however close to it the blower is held" {
  stance = Stance {
    at: vec2(each(F32(52), 55, 58, 59, 59.99), 47),
    aim: direction(F32(each(-1, 0, 1)) * 0.6),
  }

  air = after_holding(Air(garden(has_posts: true)), stance, 60)
  grid.each_cell_near(vec2(68, 48), 6, cell => { expect air.wind(grid.patch_of(cell)) == Wind {} })
}

test "from on top of a garden's wall, the blower blows into it and not behind" {
  stance = Stance { at: vec2(F32(each(60, 61)), 47), aim: direction(F32(each(-1, 0, 1)) * 0.6) }
  air = after_holding(Air(garden(has_posts: true)), stance, 60)
  expect air.wind(grid.patch_at(vec2(69, 47))).speed() > 15
  expect air.wind(grid.patch_at(vec2(57, 47))) == Wind {}
}

test "facing along a wall from on top of it, the air falls on one side" {
  at = vec2(88, each(F32(48), 48.5, 49, 49.5, 49.99))
  aim = vec2(F32(each(-1, 1)), 0)
  air = after_holding(Air(Plan([fixture(:stonework, 20, 24, 49, 1)])), Stance { at, aim }, 60)
  sides = [F32(47), 51].map(y => air.wind(grid.patch_at(vec2(88 + aim.x * 12, y))).speed())
  expect max(sides[0], sides[1]) >= 60 and min(sides[0], sides[1]) < 15
}

test "the blower can't be poked between two walls that meet at a corner" {
  stance = Stance { at: vec2(58, 38), aim: vec2(1, 1).normalize_or_zero() }
  expect is_garden_still(after_holding(Air(garden()), stance, 60))
}

test "a walled garden stays still, wherever outside it the gardener stands and faces" (seed: u32) {
  var air = Air(garden()), dice = Dice(seed)
  for _ in 0..2000 {
    at = vec2(dice.between(46, 90), dice.between(26, 70))
    is_inside = 62 <= at.x < 74 and 42 <= at.y < 54
    if is_inside or air.plan.is_wall(grid.patch_at(at)) { continue }
    blow(edit air, Stance { at, aim: direction(dice.roll() * tau) }, 1)
  }

  air.step(Wind {})
  expect is_garden_still(air)
}

fn still_yard() -> Air { Air(Plan(plan.fixtures())) }

fn moves_air(still: Air, holder: Gardener) -> Bool {
  air = after_holding(still, holder.stance(), 1)
  any patch in 0..grid.patch_count { air.wind(patch).speed() > 15 }
}

fn walk_toward(edit holder: Gardener, pointer: Vec2) {
  for _ in 0..150 { holder.step(Request { at: pointer }) }
}

fn place_where(edit dice: Dice, suits: fn(Vec2) -> Bool) -> Vec2 {
  loop {
    place = vec2(dice.between(-8, 184), dice.between(-8, 104))
    if suits(place) { return place }
  }
}

test "the blower moves air at each of 3,000 places on the lawn in turn" {
  set_time_limit(2m)
  still = still_yard()
  var holder = Gardener(vec2(84, 76), vec2(0, -1)), dice = Dice(1), dead = 0
  for _ in 0..3000 {
    walk_toward(
      edit holder,
      place_where(edit dice, place => still.plan.is_lawn(grid.cell_at(place))),
    )
    if not moves_air(still, holder) { dead += 1 }
  }

  expect dead == 0
}

// A long walk always ends at arm's length. These short ones start anywhere that the pointer can
// lead the gardener, even outside the fence, and end at the lawn's edges, where it's tightest.
test "the blower moves air at the lawn's edges, wherever the gardener has come from" (seed: u32) {
  still = still_yard()
  var holder = Gardener(vec2(84, 76), vec2(0, -1)), dice = Dice(seed)
  for _ in 0..50 {
    pointer = place_where(edit dice, place => {
      still.plan.is_lawn(grid.cell_at(place))
        and [vec2(2, 2), vec2(-2, 2), vec2(2, -2), vec2(-2, -2)].any(
          way => not still.plan.is_lawn(grid.cell_at(place + way))
        )
    })

    for _ in 0..2 { walk_toward(edit holder, pointer + dice.scatter(12)) }
    walk_toward(edit holder, pointer)
    expect moves_air(still, holder)
  }
}

test "from on top of any wall or trunk, the jet goes to the lawn that's faced" (seed: u32) {
  still = still_yard()
  var dice = Dice(seed)
  loop {
    at = place_where(edit dice, place => still.plan.is_wall(grid.patch_at(place)))
    aim = direction(dice.roll() * tau)
    faces_lawn = every k in 8..40 { still.plan.is_lawn(grid.cell_at(at + aim * (F32(k) / 2))) }
    is_on_shed = at.x >= 150 and at.y < 20
    if is_on_shed or not faces_lawn { continue }

    air = after_holding(still, Stance { at, aim }, 30)
    expect air.wind(grid.patch_at(at + aim * 12)).speed() >= 60
    expect air.wind(grid.patch_at(at - aim * 5)).velocity().dot(aim) > -15
    return
  }
}

test "from the bend of the long wall, the jet isn't caught by the grass in its inside corner" {
  (at, aim) =
    each((vec2(51.98, 62.24), vec2(0.207, -0.978)), (vec2(52.65, 61.96), vec2(-0.847, 0.532)))
  air = after_holding(still_yard(), Stance { at, aim }, 30)
  expect air.wind(grid.patch_at(at + aim * 12)).speed() >= 60
  expect air.wind(grid.patch_at(vec2(55, 65))).speed() < 15
}

test "from on top of one wall, the blower can't be poked through another" {
  stance = Stance {
    at: vec2(each(F32(56.1), 57, 57.9), 47),
    aim: direction(F32(each(-1, 0, 1)) * 0.6),
  }

  walls = [fixture(:stonework, 28, 20, 1, 8), fixture(:stonework, 30, 1, 1, 46)]
  air = after_holding(Air(Plan(walls)), stance, 60)
  expect air.wind(grid.patch_at(vec2(59, 43))).speed() > 15
  expect air.wind(grid.patch_at(vec2(65, 47))).speed() < 15
}

test "facing a wall from close by, on any side, the air stays on the near side" (seed: u32) {
  var dice = Dice(seed)
  toward = [vec2(1, 0), vec2(0, 1), vec2(-1, 0), vec2(0, -1)][dice.below(4)]
  wall = if toward.x == 0 {
    fixture(:stonework, 30, 24, 29, 1)
  } else {
    fixture(:stonework, 44, 10, 1, 29)
  }

  stance = Stance {
    at: wall.center() - toward * dice.between(1.01, 9),
    aim: toward.rotate(direction(dice.between(-1, 1))),
  }

  air = after_holding(Air(Plan([wall])), stance, 30)

  line = List.filled_by(25, k => wall.center() + toward.perpendicular() * F32(k - 12))
  expect line.any(point => air.wind(grid.patch_at(point - toward * 2)).speed() >= 40)
  expect line.all(point => air.wind(grid.patch_at(point + toward * 2)).speed() < 15)
}

test "the blower moves air when the gardener has come round the back of the shed" {
  var holder = Gardener(vec2(176, 40), vec2(0, -1))
  walk_toward(edit holder, vec2(182, -3))
  walk_toward(edit holder, each(vec2(170, 21), vec2(149, 5)))
  still = still_yard()
  expect still.plan.ground(grid.patch_at(holder.at)) == :countryside
  expect moves_air(still, holder)
}

test "the blower clears the grass ahead of it, and leaves what's behind the gardener" {
  var yard = Yard(1)
  run_steps(edit yard, 60, Request { at: vec2(84, 44) })
  (ahead, behind) =
    (leaves_near(yard.leaves, vec2(84, 42), 3), leaves_near(yard.leaves, vec2(90, 62), 5))
  run_steps(edit yard, 120, Request { at: vec2(84, 44), is_pressed: true })
  expect ahead > 50 and leaves_near(yard.leaves, vec2(84, 42), 3) < 3
  expect behind > 50 and leaves_near(yard.leaves, vec2(90, 62), 5) >= behind
}

// A first autumn in which the blower has been held for a second, with the pointer 10 cells ahead.
fn yard_after_blowing(at: Vec2, aim: Vec2) -> Yard {
  var yard = Yard(1)
  gardener_of(edit yard) = Gardener(at, aim)
  run_steps(edit yard, 60, Request { at: at + aim * 10, is_pressed: true })
  yard
}

test "from on top of the long wall, the blower blows the lawn ahead and not behind" {
  yard = yard_after_blowing(vec2(64, 61), vec2(0, -1))
  expect wind_at(yard, 64, 49) >= 60 and wind_at(yard, 64, 65) < 15
}

test "from on top of a trunk, the blower blows the lawn ahead" {
  expect wind_at(yard_after_blowing(vec2(28, 24), vec2(1, 0)), 40, 24) >= 60
}

test "close to the long wall, the blower's air spreads along the near side" {
  yard = yard_after_blowing(vec2(64, F32(each(63, 64, 66, 67))), vec2(0, -1))
  expect wind_at(yard, 58, 63) > 15 and wind_at(yard, 70, 63) > 15 and wind_at(yard, 64, 57) < 15
}

test "a little way back from the long wall, the blower's air spreads along it" {
  yard = yard_after_blowing(vec2(64, 76), vec2(0, -1))
  expect wind_at(yard, 58, 63) > 100 and wind_at(yard, 70, 63) > 100 and wind_at(yard, 64, 57) < 15
}
