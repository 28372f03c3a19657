import ./helpers { run_steps, sides_of, stand, walled_garden, wind_at }
import ./timing { step_seconds }
import ./yard { Yard, calm_yard, empty_yard, gusts_of, gusty_yard, hedgehog_of }

fn after(seconds: Int) -> Gusts {
  open_lawn = Plan([])
  var gusts = Gusts { number: 0 }
  for _ in 0..seconds * 4 { gusts.step(open_lawn, 0.25) }
  gusts
}

test "a gust comes when the countdown ends, and the next is from the other side" {
  expect after(44).seconds_left() == 1 and after(44).wind().length() < 3
  expect after(49).seconds_left() == 0 and after(49).wind().length() > 20
  expect after(57).seconds_left() == 44 and after(57).wind().length() < 3
  expect direction(after(49).angle()).x > 0 > direction(after(105).angle()).x
}

test "the whirlwind turns the air around its eye" {
  gusts = after(50)
  var air = Air(Plan([]))
  for _ in 0..20 {
    gusts.whirl(edit air)
    air.step(Wind {})
  }

  for offset in [vec2(6, 0), vec2(0, 6), vec2(-6, 0), vec2(0, -6)] {
    expect offset.cross(air.wind(grid.patch_at(gusts.eye + offset)).velocity()) > 6 * 25
  }
}

fn is_in_garden(point: Vec2, top: Int) -> Bool {
  80 <= point.x < 92 and F32(top * 2) <= point.y < F32(top * 2 + 12)
}

test "the whirlwind stirs a walled garden if its eye is put inside, and never from outside" {
  top = each(16..26)
  still = Air(walled_garden(40, u8(top)))
  var times_inside = 0
  for number in u32(0)..8 {
    for moment in 0..120 {
      var gusts = Gusts { number, clock: 48 + F32(moment) / 30 }
      gusts.eye = gusts.course()
      var air = copy still
      gusts.whirl(edit air)

      var is_stirred = false
      grid.each_cell_near(vec2(86, F32(top * 2 + 6)), 9, cell => {
        if is_in_garden(grid.center(cell), top) and air.wind(grid.patch_of(cell)) != Wind {} {
          is_stirred = true
        }
      })

      expect is_stirred == is_in_garden(gusts.eye, top)
      if is_stirred { times_inside += 1 }
    }
  }

  expect times_inside > 0
}

test "the whirlwind goes round this yard's walls, and on the whole keeps to its course" {
  layout = Plan(plan.fixtures())
  var gusts = Gusts { number: 100 }, moves = 0, moves_on_course = 0
  while gusts.number < 200 {
    before = gusts.eye
    gusts.step(layout, if gusts.seconds_left() > 2 { 1 } else { step_seconds })
    if gusts.strength() == 0 { continue }
    expect (gusts.eye - before).length() < 1 and not layout.is_wall(grid.patch_at(gusts.eye))
    moves += 1
    if (gusts.eye - gusts.course()).length() < 1 { moves_on_course += 1 }
  }

  expect 75 < moves_on_course * 100 / moves < 100
}

test "a gust fills the air with leaves and strips the trees faster, and the calm does neither" {
  var yard = Yard(1)
  gusts_of(edit yard).clock = 40
  run_steps(edit yard, 5 * 60)
  expect yard.leaves.aloft.size < 100 and yard.leaves.hanging.sum() > 7900

  run_steps(edit yard, 5 * 60)
  expect yard.leaves.aloft.size > 3000 and yard.leaves.hanging.sum() < 7600
}

fn is_whirling(yard: Yard) -> Bool {
  var air = Air(yard.air.plan)
  yard.gusts.whirl(edit air)
  air.east.any(flow => flow != 0)
}

test "the whirlwind doesn't go out for a moment where it meets a wall or a trunk" {
  var yard = empty_yard()
  gusts_of(edit yard) = Gusts { number: u32(each(100..110)), clock: 45 }
  for _ in 0..10 * 60 {
    run_steps(edit yard, 1)
    expect yard.gusts.strength() < 0.5 or is_whirling(yard)
  }
}

// Stands boards on this many sides of a square around the whirlwind.
fn box_in_eye(edit yard: Yard, sides: Int) {
  eye = yard.gusts.eye
  corners = [vec2(-11, -11), vec2(11, -11), vec2(11, 11), vec2(-11, 11)]
  for (from, to) in sides_of(corners)[..sides] { stand(edit yard, eye + from, eye + to) }
}

test "a whirlwind that's boarded in dies away, and the next gust has one of its own" {
  set_time_limit(10m)
  sides = each(3, 4)
  var yard = gusty_yard(Plan([]))
  hedgehog_of(edit yard).at = vec2(10, 10)
  run_steps(edit yard, 60)
  eye = yard.gusts.eye
  expect wind_at(yard, eye.x + 6, eye.y) > 15
  box_in_eye(edit yard, sides)
  run_steps(edit yard, 3 * 60)
  expect is_whirling(yard) == (sides == 3)
  if sides == 4 {
    grid.each_cell_near(eye, 10, cell => { expect yard.air.wind(grid.patch_of(cell)).speed() < 3 })
  }

  for _ in 0..54 * 60 { gusts_of(edit yard).step(yard.air.plan, step_seconds) }
  expect is_whirling(yard)
}

test "a gust still has its whirlwind if the place that it starts from was boarded in before it" {
  var yard = calm_yard(Plan([]))
  run_steps(edit yard, 60)
  start = yard.gusts.eye
  box_in_eye(edit yard, 4)
  for _ in 0..49 * 60 {
    gusts_of(edit yard).step(yard.air.plan, step_seconds)
    expect (yard.gusts.eye - start).max_abs_component() > 11
  }

  expect is_whirling(yard)
}
