import math { tau }
import ./dice { Dice }

fn asked_for(edit gardener: Gardener, request: Request) {
  for _ in 0..120 { gardener.step(request) }
}

test "the gardener walks up to a far place, and stops at arm's length facing it" {
  var gardener = Gardener(vec2(80, 70), vec2(0, -1))
  asked_for(edit gardener, Request { at: vec2(20, 70) })
  expect (gardener.at - vec2(31, 70)).length() < 0.1 and gardener.aim.x < -0.99
}

test "the gardener only turns toward a place that's within reach" {
  var gardener = Gardener(vec2(80, 70), vec2(0, -1))
  asked_for(edit gardener, Request { at: vec2(80, 78), is_pressed: true })
  expect gardener.at == vec2(80, 70) and gardener.aim.y > 0.99 and gardener.effort > 0.99
}

test "the gardener never stands on the shed" (x: u8, y: u8) {
  var gardener = Gardener(vec2(172, 40), vec2(0, -1))
  for _ in 0..60 {
    gardener.step(Request { at: vec2(F32(x), F32(y % 30)) })
    expect ((gardener.at - plan.shed.center()) / plan.shed.size()).max_abs_component() > 0.5
  }
}

// The rake combs in the direction of each move, however small that is.
test "a working hand gets to the pointer, and its every move is straight there" (seed: u32) {
  var dice = Dice(seed), gardener = Gardener(vec2(80, 70), vec2(0, -1))
  (goal, way) = (vec2(dice.roll(), dice.roll()) * grid.extent, direction(dice.roll() * tau))
  ease = dice.between(0.1, 1)
  gardener.step(Request { at: goal - way * 3, tool: :rake, is_pressed: true })
  for _ in 0..120 {
    before = gardener.hand
    gardener.step(Request { at: goal, tool: :rake, is_pressed: true }, ease: ease)
    if (gardener.hand - before).normalize() is some(moved) { expect moved.dot(way) > 0.99 }
  }

  expect (gardener.hand - goal).length() < 0.05
}
