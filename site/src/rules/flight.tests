import shading { vec2 }
import ./air { Wind }
import ./boards { Board }
import ./dice { Dice }
import ./plan { Plan, fixture }

test "the wind carries a dry leaf farther than a wet one" {
  var air = Air(Plan([]))
  for _ in 0..120 { air.step(Wind.of(vec2(40.0, 0.0))) }

  var dry = Flight(vec2(40.0, 48.0), 1.0, 7), wet = Flight(vec2(40.0, 48.0), 1.0, 7)
  while dry.height > 0 and dry.at.x < 150 { dry.step(air, 0.0, 7) }
  while wet.height > 0 { wet.step(air, 1.0, 7) }
  expect 40 < wet.at.x < dry.at.x - 3
}

test "a low leaf is stopped by a wall or a fence, however fast it's going" (seed: u8) {
  air = Air(Plan([fixture(each(:stonework, :pickets), 30, 1, 1, 46)]))
  speed = each(F32(120), 160, 400)
  var flight = Flight(vec2(57.0, 48.0), 3.0, seed)
  for _ in 0..20 {
    flight.velocity = vec2(speed, 0.0)
    flight.step(air, 0.0, seed)
    expect flight.at.x < 60
  }
}

test "a leaf that's going too fast isn't stopped on open lawn" (seed: u8) {
  var flight = Flight(vec2(57.5, 48.0), 3.0, seed)
  flight.velocity = vec2(400.0, -400.0)
  flight.step(Air(Plan([])), 0.0, seed)
  expect flight.at == vec2(59.5, 46.0)
}

test "a leaf from a tree goes over a wall" (seed: u8) {
  air = Air(Plan([fixture(:stonework, 30, 1, 1, 46)]))
  var flight = Flight(vec2(57.0, 48.0), 8.0, seed)
  for _ in 0..10 {
    flight.velocity = vec2(60.0, 0.0)
    flight.step(air, 0.0, seed)
  }

  expect flight.at.x > 62
}

test "a leaf that falls on a wall flutters off it" (seed: u8) {
  air = Air(Plan([fixture(:stonework, 30, 1, 1, 46)]))
  var flight = Flight(vec2(61.0, 48.0), 5.2, seed)
  for _ in 0..300 {
    if flight.height > 0 { flight.step(air, 0.0, seed) }
  }

  expect flight.height <= 0 and air.plan.is_lawn(grid.cell_at(flight.at))
}

fn lands_within_five_seconds(layout: Plan, at: Vec2, seed: Int) -> Bool {
  air = Air(layout)
  var flight = Flight(at, 5.2, seed)
  for _ in 0..300 {
    if flight.height > 0 { flight.step(air, 0.0, seed) }
  }

  flight.height <= 0 and layout.is_lawn(flight.cell())
}

test "a leaf that comes down on boards in the very middle of the yard is soon on the lawn" (
  seed: u16,
) {
  var layout = Plan(plan.fixtures())
  for y in [F32(48), 47, 51, 45][..each(1..=4)] {
    layout = layout.walled(Board(vec2(77, y), vec2(99, y)).patches)
  }

  expect lands_within_five_seconds(layout, vec2(88, 48), seed)
}

test "a leaf gets off boards that cross near the middle of the yard at any slant" (seed: u32) {
  var dice = Dice(seed), layout = Plan(plan.fixtures())
  for _ in 0..=dice.below(4) {
    (middle, half) = (vec2(88, 48) + dice.scatter(1), direction(dice.roll() * tau) * 15)
    layout = layout.walled(Board(middle - half, middle + half).patches)
  }

  for leaf in 0..20 {
    expect lands_within_five_seconds(layout, vec2(88, 48) + dice.scatter(5), leaf)
  }
}
