import ./helpers { walled_garden }
import ./plan { Fixture, fixture }

fn air_among(built: [Fixture]) -> Air { Air(Plan(built)) }

fn velocity_at(air: Air, x: F32, y: F32) -> Vec2 { air.wind(grid.patch_at(vec2(x, y))).velocity() }

// Runs a fan that points east for a second.
fn fan_from(edit air: Air, x: F32, y: F32) {
  for _ in 0..60 {
    grid.each_cell_near(
      vec2(x, y),
      2.5,
      cell => air.fan(grid.patch_of(cell), Wind.of(vec2(100.0, 0.0))),
    )
    air.step(Wind {})
  }
}

fn after_breeze(built: [Fixture]) -> Air {
  var air = air_among(built)
  for _ in 0..240 { air.step(Wind.of(vec2(30.0, 0.0))) }
  air
}

test "a fan makes a narrow jet, which dies away when it stops" {
  var air = air_among([])
  fan_from(edit air, 40.0, 48.0)
  expect velocity_at(air, 62.0, 48.0).x > 30.0
  expect velocity_at(air, 62.0, 68.0).length() < 8.0

  for _ in 0..240 { air.step(Wind {}) }
  expect every patch in 0..patch_count { air.wind(patch).speed() < 4 }
}

test "a jet that meets a wall goes along it and around its ends" {
  var air = air_among([fixture(:stonework, 28, 19, 1, 10)])
  fan_from(edit air, 40.0, 48.0)
  expect velocity_at(air, 55.0, 40.0).y < -15.0 and velocity_at(air, 55.0, 56.0).y > 15.0
  expect velocity_at(air, 59.0, 48.0).length() < 4.0
}

test "a breeze crosses the lawn, is slowed by a fence, and leaves a lee behind a wall" {
  open = velocity_at(after_breeze([]), 84.0, 48.0)
  fenced = velocity_at(after_breeze([fixture(:pickets, 40, 14, 1, 20)]), 84.0, 48.0)
  walled = velocity_at(after_breeze([fixture(:stonework, 40, 14, 1, 20)]), 84.0, 48.0)
  expect open.x > 25.0 and open.y.abs() < 2.0
  expect open.x * 0.2 < fenced.x < open.x * 0.8
  expect walled.length() < open.x * 0.15
}

test "the air in a walled garden stays still through a gale, unless a gap is left" {
  has_gap = each(false, true)
  var air = Air(walled_garden(31, 21, has_posts: true, gap: if has_gap { 2 } else { 0 }))
  for _ in 0..60 { air.step(Wind.of(vec2(60.0, 20.0))) }
  fan_from(edit air, 55.0, 48.0)
  expect (air.wind(grid.patch_at(vec2(71.0, 51.0))) == Wind {}) == not has_gap
}
