import ./plan { Plan }

fn after(seconds: Int) -> Gusts {
  var gusts = Gusts { number: 0 }
  for _ in 0..seconds * 4 { gusts.step(0.25) }
  gusts
}

test "a gust comes when the countdown ends, and the next is from the other side" {
  expect after(44).seconds_left() == 1 and after(44).wind().length() < 3
  expect after(49).seconds_left() == 0 and after(49).wind().length() > 20
  expect after(57).seconds_left() == 44 and after(57).wind().length() < 3
  expect direction(after(49).angle()).x > 0 > direction(after(105).angle()).x
}

test "the whirlwind turns the air around its eye" {
  gusts = after(50)
  var air = Air(Plan([]))
  for _ in 0..20 {
    gusts.whirl(edit air)
    air.step(Wind {})
  }

  for offset in [vec2(6, 0), vec2(0, 6), vec2(-6, 0), vec2(0, -6)] {
    expect offset.cross(air.wind(grid.patch_at(gusts.eye() + offset)).velocity()) > 6 * 25
  }
}
