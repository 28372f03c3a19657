import ../rules/helpers { stand }

test "a board is drawn just over the lawn that it makes solid, and not on a wall that it crosses" {
  var yard = Yard(1)
  stand(edit yard, vec2(64.2, 51), vec2(64.2, 71))
  expect standing(yard.boards) == [
    Plank { from: vec2(65, 50), to: vec2(65, 60) },
    Plank { from: vec2(65, 62), to: vec2(65, 72) },
  ]
}

test "the outline shows what letting go would do" {
  var yard = Yard(1)
  stand(edit yard, vec2(85, 51), vec2(115, 51))
  (from, to, prospect) = each<(Vec2, Vec2, Prospect?)>(
    (vec2(85, 41), vec2(95, 41), :stands),
    (vec2(80, 85), vec2(98, 85), :refused),
    (vec2(155, 10), vec2(170, 10), :refused),
    (vec2(100, 53), vec2(101, 56), :taken_up),
    (vec2(100, 58), vec2(100, 58), none),
  )

  expect outline_of(Drag { from, to }, yard)?.prospect == prospect
}
