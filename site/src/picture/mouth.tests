import shading { vec2 }

fn mouth_at(at: Vec2, raised: F32) -> Mouth { Mouth.of(Plan(plan.fixtures()), Bag { at, raised }) }

test "against the long wall, the bag and what's in it keep to the side that it takes from" {
  (y, south) = each((F32(62.01), F32(1)), (F32(59.99), F32(-1)))
  mouth = mouth_at(vec2(64, y), 0)
  for k in 0..100 {
    offset = direction(F32(k)) * (F32(k) * 0.055)
    if offset.y.abs() > 0.2 { expect (mouth.outside(offset) < 0) == (offset.y * south > 0) }
    expect mouth.squash(mouth.heart(), offset).y * south > 0
  }
}

test "the bag is round on open lawn, and while it's carried over a wall" {
  mouth = each(mouth_at(vec2(88, 48), 0), mouth_at(vec2(64, 61), 1))
  for k in 0..20 {
    offset = direction(F32(k)) * 4
    expect mouth.outside(offset * 2) < 0
    expect (mouth.squash(mouth.heart(), offset) - offset).length() < 0.01
  }
}
