import shading { vec2 }
import ./boards { Board }
import ./dice { Dice }
import ./gardener { Request }
import ./grip
import ./helpers { lying_where, run_steps, stand, stand_round, take_offs_during }
import ./pens { expect_calm_opening }
import ./yard { Yard, empty_yard, gardener_of }

test "right up against the outer fence, the gardener blows from 5 cells back" {
  var yard = Yard(1)
  gardener_of(edit yard) = Gardener(vec2(6, 30), vec2(-1, 0))
  blowing = Request { at: vec2(4.8, 30), is_pressed: true }
  lying = lying_where(yard, _ => true)
  expect take_offs_during(edit yard, lying, 2 * 60, blowing) >= 50
  expect stance_to_blow(yard.air.plan, yard.gardener).at == vec2(11, 30)
  expect yard.gardener.at == vec2(6, 30)
}

// The boards meet at (83, 51), and this is whether a point is north of both.
fn is_north_of_v(point: Vec2) -> Bool { point.y < 51 - (point.x - 83).clamp(0, 22) * 18 / 22 }

test "from the crook of a narrow V, the blower blows the open lawn that's pointed at" {
  set_time_limit(10m)
  (at, pointer) = each((vec2(91, 49), vec2(91, 38)), (vec2(91, 47), vec2(91, 36)))
  var yard = Yard(1)
  gardener_of(edit yard) = Gardener(at, vec2(0, -1))
  for y in [F32(33), 45] { stand(edit yard, vec2(83, 51), vec2(105, y)) }
  north = lying_where(yard, is_north_of_v)
  blowing = Request { at: pointer, is_pressed: true }
  expect take_offs_during(edit yard, north, 3 * 60, blowing) >= 250

  run_steps(edit yard, 10 * 60)
  expect_calm_opening(edit yard, vec2(101, 35))
}

// The fastest wind on the lawn that suits, after the gardener has come to the pointer and blown for
// half a second.
fn wind_from_blowing(take yard: Yard, from: Vec2, pointer: Vec2, suits: fn(Vec2) -> Bool) -> Int {
  gardener_of(edit yard) = Gardener(from, vec2(0, 1))
  for _ in 0..90 { gardener_of(edit yard).step(Request { at: pointer }) }
  run_steps(edit yard, 30, Request { at: pointer, is_pressed: true })
  var fastest = 0
  grid.each_cell_near(pointer, 30, cell => {
    if yard.leaves.plan.is_lawn(cell) and suits(grid.center(cell)) {
      fastest = max(fastest, yard.air.wind(grid.patch_of(cell)).speed())
    }
  })

  fastest
}

// Up to four boards cross close together, in the open or by a wall, the shed, the fence or a trunk.
fn crowd_boards(edit yard: Yard, edit dice: Dice) -> Vec2 {
  places = [vec2(110, 48), vec2(110, 48), vec2(54, 60), vec2(148, 20), vec2(6, 6), vec2(28, 24)]
  middle = places[dice.below(places.size)]
  for _ in 0..=dice.below(4) {
    (through, way) = (middle + dice.scatter(2.5), direction(dice.roll() * tau))
    _ = yard.put_up(Board(through - way * dice.between(0, 15), through + way * 15))
  }

  middle
}

test "however the boards stand, the blower blows hard enough to lift dry leaves" (seed: u32) {
  set_time_limit(10m)
  var dice = Dice(seed), yard = empty_yard()
  middle = crowd_boards(edit yard, edit dice)
  for _ in 0..8 {
    (from, pointer) = (middle + dice.scatter(3), middle + dice.scatter(6))
    if not yard.leaves.plan.is_lawn(grid.cell_at(pointer)) { continue }
    expect wind_from_blowing(yard, from, pointer, _ => true) > grip.dry_hold + 5
  }
}

test "from in or on any narrow V, the blower blows the side that's pointed at" (seed: u32) {
  set_time_limit(10m)
  var dice = Dice(seed), yard = empty_yard()
  (point, way) = (vec2(110, 56) + dice.scatter(1), direction(dice.roll() * tau))
  (aside, length, width) = (way.perpendicular(), dice.between(8, 16), dice.between(1, 4))

  // The boards are no more than 4 cells apart where the gardener stands.
  stand(edit yard, point, point + way * 30)
  stand(edit yard, point, point + (way * length - aside * width) * 8)
  from = point + way * length - aside * dice.between(0, width)
  pointer = point + way * length + aside * dice.between(5, 7)
  if not yard.leaves.plan.is_lawn(grid.cell_at(pointer)) { return }
  expect wind_from_blowing(yard, from, pointer, place => (place - point).dot(aside) > 0) >= 60
}

test "the blower works inside a pen of 4 cells by 6, from in it or from its boards" (seed: u32) {
  var dice = Dice(seed), yard = empty_yard()
  stand_round(edit yard, [vec2(99, 39), vec2(105, 39), vec2(105, 47), vec2(99, 47)])
  from = vec2(dice.between(98, 106), dice.between(38, 48))
  pointer = vec2(dice.between(100, 104), dice.between(40, 46))
  wind = wind_from_blowing(yard, from, pointer, place => 100 < place.x < 104 and 40 < place.y < 46)
  expect wind > grip.dry_hold
}

test "from a crook outside a pen, the gardener steps back to blow, and the pen stays calm" {
  var yard = empty_yard()
  for (from, to) in [(vec2(51, 79), vec2(77, 79)), (vec2(77, 79), vec2(77, 61))] {
    stand(edit yard, from, to)
  }

  // The pen is against the long wall, and these shut in one patch beside its east board.
  stand(edit yard, vec2(77, 66.2), vec2(81.9, 68.2))
  stand(edit yard, vec2(77, 71), vec2(85, 71))
  (crook, pointer) = (vec2(79, 69), vec2(68, 69))
  expect yard.leaves.plan.is_lawn(grid.cell_at(crook))
  expect wind_from_blowing(yard, crook, pointer, place => place.x > 78) > 30
  expect wind_from_blowing(yard, crook, pointer, place => 52 < place.x < 76 and 62 < place.y < 78)
    == 0
}

test "a square corner of open lawn is the tightest place that isn't a scrap" {
  var yard = empty_yard()
  corner = vec2(5, 5)
  expect spread_from(yard.air.plan, [grid.patch_at(corner)]) == corner_spread
  expect not is_in_scrap(yard.air.plan, corner)

  stand(edit yard, vec2(11, 3), vec2(11, 15))
  expect is_in_scrap(yard.air.plan, corner)
}
