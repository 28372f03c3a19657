import math { tau }
import shading { direction, vec2 }
import ./dice { Dice }

fn with_up(standing: List<Board>) -> Boards { Boards { site: Plan(plan.fixtures()), standing } }

test "a drag of under 4 cells is a tap, and one of over 30 is cut off" {
  start = vec2(85, 51)
  expect Drag { from: start, to: start }.board() is none
  expect Drag { from: start, to: vec2(88.99, 51) }.board() is none
  expect Drag { from: start, to: vec2(89, 51) }.board()?.to == vec2(89, 51)
  expect Drag { from: start, to: vec2(145, 51) }.board()?.to == vec2(115, 51)
  expect (Board(start, vec2(55, 11)).to - vec2(67, 27)).length() < 0.001
}

test "a board is as thick as a wall" {
  layout = with_up([Board(vec2(85, 51), vec2(115, 51))]).plan()
  grid.each_cell_near(vec2(100, 51), 19, cell => {
    at = grid.center(cell)
    expect layout.is_wall(grid.patch_of(cell)) == (84 < at.x < 116 and 50 < at.y < 52)
  })
}

fn distance_to(board: Board, point: Vec2) -> F32 {
  span = board.to - board.from
  along = ((point - board.from).dot(span) / span.length_squared()).clamp(0, 1)
  (board.from + span * along - point).length()
}

test "at any slant, a board walls off the lawn on its line, and changes nothing else" (seed: u32) {
  var dice = Dice(seed)

  // It may begin or end outside the yard.
  from = vec2(dice.between(-10, 186), dice.between(-10, 106))
  board = Board(from, from + direction(dice.roll() * tau) * dice.between(4, 40))
  all = with_up([board])
  layout = all.plan()
  for k in 0..=300 {
    expect not layout.is_lawn(grid.cell_at(board.from.mix(board.to, F32(k) / 300)))
  }

  for patch in 0..patch_count {
    if layout.ground(patch) == all.site.ground(patch) { continue }
    expect all.site.ground(patch) == :lawn and layout.is_wall(patch)
    expect distance_to(board, grid.center(grid.cells_of(patch)[0]) + vec2(0.5, 0.5)) < 1.42
  }
}

test "a tap finds the nearest board within 3 cells, where it stands on the lawn" {
  all = with_up([
    Board(vec2(85, 51), vec2(115, 51)),
    Board(vec2(85, 47), vec2(115, 47)),
    Board(vec2(161, 5), vec2(161, 30)),
  ])

  expect all.tapped(vec2(100, 54.9)) == 0 and all.tapped(vec2(100, 55.1)) is none
  expect all.tapped(vec2(100, 49.2)) == 0 and all.tapped(vec2(100, 48.8)) == 1
  expect all.tapped(vec2(161, 18)) == 2 and all.tapped(vec2(161, 10)) is none
  expect with_up([]).tapped(vec2(100, 51)) is none
}
