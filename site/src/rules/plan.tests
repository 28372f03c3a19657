test "the lawn is fenced off from the countryside" {
  plan = Plan(fixtures())
  for cell in 0..grid.cell_count {
    if not plan.is_lawn(cell) { continue }
    for (east, south) in [(1, 0), (-1, 0), (0, 1), (0, -1)] {
      expect plan.ground(grid.patch_of(grid.beside(cell, east, south))) != :countryside
    }
  }
}

test "a fixture covers just the cells of its rectangle" {
  wall = fixture(:stonework, 10, 20, 3, 1)
  plan = Plan([wall])
  expect wall.center() == vec2(23.0, 41.0) and wall.size() == vec2(6.0, 2.0)
  expect not plan.is_lawn(grid.cell(20, 40)) and not plan.is_lawn(grid.cell(25, 41))
  expect plan.is_lawn(grid.cell(19, 40)) and plan.is_lawn(grid.cell(26, 41))
  expect plan.is_lawn(grid.cell(20, 39)) and plan.is_lawn(grid.cell(25, 42))
}

test "a line is stopped by a wall, and not by a fence" {
  plan = Plan([fixture(:stonework, 10, 10, 1, 5), fixture(:pickets, 20, 10, 1, 5)])
  expect not plan.is_clear(vec2(15.0, 25.0), vec2(25.0, 25.0))
  expect plan.is_clear(vec2(35.0, 25.0), vec2(45.0, 25.0))
}

test "a line is stopped by the very corner of a wall, and by two that only touch" {
  plan = Plan([fixture(:stonework, 10, 10, 1, 1), fixture(:stonework, 11, 11, 1, 1)])
  expect not plan.is_clear(vec2(17, 23.1), vec2(23.1, 17))
  expect plan.is_clear(vec2(17, 22.9), vec2(22.9, 17))
  expect not plan.is_clear(vec2(20.9, 23.1), vec2(23.1, 20.9))
}

test "a leaf has a way to any neighboring patch of open lawn, and no farther" {
  plan = Plan([])
  for to in 0..grid.cell_count {
    is_near = 58 <= to % grid.columns < 64 and 38 <= to / grid.columns < 44
    expect plan.has_way(grid.cell(60, 41), to) == is_near
  }
}

test "a leaf has a way round one corner, but not between two" {
  (first, second) = (fixture(:stonework, 10, 10, 1, 1), fixture(:pickets, 11, 11, 1, 1))
  (from, to) = (grid.cell(21, 22), grid.cell(22, 21))
  expect Plan([first]).has_way(from, to) and Plan([second]).has_way(from, to)
  expect not Plan([first, second]).has_way(from, to) and not Plan([first, second]).has_way(to, from)
}

test "the stonework, the shed and the trunks are solid, and the pickets let air through" {
  plan = Plan(fixtures())
  (x, y, ground) = each(
    (64, 61, Ground.wall),
    (51, 70, Ground.wall),
    (101, 15, Ground.wall),
    (160, 10, Ground.wall),
    (28, 24, Ground.wall),
    (129, 80, Ground.fence),
    (2, 50, Ground.fence),
    (88, 48, Ground.lawn),
  )

  expect plan.ground(grid.patch_of(grid.cell(x, y))) == ground
}
