// The blower, as it works and is drawn on the page.
import shading { Vec2, direction, vec2 }
import test_tabs { BrowserTab, wait }
import ../picture/lanterns
import ./colors { color_of, count_near, is_bare, is_blue, is_straw, is_teal, is_yellow }
import ./helpers { flick, look, open_yard, point_at }

with test_tabs

test "the gardener goes to the pointer, and holding it down blows the leaves off the grass" {
  set_time_limit(10m)
  tab = open_yard()
  point_at(tab, vec2(84, 44))
  wait(1s)
  look(tab)
  expect is_straw(color_of(tab, vec2(84, 55))) and is_blue(color_of(tab, vec2(86.6, 55)))
  expect count_near(tab, vec2(84, 42), is_bare) <= 2

  tab.pointer_down()
  wait(2s)
  tab.pointer_up()
  wait(1s)
  look(tab)
  expect count_near(tab, vec2(84, 42), is_bare) >= 7
}

// A lantern is drawn over the leaves on the ground, and under those in the air.
fn leaves_over_lantern(tab: BrowserTab) -> Int {
  List
    .filled_by(12, k => lanterns.places[1] + direction(F32(k) * 0.52) * 1.7)
    .count(point => is_yellow(color_of(tab, point)))
}

test "leaves that are blown past a lantern are seen flying over it" {
  set_time_limit(10m)
  tab = open_yard()
  for place in [vec2(70, 40), vec2(88, 32)] {
    point_at(tab, place)
    wait(600ms)
  }

  look(tab)
  expect leaves_over_lantern(tab) == 0

  tab.pointer_down()
  wait(1s)
  look(tab)
  expect leaves_over_lantern(tab) >= 4
}

test "a gardener who has stopped on the long wall blows the leaves beyond it off the grass" {
  set_time_limit(10m)
  tab = open_yard()
  point_at(tab, vec2(56, 54))
  wait(1s)
  look(tab)
  expect is_straw(color_of(tab, vec2(64.6, 60.8)))
  expect count_near(tab, vec2(55, 53), is_bare) <= 2

  tab.pointer_down()
  wait(3s)
  tab.pointer_up()
  wait(1s)
  look(tab)
  expect count_near(tab, vec2(55, 53), is_bare) >= 7
}

// How many of ten points on a line at 64 east show the white tip of the nozzle.
fn nozzle_tips(tab: BrowserTab, from_y: F32, to_y: F32) -> Int {
  List.filled_by(10, k => vec2(64, shading.mix(from_y, to_y, F32(k) / 9))).count(point => {
    color = color_of(tab, point)
    min(min(color.r, color.g), color.b) > 190
  })
}

test "the nozzle is drawn short of a wall that the gardener is close to, and not beyond it" {
  set_time_limit(10m)
  tab = open_yard()
  for place in [vec2(53, 76), vec2(64, 56)] {
    point_at(tab, place)
    wait(1s)
  }

  look(tab)
  expect is_straw(color_of(tab, vec2(64, 67)))
  expect nozzle_tips(tab, 62.8, 64) > 0

  point_at(tab, vec2(64, 53))
  wait(1s)
  look(tab)
  expect is_straw(color_of(tab, vec2(64, 64)))
  expect nozzle_tips(tab, 56.5, 59.3) == 0
}

// Whether the blower's motor shows anywhere near this point.
fn is_blower_near(tab: BrowserTab, point: Vec2) -> Bool {
  List
    .filled_by(48, k => point + direction(F32(k) * 0.39) * (2.3 + F32(k / 16) * 0.6))
    .any(near => is_teal(color_of(tab, near)))
}

test "the blower is drawn however close the gardener is to a wall" {
  set_time_limit(40m)
  tab = open_yard()
  for place in [vec2(53, 76), vec2(64, 60)] {
    point_at(tab, place)
    wait(1s)
  }

  for y in [F32(68), 67, 66, 65, 64, 62.5] {
    point_at(tab, vec2(64, y - 11))
    wait(400ms)
    look(tab)
    expect is_straw(color_of(tab, vec2(63.4, y))) and is_blower_near(tab, vec2(64, y))
  }
}

test "in the crook of a narrow V the blower is drawn, and clears the lawn beyond" {
  set_time_limit(10m)
  tab = open_yard()
  tab.click("Boards")
  for y in [F32(33), 45] { flick(tab, vec2(83, 51), vec2(105, y)) }
  tab.click("Blower")
  for place in [vec2(102, 76), vec2(91, 36)] {
    point_at(tab, place)
    wait(1s)
  }

  look(tab)
  expect is_straw(color_of(tab, vec2(91, 47))) and is_blower_near(tab, vec2(91, 47))
  expect count_near(tab, vec2(90, 34), is_bare) <= 2

  tab.pointer_down()
  wait(3s)
  look(tab)
  expect is_straw(color_of(tab, vec2(91, 44.5))) and is_blower_near(tab, vec2(91, 45))

  tab.pointer_up()
  wait(1s)
  look(tab)
  expect count_near(tab, vec2(90, 34), is_bare) >= 7
}
