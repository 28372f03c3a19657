// The bag, as it's carried, filled and drawn on the page.
import shading { vec2 }
import test_tabs { css, wait }
import ../picture/sacks
import ./colors { color_of, count_near, is_burlap, is_grass, is_red, is_stone }
import ./helpers {
  counts_of, drag, look, number_in, open_yard, point_at, press_in_yard, total_bagged,
}

with test_tabs

test "leaves that are bagged are counted for their tree, and a full bag goes out to the lane" {
  set_time_limit(10m)
  tab = open_yard()
  tab.click("Bag")
  expect tab.is_visible(
    "Press to carry the bag. It takes strays at once, but a pile is slow unless herded in."
  )
  press_in_yard(tab, vec2(140, 78))
  tab.click("Rake")
  for y in [F32(86), 74] {
    drag(tab, vec2(170, y), vec2(143, 78))
    wait(1500ms)
    tab.pointer_up()
  }

  total = tab.texts(css(".total"))[0]
  expect total.ends_with(" of 100,000 bagged") and 4000 < number_in(total) < 8000
  [hanging, in_yard, bagged] = counts_of(tab, "sweetgum") else panic("a tree has three counts")
  expect 1500 < hanging <= 1600 and bagged > 4000 and hanging + in_yard + bagged == 20_000

  wait(1500ms)
  look(tab)
  expect is_burlap(color_of(tab, vec2(134.2, 77)))
  expect count_near(tab, vec2(140, 78), is_red) >= 6
  expect is_burlap(color_of(tab, sacks.place_in_lane(0) - vec2(1.4, 0.8)))
  expect not is_burlap(color_of(tab, sacks.place_in_lane(1) - vec2(1.4, 0.8)))
}

test "a bag that's let go on the shed is drawn on the lawn south of it, and takes the leaves there" {
  set_time_limit(10m)
  tab = open_yard()
  tab.click("Bag")
  point_at(tab, vec2(162, 10))
  tab.pointer_down()
  wait(1s)
  look(tab)
  expect is_burlap(color_of(tab, vec2(162, 3.6))) and not is_burlap(color_of(tab, vec2(162, 25.6)))
  before = total_bagged(tab)

  tab.pointer_up()
  wait(1s)
  look(tab)
  expect is_burlap(color_of(tab, vec2(162, 25.6))) and not is_burlap(color_of(tab, vec2(162, 3.6)))
  expect total_bagged(tab) > before
}

test "a bag that has slid off the long wall is drawn only on the side that it takes from" {
  set_time_limit(10m)
  tab = open_yard()
  tab.click("Bag")
  look(tab)
  grass_beyond = count_near(tab, vec2(68, 57.5), is_grass)
  point_at(tab, vec2(68, 61.6))
  tab.pointer_down()
  wait(1s)
  tab.pointer_up()
  wait(1s)
  look(tab)
  expect is_burlap(color_of(tab, vec2(68, 67.6))) and is_burlap(color_of(tab, vec2(70, 62.7)))
  expect count_near(tab, vec2(68, 60.7), is_stone) >= 5
  expect count_near(tab, vec2(68, 57.5), is_grass) == grass_beyond > 0
}
