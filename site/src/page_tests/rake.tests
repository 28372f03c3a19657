// The rake, as it works and is drawn on the page.
import shading { vec2 }
import test_tabs { wait }
import ./colors { color_of, count_near, is_blanched, is_grass, is_steel }
import ./helpers { drag, look, open_yard, point_at }

with test_tabs

test "the 2 key takes up the rake, which leaves a green path behind it" {
  set_time_limit(10m)
  tab = open_yard()
  tab.press("2")
  expect tab.attribute("Rake", "aria-pressed") == "true"
  expect tab.is_visible("Drag to push leaves along. It shifts the wet ones too.")

  drag(tab, vec2(20, 52), vec2(62, 52))
  look(tab)
  expect count_near(tab, vec2(38, 52), is_grass) >= 7
  expect count_near(tab, vec2(38, 65), is_grass) <= 2
  expect is_steel(color_of(tab, vec2(60.5, 52)))
}

test "a press elsewhere, before the rake has been lifted, doesn't rake the lawn in between" {
  set_time_limit(10m)
  tab = open_yard()
  tab.click("Rake")
  point_at(tab, vec2(20, 52))
  tab.pointer_down()
  wait(400ms)
  tab.pointer_up()
  point_at(tab, vec2(70, 52))
  tab.pointer_down()
  wait(1500ms)
  look(tab)
  expect count_near(tab, vec2(38, 52), is_grass) <= 2
}

test "raking over a figure uncovers its pale shape, and the page says so" {
  set_time_limit(10m)
  tab = open_yard()
  tab.click("Rake")
  for y in [F32(36), 46, 56] {
    drag(tab, vec2(72, y), vec2(118, y))
    tab.pointer_up()
  }

  wait(1s)
  expect tab.is_visible("You've uncovered a pale ginkgo leaf. That's 1 of 5.")
  look(tab)
  expect count_near(tab, vec2(91, 44), is_blanched) >= 7
  expect count_near(tab, vec2(103, 55), is_blanched) == 0
}
