// The first minute of play, as README.md gives it.
import shading { vec2 }
import test_tabs { wait }
import ./helpers { drag, is_chosen, open_yard, point_at, press_in_yard, total_bagged }

with test_tabs

test "the bag, the rake and the blower each get leaves in, as README.md tells a newcomer" {
  set_time_limit(10m)
  tab = open_yard()
  middle = vec2(88, 48)
  wait(200ms)
  tab.press("3")
  press_in_yard(tab, middle)
  wait(2s)
  by_bag = total_bagged(tab)
  expect 100 < by_bag < 1000

  tab.press("2")
  drag(tab, middle - vec2(42, 0), middle)
  wait(2s)
  tab.pointer_up()
  by_rake = total_bagged(tab)
  expect by_rake > 4000

  tab.press("1")
  for cells_off in [F32(50), 16] {
    point_at(tab, middle + vec2(cells_off, 0))
    wait(1s)
  }

  before_blowing = total_bagged(tab)
  tab.pointer_down()
  wait(3s)
  tab.pointer_up()
  expect total_bagged(tab) > before_blowing + 200

  tab.press("4")
  expect is_chosen(tab, :watch)
}
