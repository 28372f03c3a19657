// Standing boards, taking them up, and how they look on the page.
import shading { Vec2, vec2 }
import test_tabs { BrowserTab, becomes_true, css, wait }
import ./colors { count_along, is_black, is_board, is_red }
import ./helpers { board_in_diamond, flick, look, on_screen, open_yard, point_at, spare_boards }

with test_tabs

test "a drag stands a board, a tap close by takes it up, and the page counts the spare ones" {
  set_time_limit(10m)
  tab = open_yard()
  tab.click("Boards")
  expect spare_boards(tab) == 4
  flick(tab, vec2(85, 51), vec2(145, 51))
  expect spare_boards(tab) == 3
  expect tab.is_visible("Drag to stand a board. Tap one to take it up. You have 3 spare.")

  for miss in [vec2(100, 58), vec2(122, 51)] { flick(tab, miss, miss) }
  expect spare_boards(tab) == 3
  flick(tab, vec2(100, 53), vec2(100, 53))
  expect spare_boards(tab) == 4 and tab.count(css(".toast")) == 0
}

fn expect_refused(tab: BrowserTab, from: Vec2, to: Vec2, reason: Str) {
  before = spare_boards(tab)
  expect not tab.is_visible(reason)
  flick(tab, from, to)
  expect spare_boards(tab) == before and tab.is_visible(reason)
}

test "the page says why a board is refused" {
  set_time_limit(10m)
  tab = open_yard()
  tab.click("Boards")
  expect_refused(tab, vec2(70, 69), vec2(84, 69), "The hedgehog is in the way.")
  expect_refused(tab, vec2(155, 10), vec2(170, 10), "A board has to stand on the lawn.")
  expect_refused(tab, vec2(80, 85), vec2(98, 85), "The bag is in the way.")

  // These shut in a few leaves against the long wall.
  flick(tab, vec2(57, 57), vec2(73, 57))
  for x in [F32(57), 73] { flick(tab, vec2(x, 55), vec2(x, 61)) }
  expect_refused(tab, vec2(59, 59), vec2(71, 59), "The leaves there have nowhere to go.")

  flick(tab, vec2(20, 41), vec2(40, 41))
  expect spare_boards(tab) == 0
  expect_refused(tab, vec2(20, 51), vec2(40, 51), "No board is spare. Tap one to take it up.")
}

table Interruption | leaves_spare: Int {
  same_choice      | 3
  rake             | 4
  rake_and_back    | 4
  watch            | 4
  escape           | 4
  lost_touch       | 4
}

test "a drag that's cancelled, or ended by another choice, stands no board" {
  set_time_limit(10m)
  tab = open_yard(has_touch: true)
  for interruption in Interruption.all.reversed() {
    tab.press("5")
    ((x, y), (far_x, far_y)) = (on_screen(vec2(85, 41)), on_screen(vec2(105, 41)))
    tab.finger_down(css("canvas"), x, y)
    tab.finger_move(css("canvas"), far_x, far_y)
    match interruption {
      :same_choice => tab.press("5")
      :rake => tab.press("2")
      :rake_and_back => for key in ["2", "5"] { tab.press(key) }
      :watch => tab.press("4")
      :escape => tab.press("escape")
      :lost_touch => tab.cancel_touch()
    }

    if interruption != :lost_touch { tab.finger_up() }
    tab.press("1")
    expect spare_boards(tab) == interruption.leaves_spare
  }
}

test "a board shows under a tree, and is gone once it's taken up" {
  set_time_limit(10m)
  tab = open_yard()
  tab.click("Boards")
  flick(tab, vec2(14, 15), vec2(42, 15))
  point_at(tab, vec2(84, 60))
  wait(500ms)
  look(tab)
  expect count_along(tab, vec2(22, 14.5), is_board) >= 11

  flick(tab, vec2(28, 15), vec2(28, 15))
  wait(134ms)
  look(tab)
  expect count_along(tab, vec2(22, 14.5), is_board) == 0
}

test "a board's outline is blue while it's marked out, and striped if it would be refused" {
  set_time_limit(10m)
  tab = open_yard()
  tab.click("Boards")
  point_at(tab, vec2(60, 85))
  tab.pointer_down()
  point_at(tab, vec2(80, 85))
  look(tab)
  expect count_along(tab, vec2(62, 85), color => color.b > 150) == 12

  point_at(tab, vec2(98, 85))
  look(tab)
  expect count_along(tab, vec2(62, 85), is_red) >= 3
    and count_along(tab, vec2(62, 85), is_black) >= 3
}

test "on Watch, the gardener takes up the boards" {
  set_time_limit(10m)
  tab = open_yard()
  board_in_diamond(tab)
  tab.click("Watch")
  expect becomes_true(3s, () => tab.texts(css(".spare")) == ["4"])
}
