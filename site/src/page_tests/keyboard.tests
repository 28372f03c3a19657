// Playing by the keyboard alone. Who gets Space is tested in presses.tests.
import shading { vec2 }
import test_tabs { BrowserTab, css, wait }
import ../controls { Choice }
import ./colors { color_of, is_board, is_gardener_at }
import ./helpers {
  asks_before_reload, counts_of, hold_space, is_chosen, look, open_yard, phone, spare_boards,
}
import ./layout { expect_lawn_uncovered }

with test_tabs

test "the keyboard can get to the yard, and to every button and tip" {
  set_time_limit(10m)
  tab = open_yard()
  wait(200ms)
  var reached = Set<Text>()
  for _ in 0..tab.count(css("canvas, button, [data-tip]")) {
    tab.press("tab")
    if tab.count(css(":focus")) == 1 { reached.add(tab.name_of(css(":focus"))) }
  }

  expect reached.size == tab.count(css("canvas, button, [data-tip]"))
}

test "the keyboard alone can carry the bag to the sweetgum's leaves" {
  set_time_limit(10m)
  tab = open_yard()
  tab.press("3")
  tab.key_down("right")
  tab.key_down("space")
  wait(1500ms)
  tab.key_up("right")
  tab.key_up("space")
  wait(4s)
  expect counts_of(tab, "sweetgum")[2] > 300
}

// Holds Space, and goes about 18 cells east from where the gardener's hand is.
fn drag_by_keyboard(tab: BrowserTab) {
  tab.press("5")
  tab.key_down("space")
  tab.key_down("right")
  wait(400ms)
  tab.key_up("right")
}

test "the keyboard alone stands a board, which is drawn, and the browser asks before the page is left" {
  set_time_limit(10m)
  tab = open_yard()
  drag_by_keyboard(tab)
  tab.key_up("space")
  expect spare_boards(tab) == 3
  look(tab)
  expect is_board(color_of(tab, vec2(87, 64.5))) and not is_board(color_of(tab, vec2(108, 64.5)))
  expect asks_before_reload(tab)
}

test "a drag by the keyboard stands no board if the yard loses the focus" {
  set_time_limit(10m)
  tab = open_yard()
  drag_by_keyboard(tab)
  tab.focus(css(".tree-oak"))
  tab.key_up("space")
  expect spare_boards(tab) == 4
}

test "the keyboard alone jumps, the browser then asks, and on a phone nothing covers the lawn" {
  set_time_limit(10m)
  tab = open_yard()
  wait(200ms)
  tab.press("6")
  tab.press("space")
  wait(600ms)
  expect is_gardener_at(tab, vec2(84, 65))

  expect_lawn_uncovered(tab, 360, 740)
  expect tab.is_visible("Move with the arrow keys, and press Space to jump.")
  expect tab.is_visible("Press on a pile to leap in, and send it flying.")
  for box in Choice.all.map(one => tab.bounding_box(one.label)) {
    expect box.x >= 0.0 and box.x + box.width <= 360.0 and box.width >= 44.0
  }

  expect asks_before_reload(tab)
}

test "Space and the arrows are left to the browser while Ctrl or Alt is held" {
  set_time_limit(10m)
  tab = open_yard()
  wait(200ms)
  for key in ["4", "ctrl+space", "alt+space", "ctrl+right"] {
    tab.press(key)
    expect is_chosen(tab, :watch)
  }

  tab.press("right")
  expect is_chosen(tab, :blower) and not asks_before_reload(tab)
}

test "on a phone, where the yard is turned, the down arrow carries the bag east" {
  set_time_limit(10m)
  tab = open_yard(phone)
  tab.press("3")
  hold_space(tab, () => {
    tab.key_down("down")
    wait(1500ms)
    tab.key_up("down")
  })

  wait(4s)
  expect counts_of(tab, "sweetgum")[2] > 300 and counts_of(tab, "birch")[2] < 50
}
