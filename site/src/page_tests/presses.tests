// What begins, steers and ends a press, and whether Space goes to the yard or to a button.
import shading { vec2 }
import test_tabs { BrowserTab, css, wait }
import ../controls { Choice }
import ../rules/dice { Dice }
import ../rules/trees
import ./colors { color_of, count_near, is_bare, is_gardener_at }
import ./helpers {
  asks_before_reload, counts_of, flick, hold_space, is_chosen, look, on_screen, open_yard, point_at,
  spare_boards,
}

with test_tabs

test "Space jumps after a click on Jump" {
  set_time_limit(10m)
  tab = open_yard()
  tab.click("Jump")
  point_at(tab, vec2(100, 40))
  tab.press("space")
  wait(600ms)
  expect is_gardener_at(tab, vec2(100, 40)) and asks_before_reload(tab)
}

test "Space works the rake after the 2 key on a fresh page" {
  set_time_limit(10m)
  tab = open_yard()
  point_at(tab, vec2(100, 40))
  tab.press("2")
  hold_space(tab, () => {
    tab.key_down("left")
    wait(600ms)
    tab.key_up("left")
    wait(600ms)
  })

  look(tab)
  expect count_near(tab, vec2(91, 40), is_bare) >= 7 and asks_before_reload(tab)
}

test "Space that's held before any arrow carries the bag" {
  set_time_limit(10m)
  tab = open_yard()
  tab.press("3")
  hold_space(tab, () => {
    tab.key_down("right")
    wait(1500ms)
    tab.key_up("right")
  })

  wait(4s)
  expect counts_of(tab, "sweetgum")[2] > 300 and asks_before_reload(tab)
}

test "Space blows after a click on Watch and the 1 key, and doesn't choose Watch again" {
  set_time_limit(10m)
  tab = open_yard()
  tab.click("Watch")
  tab.press("1")
  point_at(tab, vec2(100, 50))
  wait(600ms)
  look(tab)
  bare = count_near(tab, vec2(100, 50), is_bare)

  hold_space(tab, () => wait(500ms))
  wait(1s)
  look(tab)
  expect is_chosen(tab, :blower) and count_near(tab, vec2(100, 50), is_bare) >= bare + 3
}

fn tab_to(tab: BrowserTab, target: Str) {
  for _ in 0..30 {
    tab.press("tab")
    if tab.is_focused(target) { return }
  }

  panic("Tab never gets to {target}")
}

test "Space presses a button that was moved to with Tab, and isn't a press in the yard" {
  set_time_limit(10m)
  tab = open_yard()
  wait(200ms)
  tab_to(tab, "Rake")
  hold_space(tab, () => wait(200ms))
  expect is_chosen(tab, :rake) and tab.is_focused("Rake") and not asks_before_reload(tab)
}

type Move =
  | click(Choice)
  | tap(Choice)
  | number(Choice)
  | tab_to_bar
  | click_bar
  | arrow
  | point
  | tap_yard

fn make_move(tab: BrowserTab, move: Move) {
  match move {
    :click(choice) => tab.click(choice.label)
    :tap(choice) => tab.tap(choice.label)
    :number(choice) => tab.press("{Int(choice) + 1}")
    :tab_to_bar => tab_to(tab, css(".tree-oak"))
    :click_bar => tab.click(css(".tree-oak"))
    :arrow => tab.press("up")
    :point => for x in [F32(100), 101] { point_at(tab, vec2(x, 40)) }
    :tap_yard => tab.tap(css("canvas"))
  }
}

// The buttons are clicked without moving the focus. So a press in the yard takes over from Watch
// with the rake, where a press on a button chooses that button.
fn choice_after_space(tab: BrowserTab, key: Str = "space") -> Choice? {
  for label in ["Rake", "Watch"] { tab.fire_event(label, "click") }
  tab.press(key)
  Choice.all.first_where(choice => is_chosen(tab, choice))
}

test "whatever was done last, Space is a press in the yard, unless that was to Tab to a button" {
  set_time_limit(40m)
  tab = open_yard(has_touch: true)
  wait(200ms)
  expect choice_after_space(tab) == :rake
  expect choice_after_space(tab, key: "shift+space") == :rake

  var moves: List<Move> = [:tab_to_bar, :click_bar, :arrow, :point, :tap_yard]
  for choice in Choice.all { moves += [:click(choice), :tap(choice), :number(choice)] }
  for move in moves {
    make_move(tab, move)
    expect (move, choice_after_space(tab)) == (move, some(:rake))

    tab_to(tab, "Boards")
    for _ in 0..2 { expect choice_after_space(tab) == :boards }
    make_move(tab, move)
    expect (move, choice_after_space(tab)) == (move, some(:rake))
  }
}

test "the mouse steers while Space is held, to draw a board beside another and to rake" {
  set_time_limit(10m)
  tab = open_yard()
  tab.press("5")
  flick(tab, vec2(88, 40), vec2(88, 56))
  point_at(tab, vec2(90, 48))
  hold_space(tab, () => point_at(tab, vec2(112, 48)))
  expect spare_boards(tab) == 2

  tab.press("2")
  point_at(tab, vec2(20, 52))
  hold_space(tab, () => {
    wait(400ms)
    point_at(tab, vec2(62, 52))
    wait(2s)
  })

  look(tab)
  expect [F32(32), 38, 50].all(x => count_near(tab, vec2(x, 52), is_bare) >= 7)
}

type Presser = mouse | space

fn set_down(tab: BrowserTab, presser: Presser, is_down: Bool) {
  match presser {
    :mouse => if is_down { tab.pointer_down() } else { tab.pointer_up() }
    :space => if is_down { tab.key_down("space") } else { tab.key_up("space") }
  }
}

// What may happen in the middle of a press.
type Meanwhile =
  | mouse_moves
  | arrow
  | other_presser
  | other_presser_on_button
  | finger
  | over_button

fn go_on_with_press(tab: BrowserTab, presser: Presser, what: Meanwhile, edit dice: Dice) {
  other = if presser == :mouse { Presser.space } else { :mouse }
  place = vec2(dice.between(20, 140), dice.between(20, 56))
  match what {
    :mouse_moves => point_at(tab, place)
    :arrow => {
      tab.key_down("left")
      wait(134ms)
      tab.key_up("left")
    }

    :other_presser => for is_down in [true, false] { set_down(tab, other, is_down) }
    :other_presser_on_button => {
      tab.hover(css("[aria-pressed=true]"))
      for is_down in [true, false] { set_down(tab, other, is_down) }
    }

    :finger => {
      (x, y) = on_screen(place)
      tab.finger_down(css("canvas"), x, y)
      tab.finger_move(css("canvas"), x + 30.0, y)
      tab.finger_up()
    }

    :over_button => tab.hover("Watch")
  }

  wait(134ms)
}

// Makes one long press with each tool, and returns the page's figures and which places are bare.
fn outcome_of_presses(presser: Presser) -> (List<Int>, List<Bool>) {
  tab = open_yard(has_touch: true, browser: presser.name)
  var dice = Dice(1), figures = List<Int>()
  for choice in Choice.all.filter(one => one != :watch) {
    tab.click(choice.label)
    point_at(tab, vec2(dice.between(20, 140), 36))
    set_down(tab, presser, true)
    for what in Meanwhile.all + Meanwhile.all[..3] {
      go_on_with_press(tab, presser, what, edit dice)
    }

    set_down(tab, presser, false)
    figures.push(spare_boards(tab))
    for species in trees.Species.all { figures += counts_of(tab, species.name) }
  }

  look(tab)
  places = List.filled_by(100, k => vec2(F32(20 + k % 20 * 6), F32(30 + k / 20 * 7)))
  bare = places.map(place => is_bare(color_of(tab, place)))
  tab.close()
  (figures, bare)
}

test "with every tool, holding Space does just what holding the mouse's button does" {
  set_time_limit(40m)
  by_mouse = outcome_of_presses(:mouse)
  expect by_mouse.0.has(3) and by_mouse.1.has(true)
  expect outcome_of_presses(:space) == by_mouse
}

test "Space is one press however long its key repeats" {
  set_time_limit(10m)
  tab = open_yard()
  wait(200ms)
  point_at(tab, vec2(100, 40))

  // It goes down during the mouse's press, so it has begun none of its own.
  tab.pointer_down()
  tab.key_down("space")
  tab.pointer_up()
  tab.press("4")
  tab.key_repeat("space")
  expect is_chosen(tab, :watch)
}

test "a click with the mouse's right button is no press" {
  set_time_limit(10m)
  tab = open_yard()
  wait(200ms)
  tab.press("4")
  tab.right_click(css("canvas"))
  expect is_chosen(tab, :watch) and not asks_before_reload(tab)
}

test "Escape cancels a drag that Space began, and the next one stands its board" {
  set_time_limit(10m)
  tab = open_yard()
  tab.press("5")
  point_at(tab, vec2(85, 41))
  hold_space(tab, () => {
    point_at(tab, vec2(105, 41))
    tab.press("escape")
  })

  expect spare_boards(tab) == 4
  hold_space(tab, () => point_at(tab, vec2(125, 41)))
  expect spare_boards(tab) == 3
}

test "Space that goes down during the mouse's drag neither prolongs it nor begins another" {
  set_time_limit(10m)
  tab = open_yard()
  tab.press("5")
  point_at(tab, vec2(85, 41))
  tab.pointer_down()
  point_at(tab, vec2(105, 41))
  hold_space(tab, () => {
    tab.pointer_up()
    expect spare_boards(tab) == 3
    point_at(tab, vec2(105, 60))
  })

  expect spare_boards(tab) == 3
}
