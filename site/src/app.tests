import shading { Vec2, vec2 }
import test_tabs { BoundingBox, BrowserTab, becomes_true, css, wait }
import ./page_tests/colors {
  brightness, color_of, count_along, count_near, is_bare, is_black, is_blue, is_board,
  is_gardener_at, is_red, is_straw,
}
import ./page_tests/helpers {
  asks_before_reload, board_in_diamond, counts_of, drag, flick, hold_space, is_chosen, look,
  on_screen, open_yard, phone, point_at, spare_boards,
}
import ./page_tests/layout { expect_lawn_uncovered }
import ./rules/dice { Dice }
import ./rules/trees

with test_tabs

test "the keyboard alone can carry the bag to the sweetgum's leaves" {
  set_time_limit(10m)
  tab = open_yard()
  tab.press("3")
  tab.key_down("right")
  tab.key_down("space")
  wait(1500ms)
  tab.key_up("right")
  tab.key_up("space")
  wait(4s)
  expect counts_of(tab, "sweetgum")[2] > 300
}

test "the keyboard can get to the yard, and to every button and tip" {
  set_time_limit(10m)
  tab = open_yard()
  wait(200ms)
  var reached = Set<Text>()
  for _ in 0..tab.count(css("canvas, button, [data-tip]")) {
    tab.press("tab")
    if tab.count(css(":focus")) == 1 { reached.add(tab.name_of(css(":focus"))) }
  }

  expect reached.size == tab.count(css("canvas, button, [data-tip]"))
}

test "a drag stands a board, a tap close by takes it up, and the page counts the spare ones" {
  set_time_limit(10m)
  tab = open_yard()
  tab.click("Boards")
  expect spare_boards(tab) == 4
  flick(tab, vec2(85, 51), vec2(145, 51))
  expect spare_boards(tab) == 3
  expect tab.is_visible("Drag to stand a board. Tap one to take it up. You have 3 spare.")

  for miss in [vec2(100, 58), vec2(122, 51)] { flick(tab, miss, miss) }
  expect spare_boards(tab) == 3
  flick(tab, vec2(100, 53), vec2(100, 53))
  expect spare_boards(tab) == 4 and tab.count(css(".toast")) == 0
}

fn expect_refused(tab: BrowserTab, from: Vec2, to: Vec2, reason: Str) {
  before = spare_boards(tab)
  expect not tab.is_visible(reason)
  flick(tab, from, to)
  expect spare_boards(tab) == before and tab.is_visible(reason)
}

test "the page says why a board is refused" {
  set_time_limit(10m)
  tab = open_yard()
  tab.click("Boards")
  expect_refused(tab, vec2(70, 69), vec2(84, 69), "The hedgehog is in the way.")
  expect_refused(tab, vec2(155, 10), vec2(170, 10), "A board has to stand on the lawn.")
  expect_refused(tab, vec2(80, 85), vec2(98, 85), "The bag is in the way.")

  // These shut in a few leaves against the long wall.
  flick(tab, vec2(57, 57), vec2(73, 57))
  for x in [F32(57), 73] { flick(tab, vec2(x, 55), vec2(x, 61)) }
  expect_refused(tab, vec2(59, 59), vec2(71, 59), "The leaves there have nowhere to go.")

  flick(tab, vec2(20, 41), vec2(40, 41))
  expect spare_boards(tab) == 0
  expect_refused(tab, vec2(20, 51), vec2(40, 51), "No board is spare. Tap one to take it up.")
}

table Interruption | leaves_spare: Int {
  same_choice      | 3
  rake             | 4
  rake_and_back    | 4
  watch            | 4
  escape           | 4
  lost_touch       | 4
}

test "a drag that's cancelled, or ended by another choice, stands no board" {
  set_time_limit(10m)
  tab = open_yard(has_touch: true)
  for interruption in Interruption.all.reversed() {
    tab.press("5")
    ((x, y), (far_x, far_y)) = (on_screen(vec2(85, 41)), on_screen(vec2(105, 41)))
    tab.finger_down(css("canvas"), x, y)
    tab.finger_move(css("canvas"), far_x, far_y)
    match interruption {
      :same_choice => tab.press("5")
      :rake => tab.press("2")
      :rake_and_back => for key in ["2", "5"] { tab.press(key) }
      :watch => tab.press("4")
      :escape => tab.press("escape")
      :lost_touch => tab.cancel_touch()
    }

    if interruption != :lost_touch { tab.finger_up() }
    tab.press("1")
    expect spare_boards(tab) == interruption.leaves_spare
  }
}

// Holds Space, and goes about 18 cells east from where the gardener's hand is.
fn drag_by_keyboard(tab: BrowserTab) {
  tab.press("5")
  tab.key_down("space")
  tab.key_down("right")
  wait(400ms)
  tab.key_up("right")
}

test "the keyboard alone stands a board, which is drawn, and the browser asks before the page is left" {
  set_time_limit(10m)
  tab = open_yard()
  drag_by_keyboard(tab)
  tab.key_up("space")
  expect spare_boards(tab) == 3
  look(tab)
  expect is_board(color_of(tab, vec2(87, 64.5))) and not is_board(color_of(tab, vec2(108, 64.5)))
  expect asks_before_reload(tab)
}

test "a drag by the keyboard stands no board if the yard loses the focus" {
  set_time_limit(10m)
  tab = open_yard()
  drag_by_keyboard(tab)
  tab.focus(css(".tree-oak"))
  tab.key_up("space")
  expect spare_boards(tab) == 4
}

test "a board shows under a tree, and is gone once it's taken up" {
  set_time_limit(10m)
  tab = open_yard()
  tab.click("Boards")
  flick(tab, vec2(14, 15), vec2(42, 15))
  point_at(tab, vec2(84, 60))
  wait(500ms)
  look(tab)
  expect count_along(tab, vec2(22, 14.5), is_board) >= 11

  flick(tab, vec2(28, 15), vec2(28, 15))
  wait(134ms)
  look(tab)
  expect count_along(tab, vec2(22, 14.5), is_board) == 0
}

test "a board's outline is blue while it's marked out, and striped if it would be refused" {
  set_time_limit(10m)
  tab = open_yard()
  tab.click("Boards")
  point_at(tab, vec2(60, 85))
  tab.pointer_down()
  point_at(tab, vec2(80, 85))
  look(tab)
  expect count_along(tab, vec2(62, 85), color => color.b > 150) == 12

  point_at(tab, vec2(98, 85))
  look(tab)
  expect count_along(tab, vec2(62, 85), is_red) >= 3
    and count_along(tab, vec2(62, 85), is_black) >= 3
}

test "on Watch, the gardener takes up the boards" {
  set_time_limit(10m)
  tab = open_yard()
  board_in_diamond(tab)
  tab.click("Watch")
  expect becomes_true(3s, () => tab.texts(css(".spare")) == ["4"])
}

const landing = vec2(88, 48)

// The gardener has walked up to (88, 59), and the pointer is on the landing.
fn open_yard_to_jump() -> BrowserTab {
  tab = open_yard()
  tab.click("Jump")
  point_at(tab, landing)
  wait(600ms)
  tab
}

test "a press that's held is one jump, though the pointer moves on" {
  set_time_limit(10m)
  tab = open_yard_to_jump()
  expect tab.is_visible("Press on a pile to leap in, and send it flying.")
  tab.pointer_down()
  wait(200ms)
  point_at(tab, landing + vec2(9, 0))
  wait(5s)
  expect is_gardener_at(tab, landing)
}

test "a press in mid-air does nothing, even if it's held, and one after the landing jumps again" {
  set_time_limit(10m)
  tab = open_yard_to_jump()
  flick(tab, landing, landing)
  wait(250ms)
  point_at(tab, vec2(110, 48))
  tab.pointer_down()
  point_at(tab, landing)
  wait(1500ms)
  tab.pointer_up()
  expect is_gardener_at(tab, landing) and tab.count(css(".toast")) == 0

  flick(tab, vec2(110, 48), vec2(110, 48))
  wait(600ms)
  expect is_gardener_at(tab, vec2(110, 48))
}

test "a jump lands and bursts the leaves, though Rake or Watch is chosen in mid-air" {
  set_time_limit(20m)
  tab = open_yard_to_jump()
  look(tab)
  expect count_near(tab, landing + vec2(2, -1), is_bare) == 0
  flick(tab, landing, landing)
  wait(200ms)
  tab.press(each("2", "4"))
  wait(400ms)
  expect is_gardener_at(tab, landing)

  // The pale ginkgo figure lies under the leaves here, and shows through those that are flying.
  tab.press("1")
  point_at(tab, vec2(120, 48))
  wait(600ms)
  look(tab)
  expect count_near(tab, landing + vec2(2, -1), is_bare) >= 3
}

test "the page says why a jump is refused, and the gardener stays on the ground" {
  set_time_limit(10m)
  tab = open_yard()
  tab.click("Boards")
  flick(tab, vec2(100.2, 38), vec2(100.2, 58))
  tab.click("Jump")
  tab.set_frame_rate(2)
  refusals: List<(Vec2, Str)> = [
    (vec2(80, 68), "That's too close to the hedgehog."),
    (vec2(100.2, 48), "A jump has to land on the lawn."),
    (vec2(64, 61), "A jump has to land on the lawn."),
    (vec2(160, 10), "A jump has to land on the lawn."),
    (vec2(89, 81), "That's too close to the bag."),
  ]

  for (at, reason) in refusals {
    expect becomes_true(5s, () => not tab.is_visible(reason))
    flick(tab, at, vec2(84, 70))
    wait(1s)
    expect tab.is_visible(reason)
  }

  tab.set_frame_rate(15)
  wait(600ms)
  expect spare_boards(tab) == 3 and is_gardener_at(tab, vec2(84, 76))
}

test "a board that's let go in mid-air is refused, but one from just before the jump stands" {
  set_time_limit(10m)
  tab = open_yard()
  tab.press("5")
  flick(tab, vec2(101, 38), vec2(101, 58))
  tab.press("6")
  flick(tab, landing, landing)
  tab.press("5")
  flick(tab, vec2(80, 48), vec2(96, 48))
  expect spare_boards(tab) == 3 and tab.is_visible("The gardener has to land first.")
}

test "the keyboard alone jumps, the browser then asks, and on a phone nothing covers the lawn" {
  set_time_limit(10m)
  tab = open_yard()
  wait(200ms)
  tab.press("6")
  tab.press("space")
  wait(600ms)
  expect is_gardener_at(tab, vec2(84, 65))

  expect_lawn_uncovered(tab, 360, 740)
  expect tab.is_visible("Move with the arrow keys, and press Space to jump.")
  expect tab.is_visible("Press on a pile to leap in, and send it flying.")
  for box in Choice.all.map(one => tab.bounding_box(one.label)) {
    expect box.x >= 0.0 and box.x + box.width <= 360.0 and box.width >= 44.0
  }

  expect asks_before_reload(tab)
}

test "the gardener is drawn large and clear of the shadow in mid-air, and crouching on landing" {
  set_time_limit(10m)
  tab = open_yard()
  wait(200ms)
  tab.press("6")
  look(tab)
  (underfoot, far_off) = ([vec2(79.6, 75.2), vec2(79.8, 76.2)], [vec2(76.5, 81.5), vec2(75.5, 83)])
  (lit_underfoot, lit_far_off) = (brightness(tab, underfoot), brightness(tab, far_off))

  // The leap is from (84, 76) to (84, 65), with both arms flung wide.
  tab.press("space")
  wait(200ms)
  look(tab)
  expect is_straw(color_of(tab, vec2(86.6, 70.1)))
  expect [vec2(78, 70.1), vec2(90, 70.1)].all(elbow => is_blue(color_of(tab, elbow)))
  expect brightness(tab, far_off) * 4 < lit_far_off * 3
  expect brightness(tab, underfoot) * 10 > lit_underfoot * 9

  // The back is rounded, and then straightens.
  wait(200ms)
  look(tab)
  expect is_blue(color_of(tab, vec2(84, 67.8)))
  wait(400ms)
  look(tab)
  expect is_straw(color_of(tab, vec2(84, 66.6))) and not is_blue(color_of(tab, vec2(84, 67.8)))
}

test "Space jumps after a click on Jump" {
  set_time_limit(10m)
  tab = open_yard()
  tab.click("Jump")
  point_at(tab, vec2(100, 40))
  tab.press("space")
  wait(600ms)
  expect is_gardener_at(tab, vec2(100, 40)) and asks_before_reload(tab)
}

test "Space works the rake after the 2 key on a fresh page" {
  set_time_limit(10m)
  tab = open_yard()
  point_at(tab, vec2(100, 40))
  tab.press("2")
  hold_space(tab, () => {
    tab.key_down("left")
    wait(600ms)
    tab.key_up("left")
    wait(600ms)
  })

  look(tab)
  expect count_near(tab, vec2(91, 40), is_bare) >= 7 and asks_before_reload(tab)
}

test "Space that's held before any arrow carries the bag" {
  set_time_limit(10m)
  tab = open_yard()
  tab.press("3")
  hold_space(tab, () => {
    tab.key_down("right")
    wait(1500ms)
    tab.key_up("right")
  })

  wait(4s)
  expect counts_of(tab, "sweetgum")[2] > 300 and asks_before_reload(tab)
}

test "Space blows after a click on Watch and the 1 key, and doesn't choose Watch again" {
  set_time_limit(10m)
  tab = open_yard()
  tab.click("Watch")
  tab.press("1")
  point_at(tab, vec2(100, 50))
  wait(600ms)
  look(tab)
  bare = count_near(tab, vec2(100, 50), is_bare)

  hold_space(tab, () => wait(500ms))
  wait(1s)
  look(tab)
  expect is_chosen(tab, :blower) and count_near(tab, vec2(100, 50), is_bare) >= bare + 3
}

fn tab_to(tab: BrowserTab, target: Str) {
  for _ in 0..30 {
    tab.press("tab")
    if tab.is_focused(target) { return }
  }

  panic("Tab never gets to {target}")
}

test "Space presses a button that was moved to with Tab, and isn't a press in the yard" {
  set_time_limit(10m)
  tab = open_yard()
  wait(200ms)
  tab_to(tab, "Rake")
  hold_space(tab, () => wait(200ms))
  expect is_chosen(tab, :rake) and tab.is_focused("Rake") and not asks_before_reload(tab)
}

type Move =
  | click(Choice)
  | tap(Choice)
  | number(Choice)
  | tab_to_bar
  | click_bar
  | arrow
  | point
  | tap_yard

fn make_move(tab: BrowserTab, move: Move) {
  match move {
    :click(choice) => tab.click(choice.label)
    :tap(choice) => tab.tap(choice.label)
    :number(choice) => tab.press("{Int(choice) + 1}")
    :tab_to_bar => tab_to(tab, css(".tree-oak"))
    :click_bar => tab.click(css(".tree-oak"))
    :arrow => tab.press("up")
    :point => for x in [F32(100), 101] { point_at(tab, vec2(x, 40)) }
    :tap_yard => tab.tap(css("canvas"))
  }
}

// The buttons are clicked without moving the focus. So a press in the yard takes over from Watch
// with the rake, where a press on a button chooses that button.
fn choice_after_space(tab: BrowserTab, key: Str = "space") -> Choice? {
  for label in ["Rake", "Watch"] { tab.fire_event(label, "click") }
  tab.press(key)
  Choice.all.first_where(choice => is_chosen(tab, choice))
}

test "whatever was done last, Space is a press in the yard, unless that was to Tab to a button" {
  set_time_limit(40m)
  tab = open_yard(has_touch: true)
  wait(200ms)
  expect choice_after_space(tab) == :rake
  expect choice_after_space(tab, key: "shift+space") == :rake

  var moves: List<Move> = [:tab_to_bar, :click_bar, :arrow, :point, :tap_yard]
  for choice in Choice.all { moves += [:click(choice), :tap(choice), :number(choice)] }
  for move in moves {
    make_move(tab, move)
    expect (move, choice_after_space(tab)) == (move, some(:rake))

    tab_to(tab, "Boards")
    for _ in 0..2 { expect choice_after_space(tab) == :boards }
    make_move(tab, move)
    expect (move, choice_after_space(tab)) == (move, some(:rake))
  }
}

test "the mouse steers while Space is held, to draw a board beside another and to rake" {
  set_time_limit(10m)
  tab = open_yard()
  tab.press("5")
  flick(tab, vec2(88, 40), vec2(88, 56))
  point_at(tab, vec2(90, 48))
  hold_space(tab, () => point_at(tab, vec2(112, 48)))
  expect spare_boards(tab) == 2

  tab.press("2")
  point_at(tab, vec2(20, 52))
  hold_space(tab, () => {
    wait(400ms)
    point_at(tab, vec2(62, 52))
    wait(2s)
  })

  look(tab)
  expect [F32(32), 38, 50].all(x => count_near(tab, vec2(x, 52), is_bare) >= 7)
}

type Presser = mouse | space

fn set_down(tab: BrowserTab, presser: Presser, is_down: Bool) {
  match presser {
    :mouse => if is_down { tab.pointer_down() } else { tab.pointer_up() }
    :space => if is_down { tab.key_down("space") } else { tab.key_up("space") }
  }
}

// What may happen in the middle of a press.
type Meanwhile =
  | mouse_moves
  | arrow
  | other_presser
  | other_presser_on_button
  | finger
  | over_button

fn go_on_with_press(tab: BrowserTab, presser: Presser, what: Meanwhile, edit dice: Dice) {
  other = if presser == :mouse { Presser.space } else { :mouse }
  place = vec2(dice.between(20, 140), dice.between(20, 56))
  match what {
    :mouse_moves => point_at(tab, place)
    :arrow => {
      tab.key_down("left")
      wait(134ms)
      tab.key_up("left")
    }

    :other_presser => for is_down in [true, false] { set_down(tab, other, is_down) }
    :other_presser_on_button => {
      tab.hover(css("[aria-pressed=true]"))
      for is_down in [true, false] { set_down(tab, other, is_down) }
    }

    :finger => {
      (x, y) = on_screen(place)
      tab.finger_down(css("canvas"), x, y)
      tab.finger_move(css("canvas"), x + 30.0, y)
      tab.finger_up()
    }

    :over_button => tab.hover("Watch")
  }

  wait(134ms)
}

// Makes one long press with each tool, and returns the page's figures and which places are bare.
fn outcome_of_presses(presser: Presser) -> (List<Int>, List<Bool>) {
  tab = open_yard(has_touch: true, browser: presser.name)
  var dice = Dice(1), figures = List<Int>()
  for choice in Choice.all.filter(one => one != :watch) {
    tab.click(choice.label)
    point_at(tab, vec2(dice.between(20, 140), 36))
    set_down(tab, presser, true)
    for what in Meanwhile.all + Meanwhile.all[..3] {
      go_on_with_press(tab, presser, what, edit dice)
    }

    set_down(tab, presser, false)
    figures.push(spare_boards(tab))
    for species in trees.Species.all { figures += counts_of(tab, species.name) }
  }

  look(tab)
  places = List.filled_by(100, k => vec2(F32(20 + k % 20 * 6), F32(30 + k / 20 * 7)))
  bare = places.map(place => is_bare(color_of(tab, place)))
  tab.close()
  (figures, bare)
}

test "with every tool, holding Space does just what holding the mouse's button does" {
  set_time_limit(40m)
  by_mouse = outcome_of_presses(:mouse)
  expect by_mouse.0.has(3) and by_mouse.1.has(true)
  expect outcome_of_presses(:space) == by_mouse
}

const off_lawn = "A jump has to land on the lawn."
const by_bag = "That's too close to the bag."

fn notices(tab: BrowserTab) -> List<Text> {
  tab.texts(css("[aria-live] .toast")).map(text => text.replace("×", "").trim())
}

fn tap_on_phone(tab: BrowserTab, point: Vec2) {
  (x, y) = on_screen(point, phone)
  tab.finger_down(css("canvas"), x, y)
  tab.finger_up()
}

test "on a phone, one refusal shows at a time, and goes though the mouse rests on it" {
  set_time_limit(10m)
  tab = open_yard(has_touch: true)
  tab.resize(phone.width, phone.height)
  tab.tap("Jump")

  // Each is a new element, which is what has a screen reader say the same words again.
  var announced = Set<Text?>()
  for _ in 0..6 {
    tap_on_phone(tab, vec2(160, 10))
    wait(250ms)
    expect notices(tab) == [off_lawn]
    announced.add(tab.attribute(css(".toast [id]"), "id"))
  }

  expect announced.size == 6

  tap_on_phone(tab, vec2(89, 81))
  wait(134ms)
  expect notices(tab) == [by_bag]

  box = tab.bounding_box(css(".toast"))
  tab.point_at(css("canvas"), box.x + box.width / 2.0, box.y + box.height / 2.0)
  wait(2700ms)
  expect notices(tab) == [by_bag]
  wait(400ms)
  expect notices(tab) == []
}

test "a press where a refusal lies reaches the yard" {
  set_time_limit(10m)
  tab = open_yard()
  tab.click("Jump")
  flick(tab, vec2(160, 10), vec2(160, 10))
  wait(500ms)
  (x, y) = on_screen(vec2(140, 88))
  expect tab.bounding_box(css(".toast")).overlaps(BoundingBox { x, y, width: 1.0, height: 1.0 })

  flick(tab, vec2(140, 88), vec2(140, 88))
  wait(600ms)
  point_at(tab, vec2(140, 86))
  wait(2s)
  expect is_gardener_at(tab, vec2(140, 88))
}

// `point_at` fails if anything but the yard would get the pointer there.
fn expect_yard_under_notices(tab: BrowserTab) {
  for box in tab.bounding_boxes(css(".toasts, .toasts *")) {
    if box.width == 0.0 { continue }
    for across in [0.05, 0.5, 0.95] {
      for down in [0.1, 0.5, 0.9] {
        tab.point_at(css("canvas"), box.x + box.width * across, box.y + box.height * down)
      }
    }
  }
}

test "no part of any notice takes the pointer, and a refusal replaces only a refusal" {
  set_time_limit(10m)
  tab = open_yard()
  tab.click("Rake")
  for y in [F32(36), 46, 56] {
    drag(tab, vec2(72, y), vec2(118, y))
    tab.pointer_up()
  }

  uncovered = "You've uncovered a pale ginkgo leaf. That's 1 of 5."
  expect becomes_true(2s, () => notices(tab) == [uncovered])
  expect_yard_under_notices(tab)

  refusals: List<(Choice, Vec2, Vec2, Str)> = [
    (:jump, vec2(160, 10), vec2(160, 10), off_lawn),
    (:boards, vec2(155, 10), vec2(170, 10), "A board has to stand on the lawn."),
    (:jump, vec2(89, 81), vec2(89, 81), by_bag),
  ]

  for (choice, from, to, reason) in refusals {
    tab.click(choice.label)
    flick(tab, from, to)
    wait(134ms)
    expect notices(tab) == [reason, uncovered]
    expect_yard_under_notices(tab)
  }
}

test "Space is one press however long its key repeats" {
  set_time_limit(10m)
  tab = open_yard()
  wait(200ms)
  point_at(tab, vec2(100, 40))

  // It goes down during the mouse's press, so it has begun none of its own.
  tab.pointer_down()
  tab.key_down("space")
  tab.pointer_up()
  tab.press("4")
  tab.key_repeat("space")
  expect is_chosen(tab, :watch)
}
