// Refusals show one at a time, and no notice takes the pointer.
import shading { Vec2, vec2 }
import test_tabs { BoundingBox, BrowserTab, becomes_true, css, wait }
import ../controls { Choice }
import ./colors { is_gardener_at }
import ./helpers { drag, flick, on_screen, open_yard, phone, point_at }

with test_tabs

const off_lawn = "A jump has to land on the lawn."
const by_bag = "That's too close to the bag."

fn notices(tab: BrowserTab) -> List<Text> {
  tab.texts(css("[aria-live] .toast")).map(text => text.replace("×", "").trim())
}

fn tap_on_phone(tab: BrowserTab, point: Vec2) {
  (x, y) = on_screen(point, phone)
  tab.finger_down(css("canvas"), x, y)
  tab.finger_up()
}

test "on a phone, one refusal shows at a time, and goes though the mouse rests on it" {
  set_time_limit(10m)
  tab = open_yard(has_touch: true)
  tab.resize(phone.width, phone.height)
  tab.tap("Jump")

  // Each is a new element, which is what has a screen reader say the same words again.
  var announced = Set<Text?>()
  for _ in 0..6 {
    tap_on_phone(tab, vec2(160, 10))
    wait(250ms)
    expect notices(tab) == [off_lawn]
    announced.add(tab.attribute(css(".toast [id]"), "id"))
  }

  expect announced.size == 6

  tap_on_phone(tab, vec2(89, 81))
  wait(134ms)
  expect notices(tab) == [by_bag]

  box = tab.bounding_box(css(".toast"))
  tab.point_at(css("canvas"), box.x + box.width / 2.0, box.y + box.height / 2.0)
  wait(2700ms)
  expect notices(tab) == [by_bag]
  wait(400ms)
  expect notices(tab) == []
}

test "a press where a refusal lies reaches the yard" {
  set_time_limit(10m)
  tab = open_yard()
  tab.click("Jump")
  flick(tab, vec2(160, 10), vec2(160, 10))
  wait(500ms)
  (x, y) = on_screen(vec2(140, 88))
  expect tab.bounding_box(css(".toast")).overlaps(BoundingBox { x, y, width: 1.0, height: 1.0 })

  flick(tab, vec2(140, 88), vec2(140, 88))
  wait(600ms)
  point_at(tab, vec2(140, 86))
  wait(2s)
  expect is_gardener_at(tab, vec2(140, 88))
}

// `point_at` fails if anything but the yard would get the pointer there.
fn expect_yard_under_notices(tab: BrowserTab) {
  for box in tab.bounding_boxes(css(".toasts, .toasts *")) {
    if box.width == 0.0 { continue }
    for across in [0.05, 0.5, 0.95] {
      for down in [0.1, 0.5, 0.9] {
        tab.point_at(css("canvas"), box.x + box.width * across, box.y + box.height * down)
      }
    }
  }
}

test "no part of any notice takes the pointer, and a refusal replaces only a refusal" {
  set_time_limit(10m)
  tab = open_yard()
  tab.click("Rake")
  for y in [F32(36), 46, 56] {
    drag(tab, vec2(72, y), vec2(118, y))
    tab.pointer_up()
  }

  uncovered = "You've uncovered a pale ginkgo leaf. That's 1 of 5."
  expect becomes_true(2s, () => notices(tab) == [uncovered])
  expect_yard_under_notices(tab)

  refusals: List<(Choice, Vec2, Vec2, Str)> = [
    (:jump, vec2(160, 10), vec2(160, 10), off_lawn),
    (:boards, vec2(155, 10), vec2(170, 10), "A board has to stand on the lawn."),
    (:jump, vec2(89, 81), vec2(89, 81), by_bag),
  ]

  for (choice, from, to, reason) in refusals {
    tab.click(choice.label)
    flick(tab, from, to)
    wait(134ms)
    expect notices(tab) == [reason, uncovered]
    expect_yard_under_notices(tab)
  }
}
