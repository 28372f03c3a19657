// Jumping, as it works and is drawn on the page.
import shading { Vec2, vec2 }
import test_tabs { BrowserTab, becomes_true, css, wait }
import ./colors { brightness, color_of, count_near, is_bare, is_blue, is_gardener_at, is_straw }
import ./helpers { flick, look, open_yard, point_at, spare_boards }

with test_tabs

const landing = vec2(88, 48)

// The gardener has walked up to (88, 59), and the pointer is on the landing.
fn open_yard_to_jump() -> BrowserTab {
  tab = open_yard()
  tab.click("Jump")
  point_at(tab, landing)
  wait(600ms)
  tab
}

test "a press that's held is one jump, though the pointer moves on" {
  set_time_limit(10m)
  tab = open_yard_to_jump()
  expect tab.is_visible("Press on a pile to leap in, and send it flying.")
  tab.pointer_down()
  wait(200ms)
  point_at(tab, landing + vec2(9, 0))
  wait(5s)
  expect is_gardener_at(tab, landing)
}

test "a press in mid-air does nothing, even if it's held, and one after the landing jumps again" {
  set_time_limit(10m)
  tab = open_yard_to_jump()
  flick(tab, landing, landing)
  wait(250ms)
  point_at(tab, vec2(110, 48))
  tab.pointer_down()
  point_at(tab, landing)
  wait(1500ms)
  tab.pointer_up()
  expect is_gardener_at(tab, landing) and tab.count(css(".toast")) == 0

  flick(tab, vec2(110, 48), vec2(110, 48))
  wait(600ms)
  expect is_gardener_at(tab, vec2(110, 48))
}

test "a jump lands and bursts the leaves, though Rake or Watch is chosen in mid-air" {
  set_time_limit(20m)
  tab = open_yard_to_jump()
  look(tab)
  expect count_near(tab, landing + vec2(2, -1), is_bare) == 0
  flick(tab, landing, landing)
  wait(200ms)
  tab.press(each("2", "4"))
  wait(400ms)
  expect is_gardener_at(tab, landing)

  // The pale ginkgo figure lies under the leaves here, and shows through those that are flying.
  tab.press("1")
  point_at(tab, vec2(120, 48))
  wait(600ms)
  look(tab)
  expect count_near(tab, landing + vec2(2, -1), is_bare) >= 3
}

test "the page says why a jump is refused, and the gardener stays on the ground" {
  set_time_limit(10m)
  tab = open_yard()
  tab.click("Boards")
  flick(tab, vec2(100.2, 38), vec2(100.2, 58))
  tab.click("Jump")
  tab.set_frame_rate(2)
  refusals: List<(Vec2, Str)> = [
    (vec2(80, 68), "That's too close to the hedgehog."),
    (vec2(100.2, 48), "A jump has to land on the lawn."),
    (vec2(64, 61), "A jump has to land on the lawn."),
    (vec2(160, 10), "A jump has to land on the lawn."),
    (vec2(89, 81), "That's too close to the bag."),
  ]

  for (at, reason) in refusals {
    expect becomes_true(5s, () => not tab.is_visible(reason))
    flick(tab, at, vec2(84, 70))
    wait(1s)
    expect tab.is_visible(reason)
  }

  tab.set_frame_rate(15)
  wait(600ms)
  expect spare_boards(tab) == 3 and is_gardener_at(tab, vec2(84, 76))
}

test "a board that's let go in mid-air is refused, but one from just before the jump stands" {
  set_time_limit(10m)
  tab = open_yard()
  tab.press("5")
  flick(tab, vec2(101, 38), vec2(101, 58))
  tab.press("6")
  flick(tab, landing, landing)
  tab.press("5")
  flick(tab, vec2(80, 48), vec2(96, 48))
  expect spare_boards(tab) == 3 and tab.is_visible("The gardener has to land first.")
}

test "the gardener is drawn large and clear of the shadow in mid-air, and crouching on landing" {
  set_time_limit(10m)
  tab = open_yard()
  wait(200ms)
  tab.press("6")
  look(tab)
  (underfoot, far_off) = ([vec2(79.6, 75.2), vec2(79.8, 76.2)], [vec2(76.5, 81.5), vec2(75.5, 83)])
  (lit_underfoot, lit_far_off) = (brightness(tab, underfoot), brightness(tab, far_off))

  // The leap is from (84, 76) to (84, 65), with both arms flung wide.
  tab.press("space")
  wait(200ms)
  look(tab)
  expect is_straw(color_of(tab, vec2(86.6, 70.1)))
  expect [vec2(78, 70.1), vec2(90, 70.1)].all(elbow => is_blue(color_of(tab, elbow)))
  expect brightness(tab, far_off) * 4 < lit_far_off * 3
  expect brightness(tab, underfoot) * 10 > lit_underfoot * 9

  // The back is rounded, and then straightens.
  wait(200ms)
  look(tab)
  expect is_blue(color_of(tab, vec2(84, 67.8)))
  wait(400ms)
  look(tab)
  expect is_straw(color_of(tab, vec2(84, 66.6))) and not is_blue(color_of(tab, vec2(84, 67.8)))
}
