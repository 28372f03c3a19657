// How the yard and the controls fit windows of each shape.
import shading { vec2 }
import test_tabs { BrowserTab, css, wait }
import ../controls { Choice }
import ../picture/framing { Framing }
import ../rules/flight
import ./colors { is_stone }
import ./helpers { Screen, counts_of, look, open_yard }

with test_tabs

test "on a phone the yard is turned, the controls fit, and a second finger is ignored" {
  set_time_limit(10m)
  tab = open_yard(Screen { width: 390, height: 800 }, has_touch: true)
  wait(200ms)
  for part in [css(".segmented"), css(".trees"), css(".total")] {
    box = tab.bounding_box(part)
    expect box.x >= 0.0 and box.x + box.width <= 390.0 and box.y + box.height <= 800.0
  }

  // The first finger takes the bag to the maple's corner, and the second is by the sweetgum.
  tab.tap("Bag")
  tab.finger_down(css("canvas"), 330.0, 150.0)
  tab.finger_down(css("canvas"), 90.0, 660.0, finger: 2)
  tab.finger_move(css("canvas"), 92.0, 662.0, finger: 2)
  wait(600ms)
  tab.finger_up()
  wait(4s)
  expect counts_of(tab, "red_maple")[2] > 300 and counts_of(tab, "sweetgum")[2] < 50

  look(tab)
  expect is_stone(tab.color_at(css("canvas"), 345.0, 660.0))
}

pub fn expect_lawn_uncovered(tab: BrowserTab, across: Int, down: Int) {
  tab.resize(across, down)
  framing = Framing(F32(across), F32(down))
  for part in [css(".segmented"), css(".hint"), css(".trees")] {
    box = tab.bounding_box(part)
    for y in [box.y, box.y + box.height] {
      expect not flight.is_inside_boundary(framing.point_at(vec2(0.5, F32(y) / F32(down))))
    }
  }
}

test "on a small phone, the buttons and the trees' bars don't cover the lawn" {
  set_time_limit(10m)
  tab = open_yard()
  wait(200ms)
  expect_lawn_uncovered(tab, 375, 553)
}

test "the controls keep off the lawn in a window of any shape" {
  set_time_limit(10m)
  tab = open_yard()
  wait(200ms)

  // The bag's hint is the longest.
  tab.click("Bag")
  for across in [320, 390, 640, 641, 667, 740, 1000, 1366] {
    for down in [300, 480, 667, 1024, 1400] { expect_lawn_uncovered(tab, across, down) }
  }
}

test "each hint and all six buttons fit a phone that's 360 pixels wide" {
  set_time_limit(10m)
  tab = open_yard()
  tab.resize(360, 640)
  wait(200ms)
  for choice in Choice.all {
    tab.click(choice.label)
    expect_lawn_uncovered(tab, 360, 640)
    for part in [css(".segmented"), css(".hint"), css("[aria-pressed=true]")] {
      expect not tab.overflows_horizontally(part)
    }

    (button, name) =
      (tab.bounding_box(choice.label), tab.bounding_box(css("[aria-pressed=true] .name")))
    expect name.width > 15.0 and name.x + name.width < button.x + button.width - 3.0
    for box in Choice.all.map(one => tab.bounding_box(one.label))
        + [tab.bounding_box(css(".hint"))] {
      expect box.x >= 0.0 and box.x + box.width <= 360.0 and box.y + box.height <= 640.0
    }
  }
}

// The first gust blows down the length of the yard.
fn expect_arrow_along_yard(tab: BrowserTab, across: Int, down: Int) {
  tab.resize(across, down)
  framing = Framing(F32(across), F32(down))
  box = tab.bounding_box(css(".gust path"))
  expect (box.height > box.width) == framing.is_turned
}

test "the gust's arrow lies along the wind in a wide, a tall or a square window" {
  set_time_limit(10m)
  tab = open_yard()
  wait(200ms)
  for across in [390, 600, 601, 1200] {
    for down in [390, 600, 601, 1200] { expect_arrow_along_yard(tab, across, down) }
  }
}
