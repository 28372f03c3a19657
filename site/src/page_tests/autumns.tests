// The course of an autumn: watching it, its gusts, its ending and the start of the next.
import shading { vec2 }
import test_tabs { BrowserTab, becomes_true, css, wait }
import ../picture/sacks
import ../rules/grid
import ../rules/trees
import ../years { Autumns, Opening }
import ./colors { color_of, count_near, is_burlap, is_red }
import ./helpers {
  board_in_diamond, counts_of, look, number_in, open_yard, point_at, press_in_yard, spare_boards,
  total_bagged,
}

with test_tabs

test "the gardener starts alone for an idle visitor, and stops when the yard is pressed" {
  set_time_limit(10m)
  tab = open_yard()
  wait(3s)
  expect tab.attribute("Blower", "aria-pressed") == "true"
  wait(6s)
  expect tab.is_visible("The gardener is working alone. Press in the yard to take over.")
  wait(3s)
  expect total_bagged(tab) > 1000

  point_at(tab, vec2(84, 60))
  tab.pointer_down()
  tab.pointer_up()
  wait(5s)
  expect tab.attribute("Blower", "aria-pressed") == "true"
  tab.press("4")
  expect tab.attribute("Watch", "aria-pressed") == "true"
}

test "the page counts down to the gust" {
  set_time_limit(10m)
  tab = open_yard()
  wait(500ms)
  expect tab.is_visible("Next gust in 45 s")
  wait(3s)
  expect tab.is_visible("Next gust in 42 s")
}

// The first autumn has only one leaf left, and the later ones are real.
pub data LastLeafFirst {}

const last_leaf = vec2(110, 60)

pub LastLeafFirst is Autumns {
  fn opening(self, year: u32) -> Opening {
    if year == 1 { :last_leaf(grid.cell_at(last_leaf)) } else { :fresh }
  }
}

const ending = "Every leaf is in a bag."

fn expect_fresh_autumn(tab: BrowserTab) {
  expect not tab.is_visible(ending) and total_bagged(tab) < 1000
  for species in trees.Species.all {
    counts = counts_of(tab, species.name)
    expect 1590 < counts[0] <= 1600 and counts[1] > 17_000 and counts.sum() == 20_000
  }
}

test "bagging the last leaf ends the autumn, and the next one starts afresh"
    with Autumns = LastLeafFirst {} {
  set_time_limit(10m)
  tab = open_yard()
  tab.click("Bag")
  point_at(tab, last_leaf)
  tab.pointer_down()
  wait(2500ms)
  expect tab.texts(css(".total")) == ["99,999 of 100,000 bagged"] and not tab.is_visible(ending)
  expect counts_of(tab, "red_maple") == [0, 1, 19_999] and tab.is_visible(css(".hint"))

  tab.pointer_up()
  wait(3s)
  expect tab.texts(css(".total")) == ["100,000 of 100,000 bagged"] and tab.is_visible(ending)
  expect tab.is_visible("It took 0 minutes and 2 seconds.") and not tab.is_visible(css(".hint"))

  // The click makes a new picture, whose textures are only made if the GPU is drawing.
  tab.set_gpu_drawing(true)
  tab.click("Next autumn")
  tab.set_gpu_drawing(false)
  wait(500ms)
  expect_fresh_autumn(tab)
  expect tab.is_visible("Next gust in 45 s")
  look(tab)
  expect count_near(tab, vec2(14, 14), is_red) >= 7
  expect not is_burlap(color_of(tab, sacks.place_in_lane(0) - vec2(1.4, 0.8)))
}

test "half a minute after the ending, the next autumn starts only for someone who's watching"
    with Autumns = LastLeafFirst {} {
  set_time_limit(10m)
  is_watching = each(true, false)
  tab = open_yard()
  tab.click("Watch")
  expect becomes_true(10s, () => tab.is_visible(ending))
  if not is_watching { tab.click("Rake") }

  tab.set_frame_rate(2)
  wait(29s)
  expect tab.is_visible(ending)
  wait(2s)
  if is_watching { expect_fresh_autumn(tab) } else { expect tab.is_visible(ending) }
}

pub table Stage   | asks: Bool {
  last_leaf_left  | true
  ending          | false
  press_at_ending | false
  next_autumn     | false
  press_in_next   | true
}

// Plays on from the last leaf as far as this stage.
pub fn play_until(tab: BrowserTab, stage: Stage) {
  tab.click("Bag")
  press_in_yard(tab, vec2(84, 80))
  if stage == :last_leaf_left { return }

  press_in_yard(tab, last_leaf)
  expect becomes_true(3s, () => tab.is_visible(ending))
  if stage == :ending { return }

  press_in_yard(tab, vec2(20, 80))
  if stage == :press_at_ending { return }

  tab.click("Next autumn")
  wait(500ms)
  expect_fresh_autumn(tab)
  if stage == :next_autumn { return }

  press_in_yard(tab, vec2(84, 60))
}

test "the next autumn begins with four boards spare" with Autumns = LastLeafFirst {} {
  set_time_limit(10m)
  tab = open_yard()
  board_in_diamond(tab)
  play_until(tab, :ending)
  expect spare_boards(tab) == 0
  tab.click("Next autumn")
  wait(500ms)
  expect spare_boards(tab) == 4
}

// This is too slow to be a test, so slow/whole_autumn.sh runs it.
fn watch_whole_autumn() {
  tab = open_yard()
  board_in_diamond(tab)
  tab.click("Watch")
  wait(1s)
  while total_bagged(tab) < 99_880 { wait(2s) }
  save_picture(tab, "strays")

  while not tab.is_visible(ending) { wait(2s) }
  expect tab.texts(css(".total")) == ["100,000 of 100,000 bagged"]
  expect number_in(tab.texts(css(".ending p"))[0].replace("It took ", "")) < 11
  wait(2s)
  save_picture(tab, "tidy")

  tab.click("Next autumn")
  wait(500ms)
  expect not tab.is_visible(ending) and tab.is_visible("Next gust in 45 s")
  expect total_bagged(tab) < 1000 and spare_boards(tab) == 4
}

fn save_picture(tab: BrowserTab, name: Str) {
  tab.set_gpu_drawing(true)
  wait(134ms)
  tab.screenshot(name)
  tab.set_gpu_drawing(false)
}
