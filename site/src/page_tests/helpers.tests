// Opens the page, works it as a player would, and reads its figures.
import shading { Vec2, vec2 }
import test_tabs { BrowserTab, css, open_blank_tab, wait }
import ../controls { Choice }
import ../picture/framing { Framing }
import ../rules/helpers { diamond, sides_of }

// The size of a window, in CSS pixels.
pub data Screen { width: Int, height: Int }

pub const laptop = Screen { width: 800, height: 500 }
pub const phone = Screen { width: 360, height: 740 }

// The GPU is drawn in software, which is slow, so once the page has made its textures, it
// only draws when a test asks to `look`.
pub fn open_yard(
  screen: Screen = laptop,
  has_touch: Bool = false,
  browser: Str = "tab",
) -> BrowserTab {
  tab = open_blank_tab(browser: browser)
  tab.add_gpu()
  if has_touch { tab.add_touch_screen() }
  tab.resize(screen.width, screen.height)
  tab.set_frame_rate(15)
  tab.visit("/")
  tab.set_gpu_drawing(false)
  tab
}

pub fn look(tab: BrowserTab) {
  tab.set_gpu_drawing(true)
  wait(67ms)
  tab.set_gpu_drawing(false)
}

// The pixel that shows a point in the yard, which lies on its side in a tall window.
pub fn on_screen(point: Vec2, screen: Screen = laptop) -> (F64, F64) {
  camera = Framing(F32(screen.width), F32(screen.height)).camera
  share = (point - camera.top_left) / camera.size
  uv = if screen.height >= screen.width { vec2(1 - share.y, share.x) } else { share }
  (F64(uv.x) * F64(screen.width), F64(uv.y) * F64(screen.height))
}

pub fn point_at(tab: BrowserTab, point: Vec2) {
  (x, y) = on_screen(point)
  tab.point_at(css("canvas"), x, y)
}

pub fn press_in_yard(tab: BrowserTab, point: Vec2) {
  point_at(tab, point)
  tab.pointer_down()
  wait(400ms)
  tab.pointer_up()
}

// Presses and lets go with no frame in between.
pub fn flick(tab: BrowserTab, from: Vec2, to: Vec2) {
  point_at(tab, from)
  tab.pointer_down()
  point_at(tab, to)
  tab.pointer_up()
}

// Drags the pointer from one point to another in a second, and leaves it held down.
pub fn drag(tab: BrowserTab, from: Vec2, to: Vec2) {
  point_at(tab, from)
  wait(400ms)
  tab.pointer_down()
  for k in 1..=15 {
    wait(67ms)
    point_at(tab, from.mix(to, F32(k) / 15))
  }

  wait(400ms)
}

pub fn hold_space(tab: BrowserTab, meanwhile: fn()) {
  tab.key_down("space")
  meanwhile()
  tab.key_up("space")
}

pub fn board_in_diamond(tab: BrowserTab) {
  tab.click("Boards")
  for (from, to) in sides_of(diamond) { flick(tab, from, to) }
  expect spare_boards(tab) == 0
}

pub fn is_chosen(tab: BrowserTab, choice: Choice) -> Bool {
  tab.attribute(choice.label, "aria-pressed") == "true"
}

pub fn number_in(text: Str) -> Int {
  text.cut(' ').0.replace(",", "").to_int() else panic("{text} doesn't start with a number")
}

pub fn total_bagged(tab: BrowserTab) -> Int { number_in(tab.texts(css(".total"))[0]) }

// How many of a tree's leaves the page says are on it, in the yard and bagged.
pub fn counts_of(tab: BrowserTab, species: Str) -> List<Int> {
  summary = tab.attribute(css(".tree-{species}"), "data-tip") else panic("each tree has a tip")
  summary.split_text(", ").list().map(number_in)
}

pub fn spare_boards(tab: BrowserTab) -> Int {
  wait(134ms)
  number_in(tab.texts(css(".spare"))[0])
}

// The tab agrees to leave, so this ends the autumn that was in it.
pub fn asks_before(tab: BrowserTab, leave: fn()) -> Bool {
  asked = tab.browser_messages().count(message => message == "Leave site?")
  leave()
  tab.browser_messages().count(message => message == "Leave site?") > asked
}

pub fn asks_before_reload(tab: BrowserTab) -> Bool { asks_before(tab, () => tab.reload()) }
