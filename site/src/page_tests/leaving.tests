// When the browser asks before the page is reloaded or left.
import shading { vec2 }
import test_tabs { BrowserTab, css, wait }
import ../years { Autumns }
import ./autumns { LastLeafFirst, Stage, play_until }
import ./helpers { asks_before, asks_before_reload, open_yard, point_at, press_in_yard }

with test_tabs

test "the browser asks before a reload after one press in the yard, even if Watch is chosen" {
  set_time_limit(10m)
  tab = open_yard()
  press_in_yard(tab, vec2(84, 60))
  tab.click("Watch")
  wait(1s)
  expect asks_before_reload(tab)
}

table Visit     | is_work: Bool {
  idle          | false
  all_but_press | false
  pointer       | true
  space_bar     | true
  gpu_lost      | true
}

fn make_visit(tab: BrowserTab, visit: Visit) {
  match visit {
    :idle => wait(10s)
    :all_but_press => {
      point_at(tab, vec2(84, 60))
      tab.press("right")
      tab.press_in("Rake", "space")
      tab.click("Watch")
    }

    :pointer => press_in_yard(tab, vec2(84, 60))
    :space_bar => {
      tab.press_in(css("canvas"), "space")
      tab.click("Watch")
    }

    :gpu_lost => {
      press_in_yard(tab, vec2(84, 60))
      tab.lose_gpu(missing_for: 1m)
    }
  }

  wait(500ms)
}

test "the browser asks before the page is left just if the player has pressed in the yard" {
  set_time_limit(10m)
  visit = each(Visit.all)
  tab = open_yard()
  make_visit(tab, visit)
  expect asks_before(tab, () => tab.visit("/")) == visit.is_work
}

test "the browser doesn't ask when there's no GPU, and so no autumn to lose" {
  tab = test_tabs.open_tab("/")
  tab.click(css("canvas"))
  expect not asks_before_reload(tab)
}

test "the browser stops asking at the ending, until there's a press in the next autumn"
    with Autumns = LastLeafFirst {} {
  set_time_limit(10m)
  stage = each(Stage.all)
  tab = open_yard()
  play_until(tab, stage)
  expect asks_before_reload(tab) == stage.asks
}
