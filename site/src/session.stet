// The page's state: it passes what the player asks for to the yard, steps that 60 times a second,
// and draws it on each frame.
import browser
import gpu
import graphics
import router
import widgets/toasts
import ./controls { Deed }
import ./picture/picture { Picture }
import ./report { Report }
import ./rules/grid { Cell }
import ./rules/routine { Routine }
import ./rules/trees { Species }
import ./rules/yard { Yard }
import ./viewport

const step_seconds = 1.0 / 60.0

// Each pixel is drawn over many times, so a very fine screen gets fewer than it has.
const most_pixels = 2_500_000

pub type Opening = fresh | last_leaf(Cell)

// How each autumn begins. It's always fresh for a player, but a test can skip to the last leaf.
pub port Autumns {
  opening(year: u32) -> Opening
}

pub data FreshAutumns {}

pub FreshAutumns is Autumns {
  fn opening(self, _year: u32) -> Opening { :fresh }
}

pub var has_gpu: Bool? = none
pub var latest: Report? = none

// Each year's leaves fall differently.
var year: u32 = 1

// A picture only works on the GPU that made it, so it has to know when that one has gone.
var gpus_lost = 0

pub fn next_autumn() {
  (@year, @latest) = (@year +% 1, none)
  controls.begin_autumn()
}

// An autumn isn't saved, so leaving partway through would throw the player's work away.
task guard_work {
  run while controls.has_pressed_this_autumn
    and @latest is some(report)
    and report.tidy_after is none

  await router.ask_before_leaving("Leave the yard? This autumn won't be saved.")
}

// Somebody who's only watching needn't press anything to see another year.
task go_on_alone {
  run while controls.is_watching and @latest?.tidy_after is not none

  await sleep(30s)
  next_autumn()
}

// If a visitor does nothing at first, the gardener shows how it's done.
task begin_alone {
  run while @latest is not none and not controls.has_played
  restart on controls.request

  await sleep(4s)
  controls.choose(:watch)
}

// A browser may take its GPU away, as after a long sleep, and then have none for a while.
task find_gpu {
  loop {
    @has_gpu = await gpu.start()
    if @has_gpu == true {
      await gpu.lost()
      @has_gpu = none
      @gpus_lost += 1
    }

    await sleep(2s)
  }
}

// The yard isn't kept on the GPU, so the work so far outlasts the loss of one.
pub fn play(canvas: HTMLCanvasElement) {
  loop {
    this_year = @year
    var autumn = match Autumns.opening(this_year) {
      :fresh => Yard(this_year)
      :last_leaf(cell) => Yard.nearly_tidy(this_year, cell)
    }

    while @year == this_year {
      await until @has_gpu == true
      await play_on_this_gpu(canvas, edit autumn, this_year)
    }
  }
}

fn play_on_this_gpu(canvas: HTMLCanvasElement, edit autumn: Yard, this_year: u32) {
  lost_before = @gpus_lost
  var shown = Picture(autumn), alone = Routine(autumn)
  var last_frame = await Window.next_frame(), unspent = step_seconds / 4.0
  loop {
    now = await Window.next_frame()
    if @gpus_lost != lost_before or @year != this_year { return }

    for deed in controls.take_deeds() { carry_out(deed, edit autumn) }

    // Steps are all the same length. A hidden tab gets no frames, so the gap is limited.
    seconds = min((now - last_frame) / 1000.0, 4.0 * step_seconds)
    last_frame = now
    unspent += seconds
    while unspent >= step_seconds {
      controls.steer()
      if not controls.is_watching { alone = Routine(autumn) }
      if controls.is_watching { alone.step(edit autumn) } else { autumn.step(controls.request) }
      unspent -= step_seconds
    }

    publish(Report.of(autumn))
    graphics.resize_to_display(canvas, most_pixels: most_pixels)
    shown.draw(canvas, viewport.framing(), autumn, controls.drag, F32(seconds))
  }
}

fn carry_out(deed: Deed, edit autumn: Yard) {
  match deed {
    :jump(spot) => if autumn.jump_to(spot) is some(refusal) { say_why(refusal.reason) }
    :drag(finished) => if finished.board() is some(board) {
      if autumn.put_up(board) is some(refusal) { say_why(refusal.reason) }
    } else {
      autumn.take_up(finished.from)
    }
  }
}

// Only a toast with a button goes when its caller is stopped, as the last refusal has to. The
// styles hide the button.
action say_why(reason: Text) {
  restart if running

  _ = await toasts.show_with_button(reason, "", kind: :warning, duration: 3s)
}

fn publish(now: Report) {
  for k in (@latest?.found.size else 0)..now.found.size {
    name = now.found[k].title.lower_ascii()
    toasts.show("You've uncovered a pale {name} leaf. That's {k + 1} of {Species.all.size}.")
  }

  @latest = now
}
