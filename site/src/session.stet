// The page's state: it passes what the player asks for to the yard, steps that 60 times a second,
// and draws it on each frame.
import browser
import gpu
import graphics
import shading { vec2 }
import widgets/toasts
import ./picture/framing { Framing }
import ./picture/picture { Picture }
import ./report { Report }
import ./rules/gardener { Request, Tool }
import ./rules/grid { Cell }
import ./rules/routine { Routine }
import ./rules/trees { Species }
import ./rules/yard { Yard }

const step_seconds = 1.0 / 60.0

// Each pixel is drawn over many times, so a very fine screen gets fewer than it has.
const most_pixels = 2_500_000

pub type Opening = fresh | last_leaf(Cell)

// How each autumn begins. It's always fresh for a player, but a test can skip to the last leaf.
pub port Autumns {
  opening(year: u32) -> Opening
}

pub data FreshAutumns {}

pub FreshAutumns is Autumns {
  fn opening(self, _year: u32) -> Opening { :fresh }
}

pub var has_gpu: Bool? = none
pub var latest: Report? = none

// The gardener's own presses are all number 0, so the player's start at 1.
pub var request = Request { at: vec2(84, 65), press: 1 }
var pressed_by = 0

// While the player is watching, the gardener works alone.
pub var is_watching = false
var has_played = false

// Each year's leaves fall differently.
var year: u32 = 1

// A picture only works on the GPU that made it, so it has to know when that one has gone.
var gpus_lost = 0

// Only the main button works a tool, and a second finger doesn't take it from the first.
pub fn press(event: PointerEvent) {
  if event.button != 0 or @request.is_pressed { return }
  follow(event)
  (@request.is_pressed, @pressed_by) = (true, event.id)
  @request.press = @request.press +% 1
  take_over()
}

pub fn follow(event: PointerEvent) {
  if @request.is_pressed and event.id != @pressed_by { return }
  (width, height) = (F32(max(event.width, 1.0)), F32(max(event.height, 1.0)))
  @request.at = Framing(width, height).point_at(vec2(F32(event.x) / width, F32(event.y) / height))
}

pub fn let_go(event: PointerEvent) {
  if event.id == @pressed_by { @request.is_pressed = false }
}

pub fn choose(tool: Tool) {
  @request.tool = tool
  take_over()
}

fn take_over() { (@is_watching, @has_played) = (false, true) }

pub fn watch() { @is_watching = true }

pub fn next_autumn() { (@year, @latest) = (@year +% 1, none) }

// Somebody who's only watching needn't press anything to see another year.
task go_on_alone {
  run while @is_watching and @latest?.tidy_after is not none

  await sleep(30s)
  next_autumn()
}

// If a visitor does nothing at first, the gardener shows how it's done.
task begin_alone {
  run while @latest is not none and not @has_played
  restart on @request

  await sleep(4s)
  watch()
}

// A browser may take its GPU away, as after a long sleep, and then have none for a while.
task find_gpu {
  loop {
    @has_gpu = await gpu.start()
    if @has_gpu == true {
      await gpu.lost()
      @has_gpu = none
      @gpus_lost += 1
    }

    await sleep(2s)
  }
}

// The yard isn't kept on the GPU, so the work so far outlasts the loss of one.
pub fn play(canvas: HTMLCanvasElement) {
  loop {
    this_year = @year
    var autumn = match Autumns.opening(this_year) {
      :fresh => Yard(this_year)
      :last_leaf(cell) => Yard.nearly_tidy(this_year, cell)
    }

    while @year == this_year {
      await until @has_gpu == true
      await play_on_this_gpu(canvas, edit autumn, this_year)
    }
  }
}

fn play_on_this_gpu(canvas: HTMLCanvasElement, edit autumn: Yard, this_year: u32) {
  lost_before = @gpus_lost
  var shown = Picture(autumn), alone = Routine(autumn)
  var last_frame = await Window.next_frame(), unspent = step_seconds / 4.0
  loop {
    now = await Window.next_frame()
    if @gpus_lost != lost_before or @year != this_year { return }

    // Steps are all the same length. A hidden tab gets no frames, so the gap is limited.
    seconds = min((now - last_frame) / 1000.0, 4.0 * step_seconds)
    last_frame = now
    unspent += seconds
    while unspent >= step_seconds {
      if not @is_watching { alone = Routine(autumn) }
      autumn.step(if @is_watching { alone.next_request(autumn) } else { @request })
      unspent -= step_seconds
    }

    publish(Report.of(autumn))
    graphics.resize_to_display(canvas, most_pixels: most_pixels)
    shown.draw(canvas, autumn, F32(seconds))
  }
}

fn publish(now: Report) {
  for k in (@latest?.found.size else 0)..now.found.size {
    name = now.found[k].title.lower_ascii()
    toasts.show("You've uncovered a pale {name} leaf. That's {k + 1} of {Species.all.size}.")
  }

  @latest = now
}
