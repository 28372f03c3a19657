// The page's state: it passes what the player asks for to the yard, steps that 60 times a second,
// and draws it on each frame.
import browser
import gpu
import graphics
import router
import shading { Vec2, vec2 }
import widgets/toasts
import ./picture/framing { Framing }
import ./picture/picture { Picture }
import ./report { Report }
import ./rules/boards { Drag }
import ./rules/gardener { Request, Tool }
import ./rules/grid { Cell }
import ./rules/routine { Routine }
import ./rules/trees { Species }
import ./rules/yard { Yard }

const step_seconds = 1.0 / 60.0

// Each pixel is drawn over many times, so a very fine screen gets fewer than it has.
const most_pixels = 2_500_000

// In cells a second.
const arrow_speed: F32 = 45

table Arrow | code: Str    | x: F32 | y: F32 {
  left      | "ArrowLeft"  | -1.0   | 0.0
  right     | "ArrowRight" | 1.0    | 0.0
  up        | "ArrowUp"    | 0.0    | -1.0
  down      | "ArrowDown"  | 0.0    | 1.0
}

type Deed = drag(Drag) | jump(Vec2)

type Presser = pointer(Int) | space_bar

// Space stands in for the mouse's button, so a finger can't take the tool from it either.
fn Presser.is_steered_by(self, event: PointerEvent) -> Bool {
  match self {
    :pointer(id) => event.id == id
    :space_bar => not event.touch
  }
}

pub type Opening = fresh | last_leaf(Cell)

// How each autumn begins. It's always fresh for a player, but a test can skip to the last leaf.
pub port Autumns {
  opening(year: u32) -> Opening
}

pub data FreshAutumns {}

pub FreshAutumns is Autumns {
  fn opening(self, _year: u32) -> Opening { :fresh }
}

pub var has_gpu: Bool? = none
pub var latest: Report? = none

// The gardener's own presses are all number 0, so the player's start at 1.
pub var request = Request { at: vec2(84, 65), press: 1 }
var pressed_by = Presser.space_bar
pub live is_space_held = @request.is_pressed and @pressed_by == :space_bar
var held_arrows: List<Arrow> = []

// A drag with the boards, or a press to jump, may begin and end between two frames, so it waits
// here for the next.
var deeds: List<Deed> = []
var drag_start: Vec2? = none
live drag = @drag_start.map(from => Drag { from, to: @request.at })

// While the player is watching, the gardener works alone.
pub var is_watching = false
var has_played = false
var has_pressed_this_autumn = false

// Each year's leaves fall differently.
var year: u32 = 1

// A picture only works on the GPU that made it, so it has to know when that one has gone.
var gpus_lost = 0

// Only the main button works a tool, and a second finger doesn't take it from the first.
pub fn press(event: PointerEvent) {
  if event.button != 0 or @request.is_pressed { return }
  follow(event)
  begin_press(:pointer(event.id))
}

fn begin_press(presser: Presser) {
  (@request.is_pressed, @pressed_by) = (true, presser)
  @request.press = @request.press +% 1
  @has_pressed_this_autumn = true
  if @request.tool == :boards { @drag_start = @request.at }
  if @request.tool == :jump { @deeds.push(:jump(@request.at)) }
  take_over()
}

fn end_press() {
  if @drag is some(finished) { @deeds.push(:drag(finished)) }
  cancel_press()
}

fn cancel_press() { (@request.is_pressed, @drag_start) = (false, none) }

pub fn cancel_drag() { @drag_start = none }

pub fn follow(event: PointerEvent) {
  if @request.is_pressed and not @pressed_by.is_steered_by(event) { return }
  pixel = vec2(F32(event.client_x), F32(event.client_y))
  @request.at = window_framing().point_at(pixel / window_size())
}

fn window_size() -> Vec2 {
  (width, height) = Window.size()
  vec2(F32(max(width, 1)), F32(max(height, 1)))
}

fn window_framing() -> Framing { Framing(window_size().x, window_size().y) }

pub fn let_go(event: PointerEvent) {
  if @pressed_by == Presser.pointer(event.id) { end_press() }
}

pub fn lose_pointer(event: PointerEvent) {
  if @pressed_by == Presser.pointer(event.id) { cancel_press() }
}

// Returns whether the key was an arrow. With Alt, Ctrl or Meta, it's left to the browser.
pub fn hold_arrow(event: KeyEvent) -> Bool {
  if is_for_browser(event) { return false }
  arrow = Arrow.all.first_where(one => one.code == event.key) else return false
  if not @held_arrows.has(arrow) { @held_arrows.push(arrow) }
  take_over()
  true
}

// The same for Space. A key that's held down repeats, but that's still one press.
pub fn hold_space(event: KeyEvent) -> Bool {
  if event.key != " " or is_for_browser(event) { return false }
  if not @request.is_pressed and not event.repeat { begin_press(:space_bar) }
  true
}

fn is_for_browser(event: KeyEvent) -> Bool { event.alt or event.ctrl or event.meta }

pub fn release_key(event: KeyEvent) {
  @held_arrows.retain(arrow => arrow.code != event.key)
  if event.key == " " and @pressed_by == :space_bar { end_press() }
}

// A key that's let go in another window is never reported.
pub fn release_keys() {
  @held_arrows.clear()
  if @pressed_by == :space_bar { cancel_press() }
}

// The arrows go by the screen, so they turn with the yard.
fn steer() {
  if @held_arrows.is_empty() { return }
  var way = Vec2.zero()
  for arrow in @held_arrows { way += vec2(arrow.x, arrow.y) }
  framing = window_framing()
  heading = (framing.unturn(way) - framing.unturn(Vec2.zero())).normalize_or_zero()
  moved = @request.at + heading * (arrow_speed * F32(step_seconds))
  @request.at = moved.max(Vec2.zero()).min(grid.extent)
}

pub fn choose(tool: Tool) {
  if tool != @request.tool { cancel_drag() }
  @request.tool = tool
  take_over()
}

fn take_over() { (@is_watching, @has_played) = (false, true) }

pub fn watch() {
  cancel_drag()
  @is_watching = true
}

pub fn next_autumn() {
  (@year, @latest, @has_pressed_this_autumn) = (@year +% 1, none, false)
  (@drag_start, @deeds) = (none, [])
}

// An autumn isn't saved, so leaving partway through would throw the player's work away.
task guard_work {
  run while @has_pressed_this_autumn and @latest is some(report) and report.tidy_after is none

  await router.ask_before_leaving("Leave the yard? This autumn won't be saved.")
}

// Somebody who's only watching needn't press anything to see another year.
task go_on_alone {
  run while @is_watching and @latest?.tidy_after is not none

  await sleep(30s)
  next_autumn()
}

// If a visitor does nothing at first, the gardener shows how it's done.
task begin_alone {
  run while @latest is not none and not @has_played
  restart on @request

  await sleep(4s)
  watch()
}

// A browser may take its GPU away, as after a long sleep, and then have none for a while.
task find_gpu {
  loop {
    @has_gpu = await gpu.start()
    if @has_gpu == true {
      await gpu.lost()
      @has_gpu = none
      @gpus_lost += 1
    }

    await sleep(2s)
  }
}

// The yard isn't kept on the GPU, so the work so far outlasts the loss of one.
pub fn play(canvas: HTMLCanvasElement) {
  loop {
    this_year = @year
    var autumn = match Autumns.opening(this_year) {
      :fresh => Yard(this_year)
      :last_leaf(cell) => Yard.nearly_tidy(this_year, cell)
    }

    while @year == this_year {
      await until @has_gpu == true
      await play_on_this_gpu(canvas, edit autumn, this_year)
    }
  }
}

fn play_on_this_gpu(canvas: HTMLCanvasElement, edit autumn: Yard, this_year: u32) {
  lost_before = @gpus_lost
  var shown = Picture(autumn), alone = Routine(autumn)
  var last_frame = await Window.next_frame(), unspent = step_seconds / 4.0
  loop {
    now = await Window.next_frame()
    if @gpus_lost != lost_before or @year != this_year { return }

    for deed in @deeds { carry_out(deed, edit autumn) }
    @deeds.clear()

    // Steps are all the same length. A hidden tab gets no frames, so the gap is limited.
    seconds = min((now - last_frame) / 1000.0, 4.0 * step_seconds)
    last_frame = now
    unspent += seconds
    while unspent >= step_seconds {
      steer()
      if not @is_watching { alone = Routine(autumn) }
      if @is_watching { alone.step(edit autumn) } else { autumn.step(@request) }
      unspent -= step_seconds
    }

    publish(Report.of(autumn))
    graphics.resize_to_display(canvas, most_pixels: most_pixels)
    shown.draw(canvas, window_framing(), autumn, @drag, F32(seconds))
  }
}

fn carry_out(deed: Deed, edit autumn: Yard) {
  match deed {
    :jump(spot) => if autumn.jump_to(spot) is some(refusal) { say_why(refusal.reason) }
    :drag(finished) => if finished.board() is some(board) {
      if autumn.put_up(board) is some(refusal) { say_why(refusal.reason) }
    } else {
      autumn.take_up(finished.from)
    }
  }
}

// Only a toast with a button goes when its caller is stopped, as the last refusal has to. The
// styles hide the button.
action say_why(reason: Text) {
  restart if running

  _ = await toasts.show_with_button(reason, "", kind: :warning, duration: 3s)
}

fn publish(now: Report) {
  for k in (@latest?.found.size else 0)..now.found.size {
    name = now.found[k].title.lower_ascii()
    toasts.show("You've uncovered a pale {name} leaf. That's {k + 1} of {Species.all.size}.")
  }

  @latest = now
}
