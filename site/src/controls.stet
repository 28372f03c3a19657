// The player's controls: what's chosen, the press that's under way, and who gets each key and each
// move of the pointer. `Page` only passes its events on, and session.stet only reads the outcome.
import browser
import shading { Vec2, vec2 }
import widgets/shortcuts { Command }
import ./rules/boards { Drag }
import ./rules/gardener { Request, Tool }
import ./rules/grid
import ./rules/timing { step_seconds }
import ./viewport

// The player either holds a tool, or watches the gardener work.
pub table Choice | label: Str | tool: Tool? | hint: Str {
  blower         | "Blower"   | Tool.blower | "Hold to blow, and sweep from side to side. Wet leaves hang on."
  rake           | "Rake"     | Tool.rake   | "Drag to push leaves along. It shifts the wet ones too."
  bag            | "Bag"      | Tool.bag    | "Press to carry the bag. It takes strays at once, but a pile is slow unless herded in."
  watch          | "Watch"    | none        | "The gardener is working alone. Press in the yard to take over."
  boards         | "Boards"   | Tool.boards | "Drag to stand a board. Tap one to take it up."
  jump           | "Jump"     | Tool.jump   | "Press on a pile to leap in, and send it flying."
}

const commands =
  Choice.all.map(choice => Command { id: choice, label: choice.label, keys: "{Int(choice) + 1}" })

// In cells a second.
const arrow_speed: F32 = 45

table Arrow | code: Str    | x: F32 | y: F32 {
  left      | "ArrowLeft"  | -1.0   | 0.0
  right     | "ArrowRight" | 1.0    | 0.0
  up        | "ArrowUp"    | 0.0    | -1.0
  down      | "ArrowDown"  | 0.0    | 1.0
}

type Presser = pointer(Int) | space_bar

// There's one press at a time, and only whatever began it can end it. `drag_start` is where a board
// is being marked out from.
data Press { by: Presser, drag_start: Vec2? }

// A drag with the boards, or a press to jump, may begin and end between two frames, so it waits
// for the next.
pub type Deed = drag(Drag) | jump(Vec2)

// Where the pointer or the arrows have asked the gardener to work.
var target = vec2(84, 65)
var tool = Tool.blower
var press: Press? = none
var deeds: List<Deed> = []
var held_arrows: List<Arrow> = []
var number_keys = shortcuts.Listener()

// The gardener's own presses are all number 0, so the player's start at 1.
var press_number: u32 = 1

// While the player is watching, the gardener works alone.
pub var is_watching = false
pub var has_played = false
pub var has_pressed_this_autumn = false

pub live chosen =
  Choice.all.first_where(choice => not @is_watching and choice.tool == @tool) else Choice.watch

pub live request = Request {
  at: @target,
  tool: @tool,
  is_pressed: @press is not none,
  press: @press_number,
}

pub live drag = @press?.drag_start.map(from => Drag { from, to: @target })

pub fn take_deeds() -> List<Deed> { replace(edit @deeds, []) }

// A press may be held into the next autumn, but nothing that it began is.
pub fn begin_autumn() {
  cancel_drag()
  (@deeds, @has_pressed_this_autumn) = ([], false)
}

pub fn choose(choice: Choice) {
  if choice.tool != @tool { cancel_drag() }
  if choice.tool is some(wanted) {
    @tool = wanted
    take_over()
  } else {
    @is_watching = true
  }
}

fn take_over() { (@is_watching, @has_played) = (false, true) }

// The press.

fn is_pressed_by(presser: Presser) -> Bool { @press?.by == presser }

fn begin_press(by: Presser) {
  @press = Press { by, drag_start: if @tool == :boards { @target } else { none } }
  @press_number = @press_number +% 1
  @has_pressed_this_autumn = true
  if @tool == :jump { @deeds.push(:jump(@target)) }
  take_over()
}

fn end_press(by: Presser) {
  if not is_pressed_by(by) { return }
  if @drag is some(finished) { @deeds.push(:drag(finished)) }
  @press = none
}

// It ends without standing a board or taking one up.
fn cancel_press(by: Presser) {
  if is_pressed_by(by) { @press = none }
}

// The press goes on, but marks out no board.
pub fn cancel_drag() {
  if edit @press is some(held) { held.drag_start = none }
}

// The pointer.

// Only the main button works a tool, and a second finger doesn't take it from the first.
pub fn press_in_yard(event: PointerEvent) {
  if event.button != 0 or @press is not none { return }
  follow(event)
  begin_press(:pointer(event.id))
}

pub fn let_go(event: PointerEvent) { end_press(:pointer(event.id)) }

pub fn lose_pointer(event: PointerEvent) { cancel_press(:pointer(event.id)) }

pub fn follow(event: PointerEvent) {
  if may_steer(event) { @target = viewport.point_under(event) }
}

// Space stands in for the mouse's button, so a finger can't take the tool from it either.
fn may_steer(event: PointerEvent) -> Bool {
  held = @press else return true
  match held.by {
    :pointer(id) => event.id == id
    :space_bar => not event.touch
  }
}

// The yard keeps the mouse while its button is down, even over a control. So must Space.
pub fn move_anywhere(event: PointerEvent) {
  leave_button()
  if is_pressed_by(:space_bar) { follow(event) }
}

// The keys.

// The yard takes the focus along with any key that's meant for it.
pub fn key_down(event: KeyEvent) {
  if @number_keys.press(event, commands) is some(choice) {
    choose(choice)
  } else if is_for_browser(event) {
    return
  } else if Arrow.all.first_where(one => one.code == event.key) is some(arrow) {
    if not @held_arrows.has(arrow) { @held_arrows.push(arrow) }
    take_over()
  } else if event.key == " " and not is_on_button() {
    // A key that's held down repeats, but that's still one press.
    if @press is none and not event.repeat { begin_press(:space_bar) }
  } else {
    return
  }

  focus_yard()
}

fn is_for_browser(event: KeyEvent) -> Bool { event.alt or event.ctrl or event.meta }

pub fn key_up(event: KeyEvent) {
  @held_arrows.retain(arrow => arrow.code != event.key)
  if event.key == " " { end_press(:space_bar) }
}

// For when the yard loses the focus, since a key that's let go in another window is never reported.
pub fn release_keys() {
  @held_arrows.clear()
  cancel_press(:space_bar)
}

// Moves the target as far as the arrows take it in one step. They go by the screen.
pub fn steer() {
  if @held_arrows.is_empty() { return }
  var way = Vec2.zero()
  for arrow in @held_arrows { way += vec2(arrow.x, arrow.y) }
  moved = @target + viewport.heading_of(way) * (arrow_speed * step_seconds)
  @target = moved.max(Vec2.zero()).min(grid.extent)
}

// The focus.

fn focus_yard() { Window.focus("yard") }

// A button that has the focus has Space to itself.
fn is_on_button() -> Bool { not Window.find("button:focus", "").is_empty() }

// So any use of the pointer hands the focus back. A tap only moves it after `pointerup`, and a
// finger that's held down sends no `mouseup`.
pub fn leave_button() {
  if is_on_button() { focus_yard() }
}

// A click on a control would take the focus from the yard, which would end Space's press.
pub fn mouse_down_anywhere(event: PointerEvent) {
  if is_pressed_by(:space_bar) { event.prevent_default() }
}
