// The page: the yard fills the window, and the controls float over it.
import browser
import icons { Icon }
import widgets/shortcuts { Command }
import widgets/toasts
import widgets/tooltips
import ./readouts { Readouts }
import ./rules/boards { board_count }
import ./rules/gardener { Tool }
import ./session { Autumns, FreshAutumns }

with Autumns = FreshAutumns {}

// The player either holds a tool, or watches the gardener work.
pub table Choice | label: Str | tool: Tool? | hint: Str {
  blower         | "Blower"   | Tool.blower | "Hold to blow, and sweep from side to side. Wet leaves hang on."
  rake           | "Rake"     | Tool.rake   | "Drag to push leaves along. It shifts the wet ones too."
  bag            | "Bag"      | Tool.bag    | "Press to carry the bag. It takes strays at once, but a pile is slow unless herded in."
  watch          | "Watch"    | none        | "The gardener is working alone. Press in the yard to take over."
  boards         | "Boards"   | Tool.boards | "Drag to stand a board. Tap one to take it up."
  jump           | "Jump"     | Tool.jump   | "Press on a pile to leap in, and send it flying."
}

const commands =
  Choice.all.map(choice => Command { id: choice, label: choice.label, keys: "{Int(choice) + 1}" })

live chosen = Choice.all.first_where(
  choice => not session.is_watching and choice.tool == session.request.tool
) else Choice.watch

fn choose(choice: Choice) {
  if choice.tool is some(tool) { session.choose(tool) } else { session.watch() }
}

// A button that has the focus has Space to itself.
fn is_on_button() -> Bool { not Window.find("button:focus", "").is_empty() }

// So any use of the pointer hands the focus back. A tap only moves it after `pointerup`, and a
// finger that's held down sends no `mouseup`.
fn leave_button() {
  if is_on_button() { Window.focus("yard") }
}

view Page() {
  var keys = shortcuts.Listener()

  <main
    class="dark"
    on.keydown={
      if @keys.press(event, commands) is some(choice) {
        choose(choice)
        Window.focus("yard")
      }
      if session.hold_arrow(event) { Window.focus("yard") }
      if not is_on_button() and session.hold_space(event) { Window.focus("yard") }
    }
    on.keyup={session.release_key(event)}
    on.pointermove={
      leave_button()

      // The yard keeps the mouse while its button is down, even over a control. So must Space.
      if session.is_space_held { session.follow(event) }
    }
    on.mousedown={
      // Losing the focus would end Space's press.
      if session.is_space_held { event.prevent_default() }
    }
    on.pointerup={leave_button()}
    on.mouseup={leave_button()}
  >
    <canvas
      id="yard"
      role="application"
      tabindex="0"
      aria-label="A fenced yard under five trees, full of red and yellow leaves"
      on.mount={await session.play(element)}
      on.pointerdown={session.press(event)}
      on.pointermove={session.follow(event)}
      on.pointerup={session.let_go(event)}
      on.pointercancel={session.lose_pointer(event)}
      on.keydown.escape={session.cancel_drag()}
      on.blur={session.release_keys()}
    ></canvas>
    if session.has_gpu == false {
      <p class="notice">"This page needs WebGPU."</p>
    } else {
      if session.latest is some(report) { <Readouts report={report}/> }
      if session.latest?.tidy_after is some(time) { <Ending time={time}/> }
      <Toolbar/>
    }
    <toasts.ToastList/>
    <tooltips.Tooltips/>
  </main>
}

view Toolbar() {
  live spare = session.latest?.spare_boards else board_count

  <footer class="toolbar">
    <p class="hint">
      <span class="keys">
        "Move with the arrow keys, and "
        if @chosen == :jump { "press Space to jump. " } else { "hold Space to work. " }
      </span>
      <span>
        {@chosen.hint}
        if @chosen == :boards { " You have {@spare} spare." }
      </span>
    </p>
    <div class="segmented" role="group" aria-label="Tool">
      for choice in Choice.all {
        <button
          aria-pressed={@chosen == choice}
          data-tip={choice.label}
          data-tip-keys="{Int(choice) + 1}"
          on.click={choose(choice)}
        >
          match choice {
            :blower => <Icon name={icons.wind}/>
            :rake => <Icon name={icons.brush_cleaning}/>
            :bag => <Icon name={icons.shopping_bag}/>
            :watch => <Icon name={icons.coffee}/>
            :boards => <Icon name={icons.fence}/>
            :jump => <Icon name={icons.rabbit}/>
          }
          <span class="name">{choice.label}</span>
          if choice == :boards { <span class="spare" aria-hidden="true">"{@spare}"</span> }
        </button>
      }
    </div>
  </footer>
}

view Ending(time: Str) {
  <section class="ending" role="status">
    <h2>"Every leaf is in a bag."</h2>
    <p>"It took {time}."</p>
    <button class="primary" on.click={session.next_autumn()}>"Next autumn"</button>
  </section>
}
