// The page: the yard fills the window, and the controls float over it.
import browser
import icons { Icon }
import widgets/shortcuts { Command }
import widgets/toasts
import widgets/tooltips
import ./gardener { Tool }
import ./readouts { Readouts }
import ./session

const commands: List<Command<Tool>> = [
  Command { id: Tool.blower, label: "Blower", keys: "1" },
  Command { id: Tool.rake, label: "Rake", keys: "2" },
  Command { id: Tool.bag, label: "Bag", keys: "3" },
]

table hint(tool: Tool) -> Str {
  :blower => "Hold to blow, and sweep from side to side. Wet leaves hang on."
  :rake   => "Drag to push leaves along. It shifts the wet ones too."
  :bag    => "Press to carry the bag. Put it down by a pile, and herd the leaves in."
}

view Page() {
  var keys = shortcuts.Listener()

  <main
    class="dark"
    on.keydown={if @keys.press(event, commands) is some(tool) { session.choose(tool) }}
  >
    <canvas
      role="img"
      aria-label="A fenced yard under five trees, full of red and yellow leaves"
      on.mount={await session.play(element)}
      on.pointerdown={session.follow(event, true)}
      on.pointermove={session.follow(event, session.request.is_pressed)}
      on.pointerup={session.follow(event, false)}
      on.pointercancel={session.let_go()}
    ></canvas>
    if session.has_gpu == false {
      <p class="notice">"This page needs WebGPU."</p>
    } else {
      if session.latest is some(report) { <Readouts report={report}/> }
      <Toolbar/>
    }
    <toasts.ToastList/>
    <tooltips.Tooltips/>
  </main>
}

view Toolbar() {
  <footer class="toolbar">
    <p class="hint">{hint(session.request.tool)}</p>
    <div class="segmented" role="group" aria-label="Tool">
      for tool in Tool.all {
        <button
          aria-pressed={session.request.tool == tool}
          data-tip={tool.title}
          data-tip-keys="{Int(tool) + 1}"
          on.click={session.choose(tool)}
        >
          match tool {
            :blower => <Icon name={icons.wind}/>
            :rake => <Icon name={icons.brush_cleaning}/>
            :bag => <Icon name={icons.shopping_bag}/>
          }
          {tool.title}
        </button>
      }
    </div>
  </footer>
}
