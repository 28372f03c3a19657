// The page: the yard fills the window, and the controls float over it.
import browser
import icons { Icon }
import widgets/toasts
import widgets/tooltips
import ./controls { Choice }
import ./device
import ./readouts { Readouts }
import ./rules/boards { board_count }
import ./session
import ./years { Autumns, FreshAutumns }

with Autumns = FreshAutumns {}

view Page() {
  <main
    class="dark"
    on.keydown={controls.key_down(event)}
    on.keyup={controls.key_up(event)}
    on.pointermove={controls.move_anywhere(event)}
    on.mousedown={controls.mouse_down_anywhere(event)}
    on.pointerup={controls.leave_button()}
    on.mouseup={controls.leave_button()}
  >
    <canvas
      id="yard"
      role="application"
      tabindex="0"
      aria-label="A fenced yard under five trees, full of red and yellow leaves"
      on.mount={await session.play(element)}
      on.pointerdown={controls.press_in_yard(event)}
      on.pointermove={controls.follow(event)}
      on.pointerup={controls.let_go(event)}
      on.pointercancel={controls.lose_pointer(event)}
      on.keydown.escape={controls.cancel_drag()}
      on.blur={controls.release_keys()}
    ></canvas>
    if device.has_gpu == false {
      <p class="notice">"This page needs WebGPU."</p>
    } else {
      if years.latest is some(report) { <Readouts report={report}/> }
      if years.latest?.tidy_after is some(time) { <Ending time={time}/> }
      <Toolbar/>
    }
    <toasts.ToastList/>
    <tooltips.Tooltips/>
  </main>
}

view Toolbar() {
  live spare = years.latest?.spare_boards else board_count

  <footer class="toolbar">
    <p class="hint">
      <span class="keys">
        "Move with the arrow keys, and "
        if controls.chosen == :jump { "press Space to jump. " } else { "hold Space to work. " }
      </span>
      <span>
        {controls.chosen.hint}
        if controls.chosen == :boards { " You have {@spare} spare." }
      </span>
    </p>
    <div class="segmented" role="group" aria-label="Tool">
      for choice in Choice.all {
        <button
          aria-pressed={controls.chosen == choice}
          data-tip={choice.label}
          data-tip-keys="{Int(choice) + 1}"
          on.click={controls.choose(choice)}
        >
          match choice {
            :blower => <Icon name={icons.wind}/>
            :rake => <Icon name={icons.brush_cleaning}/>
            :bag => <Icon name={icons.shopping_bag}/>
            :watch => <Icon name={icons.coffee}/>
            :boards => <Icon name={icons.fence}/>
            :jump => <Icon name={icons.rabbit}/>
          }
          <span class="name">{choice.label}</span>
          if choice == :boards { <span class="spare" aria-hidden="true">"{@spare}"</span> }
        </button>
      }
    </div>
  </footer>
}

view Ending(time: Str) {
  <section class="ending" role="status">
    <h2>"Every leaf is in a bag."</h2>
    <p>"It took {time}."</p>
    <button class="primary" on.click={years.next_autumn()}>"Next autumn"</button>
  </section>
}
