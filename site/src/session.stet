// Runs the frames. Each one passes what the player has asked for to the yard, steps that as often
// as is due, and draws it.
import browser
import graphics
import ./controls { Deed }
import ./device
import ./notices
import ./picture/picture { Picture }
import ./report { Report }
import ./rules/routine { Routine }
import ./rules/timing { precise_step_seconds }
import ./rules/yard { Yard }
import ./viewport
import ./years

// Each pixel is drawn over many times, so a very fine screen gets fewer than it has.
const most_pixels = 2_500_000

// The yard isn't kept on the GPU, so the work so far outlasts the loss of one.
pub fn play(canvas: HTMLCanvasElement) {
  loop {
    this_year = years.year
    var autumn = years.opening_yard()
    while years.year == this_year {
      await until device.has_gpu == true
      await play_on_this_gpu(canvas, edit autumn, this_year)
    }
  }
}

fn play_on_this_gpu(canvas: HTMLCanvasElement, edit autumn: Yard, this_year: u32) {
  lost_before = device.gpus_lost
  var shown = Picture(autumn), alone = Routine(autumn)
  var last_frame = await Window.next_frame(), unspent = precise_step_seconds / 4.0
  loop {
    now = await Window.next_frame()
    if device.gpus_lost != lost_before or years.year != this_year { return }

    for deed in controls.take_deeds() { carry_out(deed, edit autumn) }

    // Steps are all the same length. A hidden tab gets no frames, so the gap is limited.
    seconds = min((now - last_frame) / 1000.0, 4.0 * precise_step_seconds)
    last_frame = now
    unspent += seconds
    while unspent >= precise_step_seconds {
      controls.steer()
      if not controls.is_watching { alone = Routine(autumn) }
      if controls.is_watching { alone.step(edit autumn) } else { autumn.step(controls.request) }
      unspent -= precise_step_seconds
    }

    years.publish(Report.of(autumn))
    graphics.resize_to_display(canvas, most_pixels: most_pixels)
    shown.draw(canvas, viewport.framing(), autumn, controls.drag, F32(seconds))
  }
}

fn carry_out(deed: Deed, edit autumn: Yard) {
  match deed {
    :jump(spot) => if autumn.jump_to(spot) is some(refusal) { notices.say_why(refusal.reason) }
    :drag(finished) => if finished.board() is some(board) {
      if autumn.put_up(board) is some(refusal) { notices.say_why(refusal.reason) }
    } else {
      autumn.take_up(finished.from)
    }
  }
}
