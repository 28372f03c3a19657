// The page: it steps the yard 60 times a second, and draws it on each frame.
import browser
import gpu
import graphics
import shading { vec2 }
import ./gardener { Request }
import ./picture/framing { Framing }
import ./picture/picture { Picture }
import ./yard { Yard }

const step_seconds = 1.0 / 60.0

var screen: HTMLCanvasElement? = none
var has_gpu: Bool? = none
var request = Request { at: vec2(84, 67) }

fn follow(event: PointerEvent, is_pressed: Bool) {
  (width, height) = (F32(max(event.width, 1.0)), F32(max(event.height, 1.0)))
  at = Framing(width, height).point_at(vec2(F32(event.x) / width, F32(event.y) / height))
  @request = Request { at, is_pressed }
}

// A browser may take its GPU away, as after a long sleep, and then have none for a while.
task find_gpu {
  loop {
    @has_gpu = await gpu.start()
    if @has_gpu == true {
      await gpu.lost()
      @has_gpu = none
    }

    await sleep(2s)
  }
}

task play {
  run while @has_gpu == true and @screen is some(canvas)

  var autumn = Yard(1), shown = Picture(autumn)
  var last_frame = await Window.next_frame(), unspent = step_seconds / 4.0
  loop {
    now = await Window.next_frame()

    // Steps are all the same length. A hidden tab gets no frames, so the gap is limited.
    seconds = min((now - last_frame) / 1000.0, 4.0 * step_seconds)
    last_frame = now
    unspent += seconds
    while unspent >= step_seconds {
      autumn.step(@request)
      unspent -= step_seconds
    }

    graphics.resize_to_display(canvas)
    shown.draw(canvas, autumn, F32(seconds))
  }
}

view Page() {
  <main>
    <canvas
      role="img"
      aria-label="A yard full of red and yellow leaves"
      on.mount={@screen = element}
      on.pointerdown={follow(event, true)}
      on.pointermove={follow(event, @request.is_pressed)}
      on.pointerup={follow(event, false)}
      on.pointercancel={@request.is_pressed = false}
    ></canvas>
    if @has_gpu == false { <p>"This page needs WebGPU."</p> }
  </main>
}
