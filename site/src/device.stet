// Finds the GPU, and finds it again if it's lost.
import gpu

// This is none until the browser has answered.
pub var has_gpu: Bool? = none

// A picture only works on the GPU that made it, so it has to know when that one has gone.
pub var gpus_lost = 0

// A browser may take its GPU away, as after a long sleep, and then have none for a while.
task find_gpu {
  loop {
    @has_gpu = await gpu.start()
    if @has_gpu == true {
      await gpu.lost()
      @has_gpu = none
      @gpus_lost += 1
    }

    await sleep(2s)
  }
}
