// The page: it keeps the bay in step with the clock, and draws it on each frame.
import browser
import gpu
import graphics
import site
import ./engine
import ./life/water { step_seconds }
import ./picture/scene

const config = site.Config { wasm: ["site/src/engine"] }

// A hidden tab gets no frames, and the bay doesn't hurry to catch up afterward.
const longest_frame: F32 = 0.2

var screen: HTMLCanvasElement? = none
var has_gpu: Bool? = none

// A browser may take its GPU away, as after a long sleep, and then have none for a while.
task find_gpu {
  loop {
    @has_gpu = await gpu.start()
    if @has_gpu == true {
      await gpu.lost()
      @has_gpu = none
    }

    await sleep(2s)
  }
}

task play {
  run while @has_gpu == true and @screen is some(canvas)

  var bay = engine.start(fit(canvas))
  var last_frame = await Window.next_frame(), lag: F32 = 0
  loop {
    now = await Window.next_frame()
    lag -= min(F32((now - last_frame) / 1000.0), longest_frame)
    last_frame = now
    steps = (-lag / step_seconds).ceil().to_int_clamped(0, 100)
    lag += F32(steps) * step_seconds
    scene.draw(canvas, engine.advance(edit bay, steps, fit(canvas)), lag)
  }
}

// Fits the canvas to the window, and returns its width over its height.
fn fit(canvas: HTMLCanvasElement) -> F32 {
  graphics.resize_to_display(canvas)
  F32(canvas.width) / F32(max(canvas.height, 1))
}

view Page() {
  <main>
    <canvas
      role="img"
      aria-label="A bay of glowing plankton at night."
      on.mount={@screen = element}
    ></canvas>
    if @has_gpu == false { <p>"This page needs WebGPU."</p> }
  </main>
}
