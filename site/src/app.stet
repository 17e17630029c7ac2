// The page: it keeps the bay in step with the clock, and draws it on each frame.
import browser
import gpu
import graphics
import shading { Vec2, vec2 }
import site
import ./engine
import ./life/lanterns { Hand }
import ./life/water { step_seconds }
import ./picture/scene
import ./touches { Touches }

const config = site.Config { wasm: ["site/src/engine"] }

// A hidden tab gets no frames, and the bay doesn't hurry to catch up afterward.
const longest_frame: F32 = 0.2

var screen: HTMLCanvasElement? = none
var has_gpu: Bool? = none
var touches = Touches()

// A browser may take its GPU away, as after a long sleep, and then have none for a while.
task find_gpu {
  loop {
    @has_gpu = await gpu.start()
    if @has_gpu == true {
      await gpu.lost()
      @has_gpu = none
    }

    await sleep(2s)
  }
}

task play {
  run while @has_gpu == true and @screen is some(canvas)

  var bay = engine.start(fit(canvas))
  var last_frame = await Window.next_frame(), lag: F32 = 0
  loop {
    now = await Window.next_frame()
    lag -= min(F32((now - last_frame) / 1000.0), longest_frame)
    last_frame = now
    steps = (-lag / step_seconds).ceil().to_int_clamped(0, 100)
    lag += F32(steps) * step_seconds
    snapshot = engine.advance(edit bay, steps, fit(canvas))
    for touch in @touches.collect() {
      at = touch.at * snapshot.water.size
      engine.carry_lantern(edit bay, Hand { id: touch.id, at, strength: touch.strength() })
    }

    scene.draw(canvas, snapshot, lag)
  }
}

// Fits the canvas to the window, and returns its width over its height.
fn fit(canvas: HTMLCanvasElement) -> F32 {
  graphics.resize_to_display(canvas)
  F32(canvas.width) / F32(max(canvas.height, 1))
}

fn place_of(event: PointerEvent) -> Vec2 {
  vec2(F32(event.x / max(event.width, 1.0)), F32(event.y / max(event.height, 1.0)))
}

action notice_movement() {
  restart if running

  await sleep(4s)
  @touches.forget_hovering()
}

view Page() {
  <main>
    <canvas
      role="img"
      aria-label="A bay of glowing plankton at night."
      on.mount={@screen = element}
      on.pointerdown={@touches.press(event.id, place_of(event))}
      on.pointermove={
        @touches.move(event.id, place_of(event))
        notice_movement()
      }
      on.pointerup={@touches.release(event.id)}
      on.pointercancel={@touches.release(event.id)}
      on.pointerleave={@touches.release(event.id)}
    ></canvas>
    if @has_gpu == false { <p>"This page needs WebGPU."</p> }
  </main>
}
