// The page: it finds a GPU, passes input to the stage, and has it draw each frame.
import browser
import gpu
import graphics
import shading { Vec2, vec2 }
import site
import ./stage { Stage }
import ./touches { Touches }

const config = site.Config { wasm: ["site/src/engine"] }

var screen: HTMLCanvasElement? = none
var has_gpu: Bool? = none
var touches = Touches()

// A browser may take its GPU away, as after a long sleep, and then have none for a while.
task find_gpu {
  loop {
    @has_gpu = await gpu.start()
    if @has_gpu == true {
      await gpu.lost()
      @has_gpu = none
    }

    await sleep(2s)
  }
}

task play {
  run while @has_gpu == true and @screen is some(canvas)

  var stage = Stage(fit(canvas))
  var last_frame = await Window.next_frame()
  loop {
    now = await Window.next_frame()
    stage.feel(edit @touches)
    stage.advance(F32((now - last_frame) / 1000.0), fit(canvas))
    stage.draw(canvas)
    last_frame = now
  }
}

// Fits the canvas to the window, and returns its width over its height.
fn fit(canvas: HTMLCanvasElement) -> F32 {
  graphics.resize_to_display(canvas)
  F32(canvas.width) / F32(max(canvas.height, 1))
}

fn place_of(event: PointerEvent) -> Vec2 {
  vec2(F32(event.x / max(event.width, 1.0)), F32(event.y / max(event.height, 1.0)))
}

fn press(event: PointerEvent) {
  if event.button == 0 {
    @touches.press(event.id, place_of(event), event.time_stamp)
  } else {
    @touches.splash(place_of(event))
  }
}

action notice_movement() {
  restart if running

  await sleep(4s)
  @touches.forget_hovering()
}

view Page() {
  <main>
    <canvas
      role="img"
      aria-label="A bay of glowing plankton at night."
      on.mount={@screen = element}
      on.pointerdown={press(event)}
      on.contextmenu.prevent={}
      on.pointermove={
        @touches.move(event.id, place_of(event))
        notice_movement()
      }
      on.pointerup={@touches.release(event.id)}
      on.pointercancel={@touches.release(event.id)}
      on.pointerleave={@touches.release(event.id)}
    ></canvas>
    if @has_gpu == false { <p>"This page needs WebGPU."</p> }
  </main>
}
