// The page: it finds a GPU, passes input to the stage, and has it draw each frame.
import browser
import gpu
import graphics
import shading { Vec2, vec2 }
import site
import ./address
import ./engine
import ./idle
import ./life/bay { Bay }
import ./life/census { Census }
import ./life/portrait { Portrait }
import ./panel/caption { Caption }
import ./panel/card { Card }
import ./panel/controls { Controls }
import ./panel/setup { Setup }
import ./stage { Stage }
import ./touches { Touches }

const config = site.Config { wasm: ["site/src/engine"] }

// The bay's rules are proved of its methods, so the page mustn't go around them by starting over.
claim never uses Bay.new except [engine.start]

// Numbers that changed on every frame would be a blur.
const ms_between_readings = 300.0

// A mouse drops its faint lantern once it has lain still for this long.
const time_until_dropped = 3s

var screen: HTMLCanvasElement? = none
var has_gpu: Bool? = none
var gpus_found = 0
var touches = Touches()
var census: Census? = none
var portrait: Portrait? = none
var is_waiting = false

live is_playing = @has_gpu == true and not controls.is_paused

task pause_touches {
  restart on @is_playing

  if @is_playing { @touches.resume() } else { @touches.pause() }
}

// A browser may take its GPU away, as after a long sleep, and then have none for a while.
task find_gpu {
  loop {
    @has_gpu = await gpu.start()
    if @has_gpu == true {
      @gpus_found += 1
      await gpu.lost()
      @has_gpu = none
    }

    await sleep(2s)
  }
}

// The bay lives in this task, so it starts with the first GPU and mustn't stop when that's lost.
task play {
  run while @gpus_found > 0 and @screen is some(canvas)

  var stage = Stage(fit(canvas), address.chosen), gpu_in_use = @gpus_found
  var last_frame = await Window.next_frame(), next_reading = 0.0
  idle.wake()
  loop {
    now = await Window.next_frame()
    seconds = F32((now - last_frame) / 1000.0)
    last_frame = now
    if @has_gpu != true { continue }

    // A hidden tab gets no frames, so one GPU may have gone and another come since the last.
    if gpu_in_use != @gpus_found {
      stage.move_to_new_gpu()
      gpu_in_use = @gpus_found
    }

    @touches.relight(now)
    stage.feel(edit @touches)
    stage.advance(if controls.is_paused { 0 } else { seconds }, fit(canvas), address.chosen)
    controls.notice_rays(stage.tags())
    stage.ride(controls.ridden_tag, seconds)
    stage.draw(canvas, address.chosen)
    if now >= next_reading {
      (@census, @portrait) = (stage.census(), stage.portrait())
      @is_waiting = stage.is_waiting(address.chosen)
      next_reading = now + ms_between_readings
    }
  }
}

// Fits the canvas to the window, and returns its width over its height.
fn fit(canvas: HTMLCanvasElement) -> F32 {
  graphics.resize_to_display(canvas)
  F32(canvas.width) / F32(max(canvas.height, 1))
}

fn place_of(event: PointerEvent) -> Vec2 {
  vec2(F32(event.x / max(event.width, 1.0)), F32(event.y / max(event.height, 1.0)))
}

fn press(event: PointerEvent) {
  if event.button == 0 {
    @touches.press(event.id, place_of(event), event.time_stamp)
  } else {
    @touches.splash(event.id, place_of(event), event.time_stamp)
  }
}

fn move(event: PointerEvent) {
  @touches.move(event.id, place_of(event))
  if not @touches.is_down(event.id) { drop_when_still() }
}

// Drops a mouse's faint lantern, unless it moves again.
action drop_when_still() {
  restart if running

  await sleep(time_until_dropped)
  @touches.forget_hovering()
}

view Page() {
  <main
    class="dark"
    class.idle={idle.is_idle and not controls.is_paused}
    style.--time-to-fade="{idle.time_to_fade.ms()}ms"
    on.keydown={controls.hear(event)}
  >
    <canvas
      role="img"
      aria-label="Manta rays feed in chains and wheels, in a bay of glowing plankton at night."
      on.mount={@screen = element}
      on.pointerdown={press(event)}
      on.pointermove={move(event)}
      on.pointerup={@touches.release(event.id)}
      on.pointercancel={@touches.release(event.id)}
      on.pointerleave={@touches.release(event.id)}
      on.contextmenu.prevent={}
    ></canvas>
    if @has_gpu == false {
      <p class="notice">"This page needs WebGPU."</p>
    } else {
      <div class="overlay">
        <Caption census={@census} is_paused={controls.is_paused}/><Controls/>
      </div>
      if idle.shows_settings and not address.is_locked {
        <Setup
          is_waiting={@is_waiting}
          on.touch={idle.touch(:settings)}
          on.close={idle.close(:settings)}
        />
      }
      if @portrait is some(shown) {
        <Card portrait={shown} on.next={controls.ride_next_ray()}/>
      }
    }
  </main>
}
