// The running bay: it takes the viewer's touches, keeps in step with the clock, and is drawn.
import browser
import ./engine { Engine, Snapshot }
import ./life/census { Census }
import ./life/lanterns { Hand }
import ./life/water { step_seconds }
import ./picture/scene
import ./touches { Touches }

// A hidden tab gets no frames, and the bay doesn't hurry to catch up afterward.
const longest_frame: F32 = 0.2

// The bay moves in whole steps, so it runs up to one step ahead of the clock. That's the `lag`.
pub type Stage { engine: Engine, snapshot: Snapshot, aspect: F32, lag: F32 = 0 }

// `aspect` is the window's width over its height.
pub fn Stage.new(aspect: F32) -> Stage {
  var running = engine.start(aspect)
  snapshot = engine.advance(edit running, 0, aspect)
  Stage { engine: running, snapshot, aspect }
}

pub fn Stage.feel(edit self, edit touches: Touches) {
  size = @snapshot.water.size
  for touch in touches.collect() {
    hand = Hand { id: touch.id, at: touch.at * size, strength: touch.strength() }
    engine.carry_lantern(edit @engine, hand)
  }

  for at in touches.collect_splashes() { engine.splash_at(edit @engine, at * size) }
}

pub fn Stage.advance(edit self, seconds: F32, aspect: F32) {
  @lag -= min(seconds, longest_frame)
  steps = (-@lag / step_seconds).ceil().to_int_clamped(0, 100)
  if steps == 0 and aspect == @aspect { return }
  @lag += F32(steps) * step_seconds
  (@snapshot, @aspect) = (engine.advance(edit @engine, steps, aspect), aspect)
}

pub fn Stage.draw(self, canvas: HTMLCanvasElement) { scene.draw(canvas, @snapshot, @lag) }

pub fn Stage.census(self) -> Census { engine.census(@engine) }
