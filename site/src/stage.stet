// The running bay: it takes the viewer's touches, keeps in step with the clock, and is drawn.
import browser
import shading { Camera2d, Vec2 }
import ./engine { Engine }
import ./life/census { Census }
import ./life/lanterns { Hand }
import ./life/names { Tag }
import ./life/portrait { Portrait }
import ./life/water { step_seconds }
import ./picture/lens { Lens }
import ./picture/scene { Scene }
import ./rules/chains { RayId }
import ./settings { Settings }
import ./touches { Touches }

// A hidden tab gets no frames, and the bay doesn't hurry to catch up afterward.
const longest_frame: F32 = 0.2

// The bay moves in whole steps, so it runs up to one step ahead of the clock. That's the `lag`.
pub type Stage {
  engine: Engine,
  scene: Scene,
  aspect: F32,
  lag: F32 = 0,
  lens: Lens = Lens {},
  ridden_id: RayId? = none,
}
  // Nothing that the viewer does starts a new bay.
  claim every method { engine.start never called }

// `aspect` is the window's width over its height.
pub fn Stage.new(aspect: F32, chosen: Settings) -> Stage {
  var running = engine.start(aspect, chosen)
  scene = Scene(engine.advance(edit running, 0, aspect, chosen))
  Stage { engine: running, scene, aspect }
}

// The scene's buffers went with the old GPU, but the bay was never kept there.
pub fn Stage.move_to_new_gpu(edit self) { @scene = Scene(@scene.bay) }

pub fn Stage.feel(edit self, edit touches: Touches) {
  // A pause's first frame passes on what came before it, and the rest leave the bay as it is.
  claim if old touches.is_paused { touches.is_quiet() }
  claim if old touches.is_quiet() { identical(self, old self) }

  // If the bay were told that there are no hands, it could put out lanterns that are still held.
  if touches.is_quiet() { return }
  hands = touches.collect()
    .map(touch => Hand { id: touch.id, at: @in_bay(touch.at), strength: touch.strength() })

  // At a slow pace steps are far apart, and a lantern that waited for one would trail its pointer.
  lanterns = engine.carry_lanterns(edit @engine, hands)
  @scene.move_lanterns(lanterns)
  for at in touches.collect_splashes() {
    place = @in_bay(at)
    engine.splash_at(edit @engine, place)
  }
}

// The place in the bay for one in the window, which runs from (0, 0) to (1, 1).
fn Stage.in_bay(self, at: Vec2) -> Vec2 { @camera().top_left + at * @camera().size }

fn Stage.camera(self) -> Camera2d { @lens.camera(@scene.bay.water.size) }

// `seconds` is in real time, and `lag` is in the bay's.
pub fn Stage.advance(edit self, seconds: F32, aspect: F32, chosen: Settings) {
  @lag -= min(seconds, longest_frame) * (F32(chosen.pace) / 100)
  steps = (-@lag / step_seconds).ceil().to_int_clamped(0, 100)
  if steps == 0 and aspect == @aspect { return }
  @lag += F32(steps) * step_seconds
  (@scene, @aspect) = (Scene(engine.advance(edit @engine, steps, aspect, chosen)), aspect)
}

pub fn Stage.tags(self) -> read List<Tag> { @scene.bay.tags }

pub fn Stage.ride(edit self, ridden_tag: Tag?, seconds: F32) {
  rays = @scene.bay.rays
  @ridden_id = if ridden_tag is some(tag) { @scene.bay.tags.find(tag) } else { none }
  @lens.glide(@ridden_id.map(id => rays[id].after(-@lag).at), @scene.bay.water.size, seconds)
}

pub fn Stage.draw(self, canvas: HTMLCanvasElement, chosen: Settings) {
  @scene.draw(canvas, @camera(), @lag, @ridden_id, F32(chosen.light) / 100)
}

pub fn Stage.census(self) -> Census { engine.census(@engine) }

pub fn Stage.is_waiting(self, chosen: Settings) -> Bool { engine.is_waiting(@engine, chosen) }

pub fn Stage.portrait(self) -> Portrait? { engine.portrait_of(@engine, try @ridden_id) }
