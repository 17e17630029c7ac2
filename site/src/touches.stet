// Turns pointer events into what the bay understands. Places here run from (0, 0) to (1, 1) across
// the window.
import shading { Vec2 }

// A mouse that's only moving carries a fainter lantern than one that's pressed.
const hover_strength: F32 = 0.3

// `pointer` is the browser's number for a finger or a mouse. `id` is new at each press and release,
// so that a lantern stays where it was let go.
pub data Touch { pointer: Int, id: Int, at: Vec2, is_pressed: Bool, is_over: Bool = false }

pub fn Touch.strength(self) -> F32 {
  if @is_pressed { 1 } else { hover_strength }
}

// `time` is in milliseconds.
data Tap { pointer: Int, at: Vec2, time: F64 }

pub type Touches {
  active: List<Touch> = [],
  splashes: List<Vec2> = [],
  last_tap: Tap? = none,
  next_id: Int = 0,
}

pub fn Touches.new() -> Touches { Touches {} }

// A second press that comes soon after the first, and close to it, is a splash. But if the first is
// still down, they're two fingers of one hand.
pub fn Touches.press(edit self, pointer: Int, at: Vec2, time: F64) {
  @release(pointer)
  if @last_tap.take() is some(tap)
      and time - tap.time < 350.0
      and (tap.at - at).length() < 0.04
      and not @is_down(tap.pointer) {
    @splash(at)
  } else {
    @last_tap = Tap { pointer, at, time }
    @begin(pointer, at, is_pressed: true)
  }
}

fn Touches.is_down(self, pointer: Int) -> Bool {
  @active.any(touch => touch.pointer == pointer and touch.is_pressed and not touch.is_over)
}

pub fn Touches.splash(edit self, at: Vec2) { @splashes.push(at) }

pub fn Touches.collect_splashes(edit self) -> List<Vec2> { replace(edit @splashes, []) }

pub fn Touches.move(edit self, pointer: Int, at: Vec2) {
  match @active.find_where(touch => touch.pointer == pointer and not touch.is_over) {
    some(found) => @active[found].at = at
    none => @begin(pointer, at, is_pressed: false)
  }
}

pub fn Touches.release(edit self, pointer: Int) {
  for edit touch in @active {
    if touch.pointer == pointer { touch.is_over = true }
  }
}

// A mouse that's been left lying on the screen stops gathering plankton.
pub fn Touches.forget_hovering(edit self) { @active.retain(touch => touch.is_pressed) }

// A touch that's over is given once more, so that even the briefest tap lights a lantern.
pub fn Touches.collect(edit self) -> List<Touch> {
  seen = copy @active
  @active.retain(touch => not touch.is_over)
  seen
}

fn Touches.begin(edit self, pointer: Int, at: Vec2, is_pressed: Bool = false) {
  @active.push(Touch { pointer, id: @next_id, at, is_pressed })
  @next_id += 1
}
