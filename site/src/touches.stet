// Turns pointer events into what the bay understands. Places here run from (0, 0) to (1, 1) across
// the window.
import shading { Vec2 }

// A mouse that's only moving carries a fainter lantern than one that's pressed.
const hover_strength: F32 = 0.3

// A tap is over within this long, and a double-tap's second press has come.
const tap_ms = 350.0

// A finger never lands twice on quite the same spot, so a double-tap's presses may be this far
// apart. It's a share of the window's width sideways, and of its height up and down.
const double_tap_slack: F32 = 0.04

// `pointer` is the browser's number for a finger or a mouse. `id` is new at each press and release,
// so that a lantern stays where it was let go. It carries none while it has a `dark_until`.
pub data Touch { pointer: Int, id: Int, at: Vec2, is_pressed: Bool, dark_until: F64? }

pub fn Touch.strength(self) -> F32 {
  if @is_pressed { 1 } else { hover_strength }
}

fn is_lit(touch: Touch) -> Bool { touch.dark_until is none }

// `time` is in milliseconds.
data Tap { pointer: Int, at: Vec2, time: F64 }

// `active` follows the pointers, even while the bay is paused. `parting` has the touches that the
// bay is given just once more, so that even the briefest tap lights a lantern.
pub type Touches {
  active: List<Touch> = [],
  parting: List<Touch> = [],
  splashes: List<Vec2> = [],
  last_tap: Tap? = none,
  next_id: Int = 0,
  pub readonly is_paused: Bool = false,
}
  // Nothing is saved up during a pause, except where the pointers that are down have got to.
  claim every method except [collect, collect_splashes] {
    if old @is_paused {
      identical(@parting, old @parting) and identical(@splashes, old @splashes)
    }
  }
  claim if @is_paused {
    @last_tap is none and every touch in @active { touch.is_pressed }
  }
  claim every method except [pause, resume] { @is_paused == old @is_paused }
  claim every method except [resume] {
    if old @is_quiet() { @is_quiet() }
  }

pub fn Touches.new() -> Touches { Touches {} }

pub fn Touches.pause(edit self) {
  claim @is_paused

  if @is_paused { return }
  @parting.extend(@active)
  @forget_hovering()
  (@last_tap, @is_paused) = (none, true)
}

pub fn Touches.resume(edit self) { @is_paused = false }

// Whether the bay is paused, and has been given all that came before that.
pub fn Touches.is_quiet(self) -> Bool {
  @is_paused and @parting.is_empty() and @splashes.is_empty()
}

// A second press that comes soon after the first, and close to it, is a splash. But if the first is
// still down, they're two fingers of one hand.
pub fn Touches.press(edit self, pointer: Int, at: Vec2, time: F64) {
  @release(pointer)
  if @last_tap.take() is some(tap)
      and time - tap.time < tap_ms
      and (tap.at - at).length() < double_tap_slack
      and not @is_down(tap.pointer) {
    @splash(pointer, at, time)
  } else {
    if not @is_paused { @last_tap = Tap { pointer, at, time } }
    @begin(pointer, at, is_pressed: true)
  }
}

pub fn Touches.is_down(self, pointer: Int) -> Bool {
  @active.any(touch => touch.pointer == pointer and touch.is_pressed)
}

// A press that splashes has no lantern at first, so that a double-tap doesn't leave one behind.
pub fn Touches.splash(edit self, pointer: Int, at: Vec2, time: F64) {
  @release(pointer)
  if not @is_paused { @splashes.push(at) }
  @begin(pointer, at, is_pressed: true, dark_until: if @is_paused { none } else { time + tap_ms })
}

// Lights a lantern for each press that splashed, and has since been held for too long to be a tap.
pub fn Touches.relight(edit self, now: F64) {
  for edit touch in @active {
    if touch.dark_until is some(time) and time <= now { touch.dark_until = none }
  }
}

pub fn Touches.collect_splashes(edit self) -> List<Vec2> { replace(edit @splashes, []) }

pub fn Touches.move(edit self, pointer: Int, at: Vec2) {
  match @active.find_where(touch => touch.pointer == pointer) {
    // A paused lantern can't be moved, so a pointer that slides off it will need a new one.
    some(found) if @is_paused and @active[found].at != at => {
      @release(pointer)
      @begin(pointer, at, is_pressed: true)
    }
    some(found) => @active[found].at = at
    none => if not @is_paused { @begin(pointer, at, is_pressed: false) }
  }
}

pub fn Touches.release(edit self, pointer: Int) {
  if not @is_paused {
    @parting.extend(@active.filter(touch => touch.pointer == pointer))
  }

  @active.retain(touch => touch.pointer != pointer)
}

// A mouse that's been left lying on the screen stops gathering plankton.
pub fn Touches.forget_hovering(edit self) { @active.retain(touch => touch.is_pressed) }

// The touches that carry a lantern in this frame.
pub fn Touches.collect(edit self) -> List<Touch> {
  claim if @is_paused { identical(result, (old @parting).filter(is_lit)) }

  var seen = replace(edit @parting, [])
  if not @is_paused { seen.extend(@active) }
  seen.filter(is_lit)
}

fn Touches.begin(
  edit self,
  pointer: Int,
  at: Vec2,
  is_pressed: Bool = false,
  dark_until: F64? = none,
) {
  proved require is_pressed or not @is_paused

  @active.push(Touch { pointer, id: @next_id, at, is_pressed, dark_until })
  @next_id += 1
}
