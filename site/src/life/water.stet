// The bay's water, seen from above: how large it is, what time it is there, and how it flows.
// Places run from (0, 0) at the top left corner to `size`, and a ray is about seven units wide.
import math { pi, tau }
import random { Rng }
import shading { Vec2, cos, sin, vec2 }

pub const steps_a_second = 30
pub const step_seconds: F32 = 1.0 / 30.0

// How far beyond the shore a ray can be. That's about where it slips out of sight.
const farthest_out: F32 = 4

// `steps` counts the steps since the bay began. A float would grow coarse on a screen that's left
// on for weeks.
pub data Water { size: Vec2, steps: Int = 0 }

// The size of a bay that has this area, and this ratio of width to height. A bay that was any
// narrower would have no room for a wheel, so beyond these limits the picture is stretched.
pub fn size_of(area: F32, aspect: F32) -> Vec2 {
  shape = aspect.clamp(0.2, 6.0)
  vec2(shape, 1) * (area / shape).sqrt()
}

// An angle that goes around once in so many seconds.
pub fn Water.cycle(self, seconds: Int) -> F32 {
  period = seconds * steps_a_second
  F32(@steps % period) / F32(period) * tau
}

// A random place that's at least `margin` from the shore.
pub fn Water.somewhere(self, edit rng: Rng, margin: F32 = 0) -> Vec2 {
  (x, y) = rng.float32_pair()
  vec2(margin, margin) + vec2(x, y) * (@size - vec2(margin, margin) * 2)
}

// The nearest place that's at least `margin` from the shore.
pub fn Water.inside(self, at: Vec2, margin: F32 = 0) -> Vec2 {
  at.max(vec2(margin, margin)).min(@size - vec2(margin, margin))
}

// The nearest place where a ray can be.
pub fn Water.in_bounds(self, at: Vec2) -> Vec2 {
  claim @holds(result)
  claim if @size.x >= 0 and @size.y >= 0 and @holds(at) { identical(result, at) }

  vec2(bounded(at.x, @size.x), bounded(at.y, @size.y))
}

fn bounded(along: F32, length: F32) -> F32 {
  if along < -farthest_out { return -farthest_out }
  if along > length + farthest_out { length + farthest_out } else { along }
}

// Whether a place is no more than 4 units beyond any side of the bay. A number that's NaN passes.
pub spec fn Water.holds(self, at: Vec2) -> Bool {
  @size.x < 0
    or @size.y < 0
    or not (at.x < -4 or at.y < -4 or at.x > @size.x + 4 or at.y > @size.y + 4)
}

pub fn Water.distance_to_shore(self, at: Vec2) -> F32 {
  nearest = at.min(@size - at)
  min(nearest.x, nearest.y)
}

// A checkerboard of eddies that fills the bay. `waves` is in radians to the unit.
data Eddies { waves: Vec2, strength: F32 }

pub type Current { layers: List<Eddies> }

// Three layers of eddies swell and reverse at different rates, so the flow is always changing.
pub fn Water.current(self) -> Current {
  Current { layers: [@eddies(90, 173, 7), @eddies(52, 109, 3), @eddies(29, 67, 1.2)] }
}

// A whole number of eddies fits each way, so no water crosses the shore.
fn Water.eddies(self, width: F32, period: Int, strength: F32) -> Eddies {
  counts = (@size / width).map(count => max(count.round(), 1))
  Eddies { waves: counts / @size * pi, strength: strength * cos(@cycle(period) + width) }
}

// The flow only turns, and never piles water up, so it can't gather plankton by itself.
pub fn Current.at(self, place: Vec2) -> Vec2 {
  var flow = Vec2.zero()
  for layer in @layers {
    (x, y) = (place.x * layer.waves.x, place.y * layer.waves.y)
    flow += vec2(sin(x) * cos(y) * layer.waves.y, -cos(x) * sin(y) * layer.waves.x) * layer.strength
  }

  flow
}
