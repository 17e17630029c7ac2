// What happens when a mouth meets a speck. A ray disturbs a band of water that's wider than its
// mouth, so it tires many more specks than it swallows, and leaves them in its wake.
import shading { Vec2 }
import ./ray { Ray }

// These are measured from the ray's midline.
pub const gape: F32 = 0.7
pub const wash: F32 = 2

// How far behind the lips a speck can be met. No ray swims this far in a step.
pub const depth: F32 = 0.6

// A mouth that's this far from a speck has gone by. That's too far for a dart to bring them back
// together, and less than the width of a ray's tightest circle.
const gone_by: F32 = 5

// How often a fresh speck is too slow to dodge.
pub const slow_chance = 0.13

pub data Mouth { at: Vec2, forward: Vec2 }

pub fn Mouth.of(ray: Ray) -> Mouth {
  Mouth { at: ray.at + ray.forward() * (ray.reach * 0.55), forward: ray.forward() }
}

// How far a place is to the right of the midline, or none if the mouth isn't passing it.
pub fn Mouth.passes(self, place: Vec2) -> F32? {
  (ahead, aside) = ((place - @at).dot(@forward), (place - @at).dot(@forward.perpendicular()))
  if -depth < ahead <= 0 and aside.abs() < wash { aside } else { none }
}

pub fn Mouth.is_near(self, place: Vec2) -> Bool { (place - @at).length() < gone_by }

// A speck that `flinches` darts away although the mouth would have missed it. One that's `swept` is
// too tired to move, and the wings draw it in toward the middle of the wake.
pub type Fate = swallowed | dodges | flinches | swept

pub table fate(is_in_mouth: Bool, is_tired: Bool, is_slow: Bool) -> Fate {
  true  | true  | _     => :swallowed
  true  | false | true  => :swallowed
  true  | false | false => :dodges
  false | false | _     => :flinches
  false | true  | _     => :swept
}

// A tired speck never escapes a mouth, and no speck is swallowed by one that misses it.
claim every is_slow: Bool { fate(true, true, is_slow) == :swallowed }

claim every is_tired: Bool {
  every is_slow: Bool { fate(false, is_tired, is_slow) != :swallowed }
}
