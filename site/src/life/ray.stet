// A ray's body, and how it swims.
import math { tau }
import random { Rng }
import shading { Vec2, clamp, direction, mix, modulo, saturate }
import extra/space
import ./water { step_seconds }

pub const cruising_speed: F32 = 4.6
pub const top_speed: F32 = 8

// No ray can turn in a circle of a smaller radius than this.
pub const tightest_turn: F32 = 4.5

// A ray takes this long to rise from the deep, or to sink out of sight.
pub const seconds_to_the_deep = 4

// `at` is the middle of its back, and `reach` is the distance from there to a wingtip. `bend` is
// the curvature of its path, which is positive for a clockwise turn. `stroke` is the angle that its
// wings have reached in their beat. `looks` is a random number below 1, for its markings. `depth`
// runs from 0 at the surface to 1 out of sight, and grows by `sinking` in a second.
pub data Ray {
  at: Vec2,
  heading: F32,
  speed: F32 = cruising_speed,
  bend: F32 = 0,
  stroke: F32 = 0,
  reach: F32 = 3.6,
  looks: F32 = 0,
  depth: F32 = 0,
  sinking: F32 = 0,
}

// Where a ray wants to go, and how fast.
pub data Course { toward: Vec2, speed: F32 = cruising_speed }

pub fn Ray.new(at: Vec2, heading: F32, edit rng: Rng) -> Ray {
  (age, looks) = rng.float32_pair()
  Ray { at, heading, stroke: looks * tau, reach: mix(3.3, 4.4, age), looks }
}

pub fn Ray.forward(self) -> Vec2 { direction(@heading) }

// The angle that it would have to turn through to face a place.
pub fn Ray.bearing_of(self, place: Vec2) -> F32 {
  space.signed_angle_between(@forward(), place - @at)
}

// Radians a second. A hurrying ray beats its wings faster.
pub fn Ray.beat(self) -> F32 { 0.7 + @speed * 0.33 }

pub fn Ray.swim(edit self, course: Course) {
  // This is about the curve of the arc that would carry it through its goal.
  distance = clamp((course.toward - @at).length(), 2, 12)
  wanted_bend =
    clamp(2 * @bearing_of(course.toward) / distance, -1 / tightest_turn, 1 / tightest_turn)
  @bend = mix(@bend, wanted_bend, 6 * step_seconds)
  @speed = mix(@speed, course.speed, 2.5 * step_seconds)
  self = @after(step_seconds)
  if @depth == 0 { @sinking = 0 }
}

// The ray as it will be if it holds its course. The time may be negative.
pub fn Ray.after(self, seconds: F32) -> Ray {
  turn = @bend * @speed * seconds
  Ray {
    ..self,
    at: @at + direction(@heading + turn / 2) * (@speed * seconds),
    heading: modulo(@heading + turn, tau),
    stroke: modulo(@stroke + @beat() * seconds, tau),
    depth: saturate(@depth + @sinking * seconds),
  }
}
