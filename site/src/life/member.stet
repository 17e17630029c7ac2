// One ray, with all that it remembers and intends.
import shading { Vec2, direction }
import ../rules/chains { Mood }
import ./appetite { Appetite }
import ./names { Tag }
import ./ray { Course, Ray }
import ./roaming { shore_margin }
import ./splash { Scare }
import ./track { Track }
import ./water { Water, step_seconds }
import ./wheel { Wheel }

// A ray gives a new place, or a new freedom, this long before it thinks again.
const trial_seconds: F32 = 6

// A ray goes hungry at the tail for this long before it peels away.
const patience_seconds: F32 = 1.2

const fright_seconds: F32 = 1.8
const bolting_speed: F32 = 11

// `away` is the direction that a startled ray bolts in.
pub data Fright { away: Vec2, seconds_left: F32 }

// `goal` is where its chain is bound, and only a leader has a `wheel`. `on_trial_for` counts down,
// and `hungry_for` counts up.
pub data Member {
  tag: Tag,
  ray: Ray,
  track: Track,
  goal: Vec2,
  wheel: Wheel? = none,
  appetite: Appetite = Appetite {},
  on_trial_for: F32 = 0,
  hungry_for: F32 = 0,
  fright: Fright? = none,
}

pub fn Member.new(ray: Ray, tag: Tag = 0) -> Member {
  Member { tag, ray, track: Track(ray), goal: ray.at + ray.forward() * 30 }
}

pub fn Member.mood(self) -> Mood {
  Mood {
    recent_catch: @appetite.recent_catch,
    expected_alone: @appetite.expected_alone,
    is_startled: @is_startled(),
  }
}

pub fn Member.is_startled(self) -> Bool { @fright is not none }

// Each ray has its own way of swerving, so a chain bursts apart like a seed pod.
pub fn Member.take_fright(edit self, scare: Scare) {
  if @is_startled() or not scare.reaches(@ray.at) { return }
  away = (@ray.at - scare.at).normalize_or_zero().rotate(direction(@ray.looks * 1.4 - 0.7))
  @fright = Fright { away, seconds_left: fright_seconds }
  @start_afresh()
}

pub fn Member.escape(self, water: Water) -> Course? {
  fright = try @fright
  Course {
    toward: water.inside(@ray.at + fright.away * 8, margin: shore_margin),
    speed: bolting_speed,
  }
}

pub fn Member.is_settled(self) -> Bool { @on_trial_for <= 0 }

pub fn Member.wants_to_leave(self) -> Bool { @hungry_for > patience_seconds }

pub fn Member.start_afresh(edit self) {
  (@on_trial_for, @hungry_for, @wheel) = (trial_seconds, 0, none)
}

// Only the last ray of a chain grows impatient, so an overgrazed tail peels away one ray at a time.
pub fn Member.pass_time(edit self, is_last_follower: Bool) {
  if edit @fright is some(fright) { fright.seconds_left -= step_seconds }
  if @fright is some(fright) and fright.seconds_left <= 0 { @fright = none }
  @on_trial_for = max(@on_trial_for - step_seconds, 0)
  is_hungry =
    is_last_follower and @is_settled() and @appetite.recent_catch < @appetite.expected_alone
  @hungry_for = if is_hungry { @hungry_for + step_seconds } else { 0 }
}

pub fn Member.swim(edit self, course: Course, water: Water) {
  @ray.swim(course)
  @ray.at = water.in_bounds(@ray.at)
  @track.record(@ray)
}

// Whether it could slip in behind `tail` without turning around.
pub fn Member.can_reach(self, tail: Member) -> Bool {
  offset = tail.ray.at - @ray.at
  not tail.is_startled()
    and offset.length() < 17
    and @ray.bearing_of(tail.ray.at).abs() < 1.3
    and offset.dot(tail.ray.forward()) > 2
    and @ray.forward().dot(tail.ray.forward()) > -0.2
}

pub fn Member.stretch(edit self, scale: Vec2, water: Water) {
  @ray.at = water.in_bounds(@ray.at * scale)
  (@goal, @track) = (@goal * scale, Track(@ray))
  if edit @wheel is some(wheel) { wheel.center = wheel.center * scale }
}
