// A shark, which cruises through the bay now and then. It harms nobody, but the rays can't know
// that.
import math { tau }
import random { Rng }
import shading { Vec2, direction, modulo }
import ./splash { Scare }
import ./water { Water, step_seconds, steps_a_second }

pub const shark_length: F32 = 17
const speed: F32 = 7

const steps_between_visits = 200 * steps_a_second
const first_visit = 70 * steps_a_second

// It comes and goes this far beyond the shore, where it can't be seen.
const offing: F32 = 20

// `at` is its snout. `stroke` is the angle that its tail has reached in its beat.
pub data Shark { at: Vec2, forward: Vec2, stroke: F32 = 0 }

pub fn is_due(water: Water) -> Bool { water.steps % steps_between_visits == first_visit }

// It comes in from the offing on a straight line that passes through `target`.
pub fn Shark.new(target: Vec2, water: Water, edit rng: Rng) -> Shark {
  var shark = Shark { at: target, forward: direction(F32(rng.float()) * tau) }
  while water.distance_to_shore(shark.at) > -offing / 2 { shark.at -= shark.forward }
  shark
}

// The shark as it will be. The time may be negative.
pub fn Shark.after(self, seconds: F32) -> Shark {
  Shark {
    ..self,
    at: @at + @forward * (speed * seconds),
    stroke: modulo(@stroke + seconds * 3.4, tau),
  }
}

// Returns none once it has left.
pub fn Shark.cruise(self, water: Water) -> Shark? {
  if water.distance_to_shore(@at) < -offing { none } else { @after(step_seconds) }
}

// Rays give it a wide berth, but specks only notice it when it touches them.
pub fn Shark.menace(self) -> Scare { Scare { at: @at, radius: 11 } }

pub fn Shark.bow_wave(self) -> Scare { Scare { at: @at - @forward * 2.5, radius: 1.5 } }
