// Blooms, which are the places where most new plankton hatches. Each lasts for a while, and then
// another opens somewhere else.
import math { tau }
import random { Rng }
import shading { Vec2, direction }
import ./water { Water, step_seconds }

const bloom_count = 4
const bloom_seconds: F32 = 90
const bloom_radius: F32 = 19

// The rest of the plankton hatches all over the bay.
const share_in_blooms = 0.5

data Bloom { at: Vec2, seconds_left: F32 }

pub type Blooms { open: List<Bloom> }

// Their ages are staggered, so that they don't all move at once.
pub fn Blooms.new(water: Water, edit rng: Rng) -> Blooms {
  var blooms = Blooms { open: [] }
  for k in 1..=bloom_count {
    at = blooms.quiet_place(water, edit rng)
    blooms.open.push(Bloom { at, seconds_left: bloom_seconds * F32(k) / F32(bloom_count) })
  }

  blooms
}

pub fn Blooms.step(edit self, water: Water, edit rng: Rng) {
  current = water.current()
  for edit bloom in @open {
    bloom.at = water.inside(bloom.at + current.at(bloom.at) * step_seconds, margin: bloom_radius)
    bloom.seconds_left -= step_seconds
  }

  if @open.find_where(bloom => bloom.seconds_left <= 0) is some(spent) {
    @open[spent] = Bloom { at: @quiet_place(water, edit rng), seconds_left: bloom_seconds }
  }
}

// Of a few random places, the one that's farthest from any bloom.
fn Blooms.quiet_place(self, water: Water, edit rng: Rng) -> Vec2 {
  places = List.filled_by(6, _ => water.somewhere(edit rng, margin: bloom_radius))
  places.max_by(place => @open.map(bloom => (bloom.at - place).length()).min() else 0)
    else panic("there are six places")
}

// Where the next speck hatches.
pub fn Blooms.birthplace(self, water: Water, edit rng: Rng) -> Vec2 {
  if not rng.chance(share_in_blooms) { return water.somewhere(edit rng) }

  // A bloom is nearly even in the middle, and thins out toward its edge.
  (turn, reach) = rng.float32_pair()
  distance = (1 - (1 - reach).sqrt()).sqrt() * bloom_radius
  water.inside(@open[rng.below(@open.size)].at + direction(turn * tau) * distance)
}

pub fn Blooms.stretch(edit self, scale: Vec2) {
  for edit bloom in @open { bloom.at = bloom.at * scale }
}
