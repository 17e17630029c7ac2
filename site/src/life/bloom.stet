// A bloom is a burst of new plankton, which opens from the middle outward like a flower.
import math { tau }
import random { Rng }
import shading { Vec2, direction, sin, vec2 }
import ./water { Water, steps_a_second }

const bloom_radius: F32 = 24
pub const steps_to_open = 9 * steps_a_second

// Blooms take these in turn, so that neighbors differ.
const tints: [F32; 5] = [0.95, 0.05, 0.7, 0.3, 0.82]

// `age` is in steps. `twist` is a random angle, which gives each bloom its own outline. `tint` is
// the color of its specks, from 0 to 1.
pub data Bloom { at: Vec2, twist: F32, tint: F32, age: Int = 0 }

// Of a few random places, it takes the one that's farthest from all the `busy` ones.
pub fn Bloom.new(number: Size, busy: [Vec2], water: Water, edit rng: Rng) -> Bloom {
  places = List.filled_by(12, _ => water.somewhere(edit rng, margin: bloom_radius))
  quiet = places.max_by(place => busy.map(other => (other - place).length()).min() else 0)
  Bloom {
    at: quiet else panic("there are twelve places"),
    twist: F32(rng.float()) * tau,
    tint: tints[number % tints.size],
  }
}

// The blooms that a new bay begins with.
pub fn first_blooms(water: Water, edit rng: Rng) -> List<Bloom> {
  var blooms = List<Bloom>()
  for number in 0..4 {
    blooms.push(Bloom(number, blooms.map(open => open.at), water, edit rng))
  }

  blooms
}

// A place near the bloom's growing edge. Over its whole life, these fill it about evenly.
pub fn Bloom.birthplace(self, water: Water, edit rng: Rng) -> Vec2 {
  angle = F32(rng.float()) * tau
  scatter = rng.normal32_pair()
  lobes = 1 + sin(angle * 2 + @twist) * 0.09 + sin(angle * 3 - @twist * 4) * 0.07
  edge = bloom_radius * (F32(@age) / F32(steps_to_open)).pow(0.56) * lobes
  place = @at + direction(angle) * edge + vec2(scatter.0, scatter.1) * 2.2
  if water.inside(place) == place { place } else { water.somewhere(edit rng) }
}
