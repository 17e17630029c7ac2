// One speck of plankton.
import shading { Vec2, vec2 }
import ./water { step_seconds }

const seconds_to_appear: F32 = 2

// `drift` is how the water around it moves. `presence` is 0 where a slot is empty, and rises to 1
// after a speck hatches there. `looks` is a random number below 1, for its size and tint.
pub data Speck {
  at: Vec2 = Vec2.zero(),
  drift: Vec2 = Vec2.zero(),
  presence: F32 = 0,
  looks: F32 = 0,
}

pub fn Speck.step(edit self) {
  @at += @drift * step_seconds
  @presence = min(@presence + step_seconds / seconds_to_appear, 1)
}

// Specks travel to the GPU as a plain list of numbers, since the page would be slow to make a
// record for each one.
pub const numbers_a_speck = 6

pub fn Speck.pack(self, edit numbers: List<F32>) {
  numbers.extend([@at.x, @at.y, @drift.x, @drift.y, @presence, @looks])
}

pub fn Speck.unpack(numbers: [F32], position: Size) -> Speck {
  first = position * numbers_a_speck
  Speck {
    at: vec2(numbers[first], numbers[first + 1]),
    drift: vec2(numbers[first + 2], numbers[first + 3]),
    presence: numbers[first + 4],
    looks: numbers[first + 5],
  }
}
