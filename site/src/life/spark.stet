// A speck as it's drawn. Sparks travel to the GPU as a plain list of numbers, since the page would
// be slow to make a record for each one.
import shading { Vec2, vec2 }
import ./speck { Speck, tired_seconds }

pub const numbers_a_spark = 8

// `tiredness` is 1 when the speck has just darted, and falls to 0 as it recovers.
pub data Spark { at: Vec2, velocity: Vec2, tiredness: F32, presence: F32, looks: F32, tint: F32 }

pub fn pack(speck: Speck, edit numbers: List<F32>) {
  (at, velocity) = (speck.at, speck.drift + speck.dart)
  tiredness = max(speck.tired_for, 0) / tired_seconds
  numbers.extend([at.x, at.y, velocity.x, velocity.y])
  numbers.extend([tiredness, speck.presence(), speck.looks, speck.tint])
}

pub fn unpack(numbers: [F32], position: Size) -> Spark {
  first = position * numbers_a_spark
  Spark {
    at: vec2(numbers[first], numbers[first + 1]),
    velocity: vec2(numbers[first + 2], numbers[first + 3]),
    tiredness: numbers[first + 4],
    presence: numbers[first + 5],
    looks: numbers[first + 6],
    tint: numbers[first + 7],
  }
}
