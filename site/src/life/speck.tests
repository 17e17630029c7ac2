import random
import shading { vec2 }
import ./water { steps_a_second }

const opening = Mouth { at: vec2(20, 20), forward: vec2(1, 0) }

test "most fresh specks dodge a mouth, which doesn't get a second try" {
  var rng = random.new(1), swallowed = 0
  for _ in 0..2000 {
    var speck = Speck { at: vec2(19.8, 20.3) }
    if speck.meet(opening, 0, edit rng) == Fate.swallowed {
      swallowed += 1
    } else {
      expect speck.meet(opening, 0, edit rng) is none
      expect speck.meet(opening, 1, edit rng) == Fate.swallowed
    }
  }

  expect 200 < swallowed < 320
}

test "a speck is tired for three seconds, and can then meet the same ray again" {
  var rng = random.new(1), speck = Speck { at: vec2(19.8, 21) }
  expect speck.meet(opening, 0, edit rng) == Fate.flinches
  for _ in 0..3 * steps_a_second - 1 { speck.step() }
  expect speck.is_tired()
  for _ in 0..2 { speck.step() }
  expect not speck.is_tired() and speck.meet(opening, 0, edit rng) is not none
}
