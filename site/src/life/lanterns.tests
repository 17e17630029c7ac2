import shading { vec2 }

const hand = Hand { id: 1, at: vec2(50, 50), strength: 1 }

test "a lantern follows its hand, and is out 16 seconds after it's let go" {
  var lanterns = Lanterns()
  lanterns.carry([hand])
  lanterns.carry([Hand { ..hand, at: vec2(70, 50) }])
  for _ in 0..150 { lanterns.step() }
  expect lanterns.all().map(lantern => lantern.at) == [vec2(70, 50)]
  expect lanterns.all()[0].glow > 0.5
  for _ in 150..16 * 30 { lanterns.step() }
  expect lanterns.all().is_empty()
}

test "a flurry of taps puts out the dimmest lanterns" {
  var lanterns = Lanterns()
  for id in 0..30 {
    lanterns.carry([Hand { ..hand, id }])
    lanterns.step()
  }

  expect lanterns.lit.keys() == List.filled_by(most_lanterns, k => 30 - most_lanterns + k)
}

test "two whole hands on the screen light ten bright lanterns" {
  var lanterns = Lanterns()
  for _ in 0..60 {
    lanterns.carry(List.filled_by(10, id => Hand { ..hand, id }))
    lanterns.step()
  }

  expect lanterns.all().count(lantern => lantern.glow > 0.9) == 10
}

// Each toggle puts one of 16 fingers down or lifts it, and then some steps go by. A fast screen has
// frames with no step, and a slow one has several.
test "a finger that's down has a lantern, which never dims" (toggles: List<(u8, u8)>) {
  var lanterns = Lanterns(), fingers = Map<u8, Hand>()
  for id, (toggle, steps) in toggles {
    finger = toggle % 16
    if fingers.swap_remove(finger) is none {
      fingers[finger] = Hand { id, at: vec2(F32(toggle), 50), strength: 1 }
    }

    before = copy lanterns.lit
    lanterns.carry(fingers.values())
    for _, held in fingers {
      lantern = lanterns.lit.get(held.id) else panic("a finger has no lantern")
      expect lantern.at == held.at and lantern.glow == (before.get(held.id)?.glow else 0)
    }

    expect lanterns.lit.size <= max(fingers.size, 8)
    for _ in 0..steps % 7 { lanterns.step() }
  }
}
