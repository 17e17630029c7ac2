import shading { vec2 }

const hand = Hand { id: 1, at: vec2(50, 50), strength: 1 }

test "a lantern follows its hand, and burns out after it's let go" {
  var lanterns = Lanterns()
  lanterns.carry(hand)
  lanterns.carry(Hand { ..hand, at: vec2(70, 50) })
  for _ in 0..150 { lanterns.step() }
  expect lanterns.all().map(lantern => lantern.at) == [vec2(70, 50)]
  expect lanterns.all()[0].glow > 0.5
  for _ in 0..400 { lanterns.step() }
  expect lanterns.all().is_empty()
}

test "a flurry of taps puts out the dimmest lanterns" {
  var lanterns = Lanterns()
  for id in 0..30 {
    lanterns.carry(Hand { ..hand, id })
    lanterns.step()
  }

  expect lanterns.lit.keys() == List.filled_by(most_lanterns, k => 30 - most_lanterns + k)
}

test "two whole hands on the screen light ten bright lanterns" {
  var lanterns = Lanterns()
  for _ in 0..60 {
    for id in 0..10 { lanterns.carry(Hand { ..hand, id }) }
    lanterns.step()
  }

  expect lanterns.all().count(lantern => lantern.glow > 0.9) == 10
}
