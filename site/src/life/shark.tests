import shading { vec2 }

test "the shark is due once in 200 seconds" {
  due = List
    .filled_by(600 * steps_a_second, steps => steps)
    .filter(steps => is_due(Water { size: vec2(9, 9), steps }))
  expect due == [70, 270, 470].map(seconds => seconds * steps_a_second)
}
