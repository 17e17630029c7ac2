import shading { vec2 }

test "a ray reaches a goal in any direction, and never turns too tightly" (turn: u8) {
  goal = direction(F32(turn) / 256 * tau) * 30
  var ray = Ray { at: vec2(0, 0), heading: 0 }, nearest: F32 = 30
  for _ in 0..400 {
    ray.swim(Course { toward: goal })
    nearest = min(nearest, (goal - ray.at).length())
    expect ray.bend.abs() * tightest_turn < 1.001
  }

  expect nearest < 0.5
}

test "looking back by a step finds where the ray was" {
  before = Ray { at: vec2(5, 5), heading: 1, bend: 0.2 }
  expect (before.after(step_seconds).after(-step_seconds).at - before.at).length() < 0.001
}
