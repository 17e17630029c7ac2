test "a steady catch is remembered as so many a minute" {
  var appetite = Appetite {}
  for _ in 0..900 { appetite.digest(Haul { swallowed: 2, stirred: 5 }, 3, 3) }
  expect appetite.recent_catch.is_near(3600, 1) and appetite.wake.is_near(9000, 1)
  expect appetite.expected_alone.is_near(catch_alone(3), 1)
}

// A lone ray sweeps 1.4 by 4.6 units a second and gets 13% of the specks there, which is 50.2 a
// minute for each unit of thickness.
fn settled_expectation(here: F32, average: F32) -> F32 {
  var appetite = Appetite {}
  for _ in 0..900 { appetite.digest(Haul {}, here, average) }
  appetite.expected_alone
}

test "a ray expects more alone in thick water, and less in grazed water" {
  expect settled_expectation(2, 2).is_near(100.5, 0.1)
  expect settled_expectation(12, 2).is_near(200.9, 0.1)
  expect settled_expectation(0, 2).is_near(80.4, 0.1)
  expect settled_expectation(0, 0) == 0
}

test "a catch is mostly forgotten in a few seconds" {
  var appetite = Appetite { recent_catch: 1000 }
  for _ in 0..75 { appetite.digest(Haul {}, 3, 3) }
  expect appetite.recent_catch.is_near(365, 5)
}

test "a leader with many followers needs a richer wake to tempt it" {
  (own, tail) = (Appetite { expected_alone: 100 }, Appetite { wake: 900 })
  expect own.is_tempted_by(tail, 0) and not own.is_tempted_by(tail, 8)
}
