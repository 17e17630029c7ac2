test "a steady catch is remembered as so many a minute" {
  var appetite = Appetite {}
  for _ in 0..900 { appetite.digest(Haul { swallowed: 2, stirred: 5 }, 3, 3) }
  expect appetite.recent_catch.is_near(3600, 1) and appetite.wake.is_near(9000, 1)
  expect appetite.expected_alone.is_near(catch_alone(3), 1)
}

test "a leader with many followers needs a richer wake to tempt it" {
  (own, tail) = (Appetite { expected_alone: 100 }, Appetite { wake: 900 })
  expect own.is_tempted_by(tail, 0) and not own.is_tempted_by(tail, 8)
}
