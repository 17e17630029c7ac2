test "no water crosses the shore" (seconds: u16, along: u8) {
  water = Water { size: size_of(17_000, 1.6), steps: Int(seconds) * steps_a_second }
  (current, place) = (water.current(), water.size * (F32(along) / 255))
  for x in [0, water.size.x] { expect current.at(vec2(x, place.y)).x.abs() < 0.001 }
  for y in [0, water.size.y] { expect current.at(vec2(place.x, y)).y.abs() < 0.001 }
}

test "the clock is as fine after a year as it was at the start" {
  a_year = 365 * 24 * 3600 * steps_a_second
  young = Water { size: vec2(9, 9), steps: 1 }
  expect Water { ..young, steps: a_year + 1 }.cycle(60) == young.cycle(60) > 0
}

test "a window of any shape, even one with no width, has a bay of the same area" {
  size = size_of(19_000, each(0, 0.01, 0.2, 1, 6, 5000))
  expect size.x > 55 and size.y > 55 and (size.x * size.y).is_near(19_000, 1)
}
