test "a speck arrives as it was sent" {
  var numbers = List<F32>()
  pack(Speck { at: vec2(0, 0) }, edit numbers)
  speck = Speck {
    at: vec2(1, 2),
    drift: vec2(3, 4),
    dart: vec2(2, 2),
    tired_for: tired_seconds,
    age: 1,
    looks: 0.25,
    tint: 0.75,
  }

  pack(speck, edit numbers)
  expect numbers.size == 2 * numbers_a_spark
  expect unpack(numbers, 1) == Spark {
    at: vec2(1, 2),
    velocity: vec2(5, 6),
    tiredness: 1,
    presence: 0.5,
    looks: 0.25,
    tint: 0.75,
  }
}
