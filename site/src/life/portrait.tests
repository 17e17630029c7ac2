import ./bay { Plan, full_size }

test "a story says where a ray is, and what's on its mind" {
  second = Portrait {
    name: "Ahi",
    place: 2,
    chain_length: 5,
    recent_catch: 90,
    expected_alone: 40,
    swallowed: 0,
  }

  expect second.story() == "Number 2 in a chain of 5"
  expect Portrait { ..second, place: 1, is_wheeling: true }.story() == "Leading a wheel of 5"
  expect Portrait { ..second, place: 5 }.story() == "Last in a chain of 5"
  expect Portrait { ..second, place: 5, recent_catch: 39 }.story()
    == "Last in a chain of 5, and going hungry"
  expect Portrait { ..second, place: 1, chain_length: 1 }.story() == "Swimming alone"
  expect Portrait { ..second, is_startled: true }.story() == "Startled, and bolting"
}

test "the third ray of a new bay is third in a chain of eight" {
  portrait = Portrait.of(Bay(1, 1.6, plan: Plan { ..full_size, speck_count: 10 }), 2)
  expect portrait.story() == "Number 3 in a chain of 8"
}
