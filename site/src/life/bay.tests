import ./water { steps_a_second }

pub const cove = Plan { area: 7000, speck_count: 9000, ray_count: 14 }

pub fn run_for(edit bay: Bay, seconds: Int) {
  for _ in 0..seconds * steps_a_second { bay.step() }
}

test "the plankton drifts, and stays in the bay when the window changes shape" {
  var bay = Bay(1, 1.6, plan: cove)
  start = bay.plankton.specks[0].at
  run_for(edit bay, 3)
  expect bay.plankton.specks[0].at != start

  bay.reshape(0.5)
  run_for(edit bay, 1)
  expect bay.water.size.y > bay.water.size.x
  expect bay.plankton.specks.all(speck => (bay.water.inside(speck.at) - speck.at).length() < 0.1)
}
