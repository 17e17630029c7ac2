import shading { Vec2 }
import ./water { steps_a_second }

pub const cove = Plan { area: 7000, speck_count: 9000, ray_count: 14 }

pub fn run_for(edit bay: Bay, seconds: Int) {
  for _ in 0..seconds * steps_a_second { bay.step() }
}

test "the plankton drifts, and stays in the bay when the window changes shape" {
  var bay = Bay(1, 1.6, plan: cove)
  start = bay.plankton.specks[0].at
  run_for(edit bay, 3)
  expect bay.plankton.specks[0].at != start

  bay.reshape(0.5)
  run_for(edit bay, 1)
  expect bay.water.size.y > bay.water.size.x
  expect bay.plankton.specks.all(speck => (bay.water.inside(speck.at) - speck.at).length() < 0.1)
}

fn specks_near(bay: Bay, place: Vec2, radius: F32) -> Int {
  bay.plankton.places().count(at => (at - place).length() < radius)
}

test "a lantern gathers plankton into a patch, and a chain comes to wheel around it" {
  set_time_limit(2m)
  var bay = Bay(2, 1.6, plan: cove)
  place = bay.survey.best((at, thickness) => if bay.water.inside(at, margin: 24) == at {
    -thickness
  } else {
    -99
  })

  before = specks_near(bay, place, 18)
  var most = 0, has_wheeled = false
  for _ in 0..45 {
    bay.carry_lantern(Hand { id: 1, at: place, strength: 1 })
    run_for(edit bay, 1)
    most = max(most, specks_near(bay, place, 18))
    has_wheeled =
      has_wheeled or bay.school.wheels().any(wheel => (wheel.center - place).length() < 8)
  }

  expect most > before * 2
  expect has_wheeled
}
