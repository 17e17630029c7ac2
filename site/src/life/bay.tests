import ./water { steps_a_second }

pub const cove = Plan { area: 7000, speck_count: 9000, ray_count: 14 }

pub fn run_for(edit bay: Bay, seconds: Int) {
  for _ in 0..seconds * steps_a_second { bay.step() }
}

test "the plankton drifts, and stays in the bay when the window changes shape" {
  var bay = Bay(1, 1.6, plan: cove)
  start = bay.plankton.specks[0].at
  run_for(edit bay, 3)
  expect bay.plankton.specks[0].at != start

  bay.reshape(0.5)
  run_for(edit bay, 1)
  expect bay.water.size.y > bay.water.size.x
  expect bay.plankton.specks.all(speck => (bay.water.inside(speck.at) - speck.at).length() < 0.1)
}

fn specks_near(bay: Bay, place: Vec2, radius: F32) -> Int {
  bay.plankton.places().count(at => (at - place).length() < radius)
}

test "a lantern gathers plankton into a patch, and a chain comes to wheel around it" {
  set_time_limit(2m)
  var bay = Bay(2, 1.6, plan: cove)
  place = bay.survey.best((at, thickness) => if bay.water.inside(at, margin: 24) == at {
    -thickness
  } else {
    -99
  })

  before = specks_near(bay, place, 18)
  var most = 0, has_wheeled = false
  for _ in 0..45 {
    bay.carry_lantern(Hand { id: 1, at: place, strength: 1 })
    run_for(edit bay, 1)
    most = max(most, specks_near(bay, place, 18))
    has_wheeled =
      has_wheeled or bay.school.wheels().any(wheel => (wheel.center - place).length() < 8)
  }

  expect most > before * 2
  expect has_wheeled
}

test "a splash scatters the rays that it reaches, and they form chains again" {
  set_time_limit(2m)
  var bay = Bay(1, 1.6, plan: cove)
  run_for(edit bay, 2)
  place = bay.school.members[2].ray.at
  expect bay.school.chains.length(2) > 3
  distances = bay.school.members.map(member => (member.ray.at - place).length())
  bay.splash(place)
  run_for(edit bay, 1)
  for id, member in bay.school.members {
    if distances[id] < 12 {
      expect member.is_startled() and bay.school.chains.length(id) == 1
    }

    if distances[id] > 35 { expect not member.is_startled() }
  }

  expect bay.plankton.specks.all(
    speck => speck.is_tired() or (speck.at - place).length() > 12 or speck.presence < 1
  )
  run_for(edit bay, 40)
  expect bay.school.chains.links.count(link => link.ahead is not none) >= cove.ray_count / 2
}
