import random
import shading { vec2 }

const lake = Water { size: vec2(200, 100) }
const middle = vec2(100, 50)

// One speck to the square unit, and so many more in a disk in the middle.
fn survey_with(patch: Size) -> Survey {
  var rng = random.new(1)
  open_water = List.filled_by(20_000, _ => lake.somewhere(edit rng))
  disk =
    List.filled_by(patch, k => middle + direction(F32(k) * 2.4) * (F32(k) / F32(patch)).sqrt() * 22)
  Survey(open_water + disk, lake.size)
}

test "a wheel begins at the edge of a thick patch, and not in thin water or from far off" {
  (near, far) = (Ray { at: vec2(82, 50), heading: 0 }, Ray { at: vec2(60, 50), heading: 0 })
  wheel = Wheel.begin(near, vec2(95, 45), [], survey_with(6000), lake) else panic("no wheel")
  expect (wheel.center - middle).length() < 4
  expect Wheel.begin(far, middle, [], survey_with(6000), lake) is none
  expect Wheel.begin(near, middle, [], survey_with(0), lake) is none
}

test "a leader spirals counterclockwise, until its chain would close" {
  var wheel = Wheel { center: middle, radius: 20 }, ray = Ray { at: vec2(80, 50), heading: 1.5 }
  for steps in 0..1800 {
    wheel.turn(ray.speed, wheel.least_radius(9 * tau, [wheel]), Water { ..lake, steps })
    ray.swim(wheel.course(ray))
    expect steps < 60 or ray.bend < 0
  }

  expect (ray.at - wheel.center).length().is_near(9, 1) and wheel.laps_closed > 1
}

test "a second chain stays outside the first" {
  (inner, outer) = (Wheel { center: middle, radius: 8 }, Wheel { center: middle, radius: 20 })
  expect outer.least_radius(30, [inner, outer]) == 8 + pitch
  expect inner.least_radius(30, [inner, outer]) < 8
}

test "a wheel that's off to one side moves onto a very rich patch, but not onto a lesser one" {
  var wheel = Wheel { center: middle + vec2(22, 0), radius: 15 }
  wheel.keep_to_patch(survey_with(2000))
  expect wheel.center == middle + vec2(22, 0)

  rich = survey_with(12_000)
  for _ in 0..30 { wheel.keep_to_patch(rich) }
  expect (wheel.center - middle).length() < 4
}

test "a wheel by the shore is small enough to stay in sight" {
  var wheel = Wheel { center: vec2(3, 50), radius: 22 }
  wheel.turn(5, 8, lake)
  expect wheel.center.x - wheel.radius > 4
}

test "a long chain's wheel is wide enough that it doesn't lap itself" {
  wheel = Wheel { center: middle, radius: 20 }
  expect wheel.least_radius(25 * tau, [wheel]).is_near(25, 0.01)
}
