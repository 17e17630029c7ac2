import shading { vec2 }
import ./mouth { Mouth }
import ./ray { top_speed }

test "not even a bolting ray's mouth skips over a speck between steps" {
  var ray = Ray { at: vec2(0, 0), heading: 0, speed: max(bolting_speed, top_speed) }
  var mouths = List<Mouth>()
  while ray.at.x < 30 {
    mouths.push(Mouth.of(ray))
    ray = ray.after(step_seconds)
  }

  for k in 0..400 {
    expect mouths.any(opening => opening.passes(vec2(5 + F32(k) / 20, 0)) is not none)
  }
}

test "a ray can only reach a calm tail that's near, in front and going its way" {
  joiner = Member(Ray { at: vec2(50, 50), heading: 0 })
  tail = Member(Ray { at: vec2(60, 52), heading: 0.2 })
  expect joiner.can_reach(tail)
  expect not joiner.can_reach(Member(Ray { ..tail.ray, at: vec2(70, 52) }))
  expect not joiner.can_reach(Member(Ray { ..tail.ray, at: vec2(40, 52) }))
  expect not joiner.can_reach(Member(Ray { ..tail.ray, heading: 3 }))
  expect not joiner.can_reach(Member {
    ..tail,
    fright: Fright { away: vec2(1, 0), seconds_left: 1 },
  })
}
