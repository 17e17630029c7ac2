import shading { vec2 }
import ./ray { Ray }
import ./track

test "divers sink out of sight in four seconds, still nose to tail, even from a wheel" {
  lake = Water { size: vec2(200, 100) }
  leader = Ray { at: each(vec2(100, 50), vec2(185, 50)), heading: 0, bend: each(0.0, -0.1) }
  var line: List<Member> = [Member(leader)]
  for k in 0..5 { line.push(Member(line[k].ray.after(-1.25))) }
  var dive = Dive(line)
  for steps in 1..=120 {
    expect not dive.is_over()
    dive.swim(lake)
    for place, diver in dive.line {
      expect diver.ray.depth.is_near(F32(steps) / 120, 0.001)
      if place > 0 {
        ahead = dive.line[place - 1].ray
        expect (ahead.at - diver.ray.at).length().is_near(track.spacing(ahead, diver.ray), 1)
        expect diver.ray.bearing_of(ahead.at).abs() < 1
      }
    }
  }

  expect dive.is_over()
}

test "a newcomer that dives before it's up doesn't jump to the surface" {
  var dive = Dive([Member(Ray { at: vec2(50, 50), heading: 0, depth: 0.5, sinking: -0.25 })])
  for _ in 0..60 { dive.swim(Water { size: vec2(200, 100) }) }
  expect dive.line[0].ray.depth.is_near(0.75, 0.001)
}
