import math { tau }
import shading { direction, vec2 }
import ./appetite { catch_alone }
import ./ray { Ray, cruising_speed }
import ./water { step_seconds }

const pond = Water { size: vec2(120, 40) }

// Feeds the first few slots' specks to the first ray.
fn eat(edit plankton: Plankton, count: Size) {
  var specks = copy plankton.specks, ledger = copy plankton.ledger
  for slot in 0..count {
    if ledger.swallow(slot, 0) { specks[slot] = none }
  }

  plankton = Plankton { ..plankton, specks, ledger }
}

// Rays swim in a straight line from left to right, this many seconds apart.
fn catches_in_line(ray_count: Size, seconds_apart: F32) -> List<Int> {
  var rng = random.new(1)
  var plankton = Plankton(12_000, ray_count, [], pond, edit rng)
  var rays = List.filled_by(
    ray_count,
    k => Ray { at: vec2(-3, 20), heading: 0 }.after(-F32(k) * seconds_apart),
  )
  while rays.any(ray => ray.at.x < pond.size.x) {
    for edit ray in rays { ray = ray.after(step_seconds) }
    _ = plankton.feed(rays.map(ray => Mouth.of(ray)), pond, edit rng)
  }

  plankton.ledger.catches
}

test "a close follower catches what the leader tired, and the end of a long line goes hungry" {
  catches = catches_in_line(12, 1.1)
  expect catches[0] > 30
  expect catches[1] > catches[0] * 3 and catches[2] > catches[0] * 2
  expect catches[11] < catches[0]
}

test "what a ray expects alone is about what a lone ray catches" {
  minutes = pond.size.x / cruising_speed / 60
  expected = catch_alone(12_000 / (pond.size.x * pond.size.y)) * minutes
  expect F32(catches_in_line(1, 0)[0]).is_near(expected, expected * 0.3)
}

test "specks recover, so a distant follower does little better than the leader" {
  catches = catches_in_line(2, 6)
  expect catches[1] < catches[0] * 2
}

test "two mouths in the same place never both get a speck" {
  var rng = random.new(1)
  var plankton = Plankton(50, 2, [], pond, edit rng)
  mouth = Mouth { at: vec2(20, 20), forward: vec2(1, 0) }
  for edit speck in plankton.specks { speck = Speck { at: vec2(19.8, 20), tired_for: 2 } }
  for round in 0..2 {
    hauls = plankton.feed([mouth, mouth], pond, edit rng)
    expect hauls.sum(haul => haul.swallowed) == if round == 0 { 50 } else { 0 }
  }

  expect plankton.packed().is_empty()
}

test "a mouth gets no second try at a speck because another ray passes close by" {
  var rng = random.new(1)
  var plankton = Plankton(1000, 2, [], pond, edit rng)
  for edit speck in plankton.specks { speck = Speck { at: vec2(20, 20) } }

  // The specks are straight ahead of the first ray, and only in the wash of the second.
  var rays = [vec2(17, 20), vec2(17, 21.9)].map(at => Ray { at, heading: 0 })
  for _ in 0..steps_a_second {
    for edit ray in rays { ray = ray.after(step_seconds) }
    _ = plankton.feed(rays.map(ray => Mouth.of(ray)), pond, edit rng)
  }

  // It gets the 13% that are too slow to dodge, as it would alone.
  expect 100 < plankton.ledger.catches[0] < 160
}

// A mouth's place is in 16ths of a unit, from a little outside a puddle's corner, so that mouths
// overlap each other, the tiles' edges and the shore. Its heading is in 256ths of a turn.
data Pose { x: u8, y: u8, heading: u8 }
type Poses = List<Pose> where it.size <= 4

test "every speck in a mouth's way is met, and no other" (seed: u8, poses: Poses) {
  var rng = random.new(seed)
  puddle = Water { size: vec2(12, 12) }
  mouths = poses.map(pose => Mouth {
    at: vec2(F32(pose.x), F32(pose.y)) / 16 - vec2(2, 2),
    forward: direction(F32(pose.heading) / 256 * tau),
  })

  var plankton = Plankton(2000, mouths.size, [], puddle, edit rng)
  before =
    List.filled_by(2000, _ => Speck { at: puddle.somewhere(edit rng, margin: -2), tired_for: 1 })
  for slot, speck in before { plankton.specks[slot] = speck }
  hauls = plankton.feed(mouths, puddle, edit rng)

  // The plain way tries every mouth on every speck. They're all tired, so the first mouth wins.
  var expected = List.filled(mouths.size, Haul {})
  for slot, speck in before {
    var is_swallowed = false, is_stirred = false
    for ray, opening in mouths {
      (offset, way) = (speck.at - opening.at, opening.forward)
      (ahead, aside) = (offset.x * way.x + offset.y * way.y, offset.y * way.x - offset.x * way.y)
      if is_swallowed or ahead > 0 or ahead <= -0.6 or aside.abs() >= 2 { continue }
      (is_swallowed, is_stirred) = (aside.abs() < 0.7, true)
      if is_swallowed { expected[ray].swallowed += 1 } else { expected[ray].stirred += 1 }
    }

    expect (plankton.specks[slot] is none) == is_swallowed
    if plankton.specks[slot] is some(left) { expect (left.tired_for > 1) == is_stirred }
  }

  expect hauls == expected
}

// A straight swim past a speck. `aside` is in 64ths of a unit from the left of the wash, `heading`
// is in 256ths of a turn, `haste` runs from the slowest ray to the fastest, and `lateness` is in
// 256ths of a unit.
data Pass { aside: u8, heading: u8, haste: u8, lateness: u8 }
type Passes = List<Pass> where it.size <= 5

test "however rays cross, each has one try at a speck as it passes" (seed: u8, passes: Passes) {
  var rng = random.new(seed)
  var plankton = Plankton(1, passes.size, [], pond, edit rng)
  plankton.specks[0] = Speck { at: vec2(20, 20) }
  var rays = passes.map(pass => {
    heading = F32(pass.heading) / 256 * tau
    start = vec2(-2.5 - F32(pass.lateness) / 256, F32(pass.aside) / 64 - 2)
    speed = 2.5 + F32(pass.haste) / 30
    Ray { at: vec2(20, 20) + start.rotate(direction(heading)), heading, speed }
  })

  var tries = List.filled(rays.size, 0)
  for _ in 0..2 * steps_a_second {
    for edit ray in rays { ray = ray.after(step_seconds) }
    for ray, haul in plankton.feed(rays.map(ray => Mouth.of(ray)), pond, edit rng) {
      tries[ray] += haul.swallowed + haul.stirred
    }
  }

  expect tries.all(count => count <= 1)
  expect tries.has(1) or passes.all(pass => pass.aside == 0)
}

test "a ray that comes around again can swallow a speck that another has kept tired" {
  var rng = random.new(1)
  var plankton = Plankton(1, 2, [], pond, edit rng)
  plankton.specks[0] = Speck { at: vec2(20, 20) }
  upon = Mouth { at: vec2(20.3, 20), forward: vec2(1, 0) }
  (beside, away) = (Mouth { ..upon, at: vec2(20.3, 21.5) }, Mouth { ..upon, at: vec2(20.3, 29) })
  expect plankton.feed([beside, away], pond, edit rng)[0].stirred == 1
  expect plankton.feed([away, beside], pond, edit rng)[1].stirred == 1
  expect plankton.feed([upon, away], pond, edit rng)[0].swallowed == 1
}

test "when a ray dives, no other gains or loses its try at a speck" {
  var rng = random.new(1)
  var plankton = Plankton(1, 3, [], pond, edit rng)
  plankton.specks[0] = Speck { at: vec2(20, 20) }
  upon = Mouth { at: vec2(20.3, 20), forward: vec2(1, 0) }
  (beside, away) = (Mouth { ..upon, at: vec2(20.3, 21.5) }, Mouth { ..upon, at: vec2(20.3, 29) })
  expect plankton.feed([beside, beside, away], pond, edit rng).map(haul => haul.stirred)
    == [1, 1, 0]
  plankton.keep_rays([1, 2])
  expect plankton.feed([upon, upon], pond, edit rng) == [Haul {}, Haul { swallowed: 1 }]
}

test "each living speck is drawn and counted where it is, and no swallowed one is" {
  var rng = random.new(1)
  var plankton = Plankton(5, 1, [], pond, edit rng)
  places = plankton.places()
  eat(edit plankton, 2)
  expect plankton.places() == places[2..]
  expect List.filled_by(3, k => spark.unpack(plankton.packed(), k).at) == places[2..]
}

test "a bloom opens away from the rays once enough has been eaten" {
  var rng = random.new(1)
  lake = Water { size: vec2(200, 100) }
  var plankton = Plankton(5000, 1, [], lake, edit rng)
  plankton.breed([vec2(30, 50)], lake, edit rng)
  expect plankton.bloom is none

  eat(edit plankton, 1000)
  plankton.breed([vec2(30, 50)], lake, edit rng)
  heart = plankton.bloom?.at else panic("no bloom opened")
  for steps in 0..steps_to_open { plankton.breed([], Water { ..lake, steps }, edit rng) }
  expect heart.x > 120 and plankton.ledger.living() == 5000
  expect plankton.places()[..1000].count(at => (at - heart).length() < 28) > 700
}

test "a swallowed speck's slot hatches a new one" {
  var rng = random.new(1)
  var plankton = Plankton(1, 1, [], pond, edit rng)
  eat(edit plankton, 1)
  expect plankton.ledger.swallowed() == 1
  for steps in 0..steps_between_hatchings { plankton.breed([], Water { ..pond, steps }, edit rng) }
  expect plankton.ledger.is_alive(0) and plankton.ledger.hatched == 2
}

test "specks that are never eaten wither in the end" {
  var rng = random.new(1)
  var plankton = Plankton(100, 0, [], pond, edit rng)
  for steps in 0..370 * steps_a_second {
    plankton.drift(Lanterns(), Water { ..pond, steps })
    _ = plankton.feed([], pond, edit rng)
    if steps == 60 * steps_a_second { expect plankton.ledger.living() == 100 }
  }

  expect plankton.ledger.withered == 100
}
