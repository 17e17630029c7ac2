import random
import shading { vec2 }
import ./life/bay { barren_bay, full_size, is_orderly }
import ./life/names { name_of }
import ./ride { Ride }
import ./settings { Seed }

const usual_window = vec2(800, 450)
const wide = usual_window.x / usual_window.y

test "the longest chain that fits dives, then the next, and then the bay waits" {
  var engine = Engine { bay: barren_bay([6, 1, 9, 4]) }
  twelve = Settings { rays: 12 }

  // Ray 3 is one of the six, and ray 8 is one of the nine.
  var doomed = Ride(), spared = Ride()
  doomed.toggle()
  spared.toggle()
  spared.notice(advance(edit engine, 0, 1.6, twelve).tags)
  for _ in 3..8 { spared.next() }
  name = portrait_of(engine, 8).name
  expect not is_waiting(engine, twelve)

  for (steps, rays, chains) in [(1, 14, 2), (29, 14, 2), (1, 13, 2), (300, 13, 2)] {
    seen = advance(edit engine, steps, 1.6, twelve)
    expect census(engine) == Census { rays, chains, longest: 9, swallowed: 0 }
    expect is_waiting(engine, twelve) == (rays == 13)
    doomed.notice(seen.tags)
    spared.notice(seen.tags)
    expect doomed.ridden_tag() is none and spared.ridden_tag() == 8
    shown = portrait_of(engine, seen.tags.find(8) else panic("ray 8 has gone"))
    expect (shown.name, shown.place, shown.chain_length) == (name, 2, 9)
  }

  expect not is_waiting(engine, Settings { rays: each(13, 14) })
}

// `meals` is a plain record of each ray's total, kept by its tag, in which a newcomer has none. If
// a ray were given another's meals, the rays would gain more than the caption's count does.
fn step_and_audit(edit engine: Engine, chosen: Settings, edit meals: Map<Tag, Int>) {
  (before, lengths) = (census(engine), lengths_by_tag(engine))
  seen = advance(edit engine, 1, wide, chosen)
  after = census(engine)
  expect min(before.rays, chosen.rays) <= after.rays <= max(before.rays, chosen.rays)
  expect Set.of(seen.tags.map(tag => name_of(tag))).size == after.rays and is_orderly(engine.bay)
  for tag, length in lengths_by_tag(engine) {
    expect length <= max(chosen.chain_limit, lengths.get(tag) else 1)
  }

  expect after.longest == lengths_by_tag(engine).values().max()
  var gained = 0
  for id, tag in seen.tags {
    total = engine.bay.plankton.ledger.catches[id]
    expect total >= (meals.get(tag) else 0)
    gained += total - (meals.get(tag) else 0)
    meals[tag] = total
  }

  expect after.swallowed == before.swallowed + gained
}

// The length of each ray's chain.
fn lengths_by_tag(engine: Engine) -> Map<Tag, Int> {
  var lengths = Map<Tag, Int>()
  for id, member in engine.bay.school.members {
    lengths[member.tag] = engine.bay.school.chains.length(id)
  }

  lengths
}

fn meals_by_tag(engine: Engine) -> Map<Tag, Int> {
  var meals = Map<Tag, Int>()
  for id, member in engine.bay.school.members {
    meals[member.tag] = engine.bay.plankton.ledger.catches[id]
  }

  meals
}

test "the usual bay is down to 12 rays within five minutes, and back to 44 in 34 seconds" {
  set_time_limit(10m)
  var engine = start(wide, Settings {})
  var meals = meals_by_tag(engine)
  for _ in 0..300 * steps_a_second {
    if census(engine).rays == 12 { break }
    step_and_audit(edit engine, Settings { rays: 12 }, edit meals)
  }

  expect census(engine).rays == 12
  for _ in 0..34 * steps_a_second { step_and_audit(edit engine, Settings {}, edit meals) }
  expect census(engine).rays == 44 and meals.size == 44 + 32
}

test "the rules hold while the settings swing, amid splashes, lanterns and the shark" {
  set_time_limit(10m)
  (seed, limits) = each((1, [60, 60]), (2, [60, 60]), (3, [60, 60]), (4, [60, 4]), (5, [12, 5]))
  var engine = Engine { bay: Bay(seed, wide, plan: Plan { ..full_size, speck_count: 3000 }) }
  var rng = random.new(seed), meals = Map<Tag, Int>()
  for id in 0..24 {
    chosen = Settings {
      rays: rng.choice([8, 9, 30, 59, 60, 60]) else 8,
      chain_limit: limits[id % 2],
    }

    splash_at(edit engine, engine.bay.water.somewhere(edit rng))
    _ = carry_lanterns(edit engine, [Hand { id, at: vec2(60, 50), strength: 1 }])
    for _ in 0..rng.below(25 * steps_a_second) { step_and_audit(edit engine, chosen, edit meals) }
  }

  // The names have had to be used again.
  expect meals.size > 100
}

fn wheels_of_four_or_more(engine: Engine) -> Int {
  var wheels = 0
  for id, member in engine.bay.school.members {
    if member.wheel is not none and engine.bay.school.chains.length(id) >= 4 { wheels += 1 }
  }

  wheels
}

test "left alone with chains of at most five, the bay reaches that length, and still has wheels" {
  set_time_limit(10m)
  five = Settings { chain_limit: 5 }
  var engine = start(wide, five)
  var longest = census(engine).longest, steps_wheeling = 0
  for _ in 0..180 * steps_a_second {
    expect advance(edit engine, 1, wide, five).rays.size == 44
    longest = max(longest, census(engine).longest)
    steps_wheeling += wheels_of_four_or_more(engine)
  }

  // On average there are several wheels of four or five.
  expect longest == 5 and steps_wheeling >= 3 * 180 * steps_a_second
}

test "newcomers keep to Longest chain" {
  set_time_limit(10m)
  var engine = start(wide, Settings { rays: 8, chain_limit: 4 })
  for _ in 0..54 * steps_a_second {
    expect census(engine).longest <= 4
    _ = advance(edit engine, 1, wide, Settings { rays: 60, chain_limit: 4 })
  }

  expect census(engine).rays == 60 and census(engine).longest <= 4
}

test "lowering Longest chain cuts no chain, and the caption still gives the real length" {
  var engine = Engine { bay: barren_bay([9, 3]) }
  _ = advance(edit engine, 10 * steps_a_second, 1.6, Settings { rays: 12, chain_limit: 4 })
  expect census(engine) == Census { rays: 12, chains: 2, longest: 9, swallowed: 0 }
}

// Plays on as the page would, with a lantern held at one place. In each frame the flame has to be
// under its pointer, and every chain within the limit.
fn hold_lantern(
  edit engine: Engine,
  at: Vec2,
  chosen: Settings,
  seconds: Int,
  aspect: F32 = wide,
  frames_a_second: Size = steps_a_second,
) {
  for _ in 0..seconds * frames_a_second {
    _ = carry_lanterns(edit engine, [Hand { id: 1, at, strength: 1 }])
    seen = advance(edit engine, steps_a_second / frames_a_second, aspect, chosen)
    expect seen.lanterns.map(lantern => lantern.at) == [at]
    expect lengths_by_tag(engine).all((_, length) => length <= chosen.chain_limit)
  }
}

// The counts are those of a bay in which chains may be any length. Any change to how the rays
// choose or swim will change them too.
test "the usual Longest chain holds no ray back, so a show ends with its known counts" {
  set_time_limit(10m)
  (chosen, expected) = each(
    (Settings {}, Census { rays: 44, chains: 5, longest: 16, swallowed: 70_837 }),
    (Settings { rays: 60, bay: 7 }, Census { rays: 60, chains: 5, longest: 29, swallowed: 82_578 }),
    (Settings { rays: 8, bay: 2 }, Census { rays: 8, chains: 1, longest: 8, swallowed: 15_991 }),
  )

  var engine = start(wide, chosen)
  middle = engine.bay.water.size / 2
  hold_lantern(edit engine, middle, chosen, seconds: 90)
  expect census(engine) == expected
}

test "a lantern that's held for minutes draws ribbons, and not a heap" {
  set_time_limit(10m)
  (x, y, limit) = each((400, 225, 60), (200, 150, 60), (600, 300, 60), (400, 225, 12))
  chosen = Settings { chain_limit: limit }
  var engine = start(wide, chosen), heaped = 0, gathered = 0
  at = vec2(F32(x), F32(y)) / usual_window * engine.bay.water.size
  hold_lantern(edit engine, at, chosen, seconds: 60)
  for _ in 0..120 {
    hold_lantern(edit engine, at, chosen, seconds: 1)
    places = engine.bay.school.members.map(member => member.ray.at)
    heaped += places.count(place => places.count(other => (other - place).length() <= 3) > 1)
    gathered += places.count(place => (place - at).length() <= 35)
  }

  expect heaped <= 7 * 120 and gathered >= 20 * 120
}

// Holds a lantern for six minutes, at a pixel of a page that has been open for 22 seconds. In the
// last three there has to be a wheel of four or more on average, and 15,000 meals a minute.
fn expect_wheels_despite_lantern(seed: Seed, window: Vec2, pixel: Vec2) {
  (aspect, chosen) = (window.x / window.y, Settings { bay: seed })
  var engine = start(aspect, chosen), wheels = 0
  at = pixel / window * advance(edit engine, 22 * steps_a_second, aspect, chosen).water.size
  hold_lantern(edit engine, at, chosen, seconds: 180, aspect: aspect, frames_a_second: 5)
  swallowed_before = census(engine).swallowed
  for _ in 0..180 {
    hold_lantern(edit engine, at, chosen, seconds: 1, aspect: aspect, frames_a_second: 5)
    wheels += wheels_of_four_or_more(engine)
  }

  expect wheels >= 180
  expect census(engine).swallowed - swallowed_before >= 3 * 15_000
}

const by_the_edge = [vec2(10, 10), vec2(790, 440), vec2(780, 20), vec2(400, 5)]

test "the rays feed and wheel while a lantern is held by the edge of the usual bay" {
  set_time_limit(20m)
  expect_wheels_despite_lantern(1, usual_window, each(by_the_edge))
}

test "the rays feed and wheel while a lantern is held by the edge of bay 2" {
  set_time_limit(20m)
  expect_wheels_despite_lantern(2, usual_window, each(by_the_edge))
}

test "the rays feed and wheel with a lantern outside the window, or in a window of another shape" {
  set_time_limit(20m)
  (window, pixel) = each((usual_window, vec2(-300, 900)), (vec2(390, 844), vec2(390, 0)))
  expect_wheels_despite_lantern(1, window, pixel)
}
