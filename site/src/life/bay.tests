import shading { vec2 }
import ../rules/chains { no_limit }
import ../settings { Settings }
import ./school { lined_up, well_fed }

// As large as the page's bay, with its usual rays, and a smaller one that's quicker to run.
pub const full_size = Plan { ray_count: Settings {}.rays, chain_limit: no_limit }
pub const cove = Plan { ..full_size, area: 7000, speck_count: 9000, ray_count: 14 }

pub fn run_for(edit bay: Bay, seconds: Int) {
  for _ in 0..seconds * steps_a_second { bay.step(no_limit) }
}

test "the plankton drifts, and stays in the bay when the window changes shape" {
  var bay = Bay(1, 1.6, plan: cove)
  start = bay.plankton.specks[0]?.at
  run_for(edit bay, 3)
  expect bay.plankton.specks[0] is some(drifted) and drifted.at != start

  bay.reshape(0.5)
  run_for(edit bay, 1)
  expect bay.water.size.y > bay.water.size.x
  expect bay.plankton.places().all(at => (bay.water.inside(at) - at).length() < 0.1)
}

test "a resize breaks no chain, and brings back no speck" {
  var bay = Bay(1, 1.6, plan: cove)
  run_for(edit bay, 3)
  (links, slots) = (copy bay.school.chains.links, copy bay.plankton.ledger.slots)
  expect links.any(link => link.place > 3) and slots.has(none)
  bay.reshape(0.5)
  expect bay.school.chains.links == links and bay.plankton.ledger.slots == slots
}

fn specks_near(bay: Bay, place: Vec2, radius: F32) -> Int {
  bay.plankton.places().count(at => (at - place).length() < radius)
}

// The specks to the square unit, counted in a square that's 20 units wide, as far as it's in the
// bay.
fn thickness_around(place: Vec2, places: [Vec2], water: Water) -> F32 {
  (low, high) = (water.inside(place - vec2(10, 10)), water.inside(place + vec2(10, 10)))
  count = places.count(at => low.x <= at.x < high.x and low.y <= at.y < high.y)
  F32(count) / ((high.x - low.x) * (high.y - low.y))
}

test "each ray's catch and expectation follow its own meals and the water around it" {
  set_time_limit(2m)
  var bay = Bay(1, 1.6, plan: cove)
  var catches = List.filled(cove.ray_count, F32(0)), hopes = List.filled(cove.ray_count, F32(0))
  var have_differed = false
  for _ in 0..20 * steps_a_second {
    before = copy bay.plankton.ledger.catches
    bay.step(no_limit)
    places = bay.plankton.places()
    for id, member in bay.school.members {
      // A ray forgets a 75th of the past in each step, and there are 1,800 steps in a minute.
      catches[id] += (F32(bay.plankton.ledger.catches[id] - before[id]) * 1800 - catches[id]) / 75
      expect member.appetite.recent_catch.is_near(catches[id], 0.1)

      here = thickness_around(member.ray.at, places, bay.water)
      hopes[id] += (50.2 * (F32(places.size) / cove.area * 0.8 + here * 0.2) - hopes[id]) / 75

      // The rays go by a survey that's coarser than this count, and a little older.
      expect member.appetite.expected_alone.is_near(hopes[id], 3)
    }

    have_differed = have_differed or hopes.any(high => hopes.any(low => high - low > 7))
  }

  // Going by the bay's average alone would give every ray the same expectation.
  expect have_differed
}

test "a speck only vanishes at the lips of the ray that's credited with it" {
  set_time_limit(2m)
  var bay = Bay(1, 1.6, plan: cove)
  for _ in 0..5 * steps_a_second {
    (specks, catches) = (copy bay.plankton.specks, copy bay.plankton.ledger.catches)
    bay.step(no_limit)
    var vanished = List<Vec2>()
    for slot, was in specks {
      if was is some(speck) and bay.plankton.specks[slot] is none { vanished.push(speck.at) }
    }

    expect vanished.size == bay.plankton.ledger.swallowed() - catches.sum()
    for id, member in bay.school.members {
      lips = member.ray.at + member.ray.forward() * 2
      meals = bay.plankton.ledger.catches[id] - catches[id]
      expect meals <= vanished.count(at => (at - lips).length() < 1.5)
    }
  }

  expect bay.plankton.ledger.catches.all(total => total > 0)
}

test "a resize carries everything to the same part of the new bay" {
  set_time_limit(2m)
  var bay = Bay(1, each(0.5, 1.6), plan: Plan { ..cove, speck_count: 1000 }), rng = random.new(1)
  while bay.plankton.bloom is none or bay.school.wheels().is_empty() { bay.step(no_limit) }
  for id in 0..30 {
    bay.splash(bay.water.somewhere(edit rng))
    bay.carry_lanterns([Hand { id, at: bay.water.somewhere(edit rng), strength: 1 }])
    bay.shark = Shark { at: bay.water.somewhere(edit rng), forward: vec2(1, 0) }
    bay.dives = [Dive(bay.school.line_of(0))]
    before = shares_of(bay)
    bay.reshape(F32(rng.float()).powi(2) * 8)
    after = shares_of(bay)
    expect after.size == before.size
    for k, share in before { expect (after[k] - share).length() < 0.0001 }
  }
}

test "a resize doesn't leave the shark or a splash behind" {
  var bay = Bay(1, 1.6, plan: cove)
  bay.shark = Shark { at: bay.water.size * 0.8, forward: vec2(-1, 0) }
  bay.splash(bay.school.members[0].ray.at)
  bay.reshape(0.5)
  for _ in 0..3 { bay.step(no_limit) }
  expect bay.shark is some(prowler) and bay.water.distance_to_shore(prowler.at) > 0
  expect (bay.splashes[0].at - bay.school.members[0].ray.at).length() < 1
}

// Every place that the bay keeps, from (0, 0) to (1, 1). A stray counts as being on the shore,
// since a resize may bring it in. The pattern names all of the fields, so that a new one can't be
// left out.
fn shares_of(bay: Bay) -> List<Vec2> {
  Bay { water, plankton, school, lanterns, splashes, shark, dives, survey: _, plan: _, rng: _ } =
    bay
  places = school.members.flat_map(member => [member.ray.at, member.goal])
    + school.wheels().map(wheel => wheel.center)
    + dives.flat_map(sinking => sinking.line.map(diver => diver.ray.at))
    + plankton.places()
    + lanterns.all().map(lantern => lantern.at)
    + splashes.map(ring => ring.at)
    + [plankton.bloom?.at, shark?.at].filter_map(place => place)
  places.map(at => water.inside(at) / water.size)
}

test "after a resize, the rays judge the water by its new shape" {
  var bay = Bay(1, 1.6, plan: cove)
  bay.reshape(0.5)
  fresh = Survey(bay.plankton.places(), bay.water.size)
  for member in bay.school.members {
    expect bay.survey.thickness_at(member.ray.at) == fresh.thickness_at(member.ray.at)
  }
}

test "a lantern gathers plankton into a patch, and a chain comes to wheel around it" {
  set_time_limit(2m)
  var bay = Bay(2, 1.6, plan: cove)
  place = bay.survey.best((at, thickness) => if bay.water.inside(at, margin: 24) == at {
    -thickness
  } else {
    -99
  })

  before = specks_near(bay, place, 18)
  var most = 0, has_wheeled = false
  for _ in 0..45 {
    bay.carry_lanterns([Hand { id: 1, at: place, strength: 1 }])
    run_for(edit bay, 1)
    most = max(most, specks_near(bay, place, 18))
    has_wheeled =
      has_wheeled or bay.school.wheels().any(wheel => (wheel.center - place).length() < 8)
  }

  expect most > before * 2
  expect has_wheeled
}

test "a splash scatters the rays that it reaches, and they form chains again" {
  set_time_limit(2m)
  var bay = Bay(1, 1.6, plan: cove)
  run_for(edit bay, 2)
  place = bay.school.members[2].ray.at
  expect bay.school.chains.length(2) > 3
  distances = bay.school.members.map(member => (member.ray.at - place).length())
  bay.splash(place)
  run_for(edit bay, 1)
  for id, member in bay.school.members {
    if distances[id] < 12 {
      expect member.is_startled() and bay.school.chains.length(id) == 1
    }

    if distances[id] > 35 { expect not member.is_startled() }
  }

  expect bay.plankton.specks
    .filter_map(slot => slot)
    .all(speck => speck.is_tired() or (speck.at - place).length() > 12 or speck.age < 1)
  run_for(edit bay, 40)
  expect bay.school.chains.links.count(link => link.ahead is not none) >= cove.ray_count / 2
}

test "a shark comes from out of sight, startles rays on its way, and leaves" {
  set_time_limit(2m)
  var bay = Bay(1, 1.6, plan: cove)
  bay.water.steps = 69 * steps_a_second
  run_for(edit bay, 1)
  arrival = bay.shark?.at else panic("no shark came")
  expect bay.water.distance_to_shore(arrival) < 0
  var has_startled = false
  for _ in 0..30 {
    run_for(edit bay, 1)
    has_startled = has_startled or bay.school.members.any(member => member.is_startled())
  }

  expect has_startled and bay.shark is none
}

test "a shark that isn't allowed doesn't come, one that has come finishes, and the next is on time" {
  set_time_limit(2m)
  var bay = Bay(1, 1.6, plan: Plan { ..cove, speck_count: 100 })
  var arrivals = List<Int>(), steps_in_sight = 0
  for _ in 0..500 * steps_a_second {
    (second, was_away) = (bay.water.steps / steps_a_second, bay.shark is none)
    bay.step(no_limit, allows_shark: second is 71..=272 | 400..=500)
    if was_away and bay.shark is not none { arrivals.push(bay.water.steps / steps_a_second) }
    if second < 269 {
      expect bay.school.members.all(member => not member.is_startled())
    }

    if 272 < second < 400 and bay.shark is not none { steps_in_sight += 1 }
  }

  expect arrivals == [270, 470] and 5 * steps_a_second < steps_in_sight < 30 * steps_a_second
}

test "the shark only startles the rays that are near it, and they calm down in two seconds" {
  var bay = Bay(1, 1.6, plan: cove)
  place = bay.school.members[0].ray.at
  distances = bay.school.members.map(member => (member.ray.at - place).length())
  expect distances.any(distance => 12 < distance < 20)
  bay.shark = Shark { at: place, forward: vec2(1, 0) }
  bay.step(no_limit)
  for id, member in bay.school.members {
    if distances[id] < 10 { expect member.is_startled() }
    if distances[id] > 12 { expect not member.is_startled() }
  }

  bay.shark = none
  run_for(edit bay, 1)
  expect bay.school.members[0].is_startled()
  run_for(edit bay, 1)
  expect bay.school.members.all(member => not member.is_startled())
}

// Unlike `Water.holds`, this refuses a NaN.
fn is_near_bay(at: Vec2, water: Water, distance: F32) -> Bool {
  -distance <= at.x <= water.size.x + distance and -distance <= at.y <= water.size.y + distance
}

// Every ray is within 4 units of the bay, and none has two rays on its tail.
pub fn is_orderly(bay: Bay) -> Bool {
  followed = bay.school.chains.links.filter_map(link => link.ahead)
  Set.of(followed).size == followed.size
    and bay.school.members.all(member => is_near_bay(member.ray.at, bay.water, 4))
}

test "left alone for minutes, the bay keeps its plankton, its chains and its wheels" {
  set_time_limit(4m)
  var bay = Bay(3, 1.6, plan: cove)
  run_for(edit bay, 120)
  var seconds_wheeling = 0, longest = 0, departures = 0
  for _ in 0..120 {
    before = copy bay.school.chains
    run_for(edit bay, 1)
    expect is_orderly(bay) and bay.plankton.ledger.living() > cove.speck_count * 3 / 4
    for id, member in bay.school.members {
      length = bay.school.chains.length(id)
      longest = max(longest, length)
      if member.wheel is not none and length >= 4 { seconds_wheeling += 1 }
      if length == 1 and before.length(id) > 1 { departures += 1 }
    }
  }

  expect seconds_wheeling > 30 and longest >= 7 and departures >= 3
}

// Places are in 255ths of the bay, and an aspect is in 32nds.
type Meddling = lantern(u8, u8) | splash(u8, u8) | reshape(u8)
type Meddlings = List<Meddling> where it.size <= 6

test "nothing that a viewer does can lose a ray or a speck" (seed: u8, meddlings: Meddlings) {
  set_time_limit(2m)
  var bay = Bay(seed, 1.6, plan: Plan { ..full_size, speck_count: 300, ray_count: 6 })
  for id, meddling in meddlings {
    match meddling {
      :lantern(x, y) => bay.carry_lanterns([
        Hand { id, at: vec2(F32(x), F32(y)) / 255 * bay.water.size, strength: 1 },
      ])
      :splash(x, y) => bay.splash(vec2(F32(x), F32(y)) / 255 * bay.water.size)
      :reshape(aspect) => bay.reshape(F32(aspect) / 32)
    }

    run_for(edit bay, 2)
    expect is_orderly(bay)
    expect bay.plankton.places().all(at => is_near_bay(at, bay.water, 4))
  }
}

test "a lantern that's carried out of the window draws no ray or speck out after it" {
  set_time_limit(2m)
  var bay = Bay(1, 1.6, plan: Plan { ..cove, speck_count: 1000 })
  at = bay.water.size * each(vec2(-0.1, 0.5), vec2(1.1, 1.1), vec2(9, -9))
  for _ in 0..20 {
    bay.carry_lanterns([Hand { id: 1, at, strength: 1 }])
    run_for(edit bay, 1)
    expect is_orderly(bay)
    expect bay.plankton.places().all(place => is_near_bay(place, bay.water, 4))
  }
}

// Rays keep 11 units from the shore, so plankton that's gathered there is lost to them.
fn specks_by_the_shore(bay: Bay) -> Int {
  bay.plankton.places().count(at => bay.water.distance_to_shore(at) < 11)
}

// Places run from a little before the bay to a little beyond it, and an aspect is in 32nds.
test "no lantern heaps plankton where the rays can't graze" (seed: u8, x: u8, y: u8, aspect: u8) {
  set_time_limit(4m)
  plan = Plan { ..full_size, speck_count: 400, ray_count: 1 }
  var lit = Bay(seed, F32(aspect) / 32, plan: plan), unlit = Bay(seed, F32(aspect) / 32, plan: plan)
  at = vec2(F32(x) - 8, F32(y) - 8) / 240 * lit.water.size
  for _ in 0..20 {
    lit.carry_lanterns([Hand { id: 1, at, strength: 1 }])
    run_for(edit lit, 1)
    run_for(edit unlit, 1)
  }

  expect specks_by_the_shore(lit) <= specks_by_the_shore(unlit) + plan.speck_count / 20
}

// Runs like these once took followers more than 50 units beyond the shore.
test "the whole school weathers 120 splashes, and sharp resizes, and strays soon swim back" {
  set_time_limit(4m)
  (seed, is_resized) = each((1, false), (2, true), (4, true))
  var bay = Bay(seed, 16.0 / 9.0, plan: Plan { ..full_size, speck_count: 3000 })
  var rng = random.new(seed)
  var steps_astray = List.filled(bay.school.members.size, 0)
  for steps in 0..240 * steps_a_second {
    if steps % 60 == 0 { bay.splash(bay.water.somewhere(edit rng)) }
    if is_resized and steps % 60 == 20 {
      bay.reshape(if rng.chance(0.5) { 0.2 } else { 6 })
    }

    bay.step(no_limit)
    expect is_orderly(bay)
    if steps % 10 == 0 {
      expect bay.plankton.places().all(at => is_near_bay(at, bay.water, 4))
    }

    for id, member in bay.school.members {
      steps_astray[id] = if is_near_bay(member.ray.at, bay.water, 0) {
        0
      } else {
        steps_astray[id] + 1
      }

      expect steps_astray[id] < 8 * steps_a_second
    }
  }
}

// Its chains have these lengths. With no plankton, no ray has a reason to join or leave one.
pub fn barren_bay(lengths: [Size]) -> Bay {
  var bay =
    Bay(1, 1.6, plan: Plan { ..full_size, area: 100_000, speck_count: 0, ray_count: lengths.sum() })
  bay.school = lined_up(lengths)
  bay
}

test "a leader joins a tail just if the limit has room for it and its followers" {
  (joiners, limit, does_join) = each((2, no_limit, true), (2, 5, true), (2, 4, false), (1, 4, true))
  var bay = barren_bay([3, joiners])
  bay.school = well_fed([3, joiners])
  before = copy bay.school.chains
  bay.step(chain_limit: limit)
  if does_join {
    expect bay.school.chains.links[3].ahead == 2 and bay.school.chains.length(0) == 3 + joiners
  } else {
    expect bay.school.chains == before
  }
}

test "a bay opens with chains of eight, or as long as the limit if that's less" {
  (limit, lengths) = each((4, (4, 2)), (5, (5, 4)), (7, (7, 7)), (8, (8, 6)), (9, (8, 6)))
  chains = Bay(1, 1.6, plan: Plan { ..cove, chain_limit: limit }).school.chains
  expect (chains.length(0), chains.length(13)) == lengths
}

fn live_for(edit bay: Bay, steps: Int, wanted: Size) {
  for _ in 0..steps {
    bay.come_and_go(wanted)
    bay.step(no_limit)
  }
}

test "a newcomer a second rises alone, for four seconds, and feeds on its way up" {
  var bay = Bay(1, 1.6, plan: cove)
  bay.come_and_go(17)
  expect bay.school.members.size == 15 and bay.school.chains.length(14) == 1
  expect bay.school.members[14].ray.depth == 1 and bay.plankton.ledger.catches[14] == 0
  bay.step(no_limit)
  for steps in 2..=150 {
    live_for(edit bay, 1, 17)
    expect bay.school.members.size == min(14 + steps.ceil_div(30), 17)
    expect bay.school.members[14].ray.depth.is_near(max(1 - F32(steps) / 120, 0), 0.001)
    if steps == 110 { expect bay.plankton.ledger.catches[14] > 0 }
  }

  // The picture looks back by part of a step, and mustn't find it still rising.
  expect bay.school.members[14].ray.after(-0.03).depth == 0
}

test "divers are gone in four seconds, and meanwhile neither feed nor take fright" {
  var bay = Bay(1, 1.6, plan: cove)
  live_for(edit bay, 1, 6)
  expect bay.school.members.size == 6 and bay.dives[0].line.size == 8
  bay.splash(bay.dives[0].line[3].ray.at)
  live_for(edit bay, 118, 6)
  expect bay.dives[0].line.all(diver => not diver.is_startled())
  expect bay.plankton.ledger.carried_off == 0
  live_for(edit bay, 1, 6)
  expect bay.dives.is_empty()
}
