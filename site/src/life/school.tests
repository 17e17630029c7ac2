import shading { vec2 }
import ../rules/chains { no_limit }
import ./appetite { Appetite }
import ./names { name_of }

const lake = Water { size: vec2(400, 200) }
const fed = Appetite { recent_catch: 300, wake: 900, expected_alone: 100 }
const starved = Appetite { recent_catch: 20, wake: 30, expected_alone: 100 }

// Lone rays in a row, all heading east, with the first in front.
fn row_of(appetites: [Appetite]) -> School {
  members = List.filled_by(appetites.size, k => Member {
    ..Member(Ray { at: vec2(200 - F32(k) * 8, 100), heading: 0 }, tag: k),
    appetite: appetites[k],
  })

  School { members, chains: Chains(appetites.size), next_tag: appetites.size }
}

// Chains of these lengths, one after another.
pub fn lined_up(lengths: [Size]) -> School {
  var school = row_of(List.filled(lengths.sum(), Appetite {})), leader = 0
  for length in lengths {
    for id in leader + 1..leader + length { _ = school.chains.join(id, id - 1, no_limit) }
    leader += length
  }

  school
}

fn chain_of(appetites: [Appetite]) -> School {
  var school = row_of(appetites)
  for id in 1..appetites.size { _ = school.chains.join(id, id - 1, no_limit) }
  school
}

// Time passes and the rays choose, but their appetites stay as they are.
fn mull(edit school: School, seconds: Int) {
  appetites = school.members.map(member => member.appetite)
  (hauls, survey) = (List.filled(appetites.size, Haul {}), Survey([], lake.size))
  for _ in 0..seconds * steps_a_second {
    school.digest(hauls, survey)
    for id, appetite in appetites { school.members[id].appetite = appetite }
    school.regroup(limit: no_limit)
  }
}

test "a ray joins a rich wake, and passes up a poor one" {
  var rich = row_of([fed, fed]), poor = row_of([starved, fed])
  rich.regroup(limit: no_limit)
  poor.regroup(limit: no_limit)
  expect rich.chains.links[1].ahead == 0
  expect poor.chains.is_leader(1)
}

// The same chains as `lined_up` gives, with every ray well fed and leaving a rich wake.
pub fn well_fed(lengths: [Size]) -> School {
  var school = lined_up(lengths)
  for edit member in school.members { member.appetite = fed }
  school
}

test "a ray passes up the nearest tail if it's full, and joins another that has room" {
  var school = well_fed([4, 1, 1])

  // Ray 4 is off to one side of ray 3, and ray 5 is behind them both.
  school.members[4].ray.at = school.members[3].ray.at + vec2(0, 6)
  school.members[5].ray.at = school.members[3].ray.at - vec2(8, 0)
  school.members[4].start_afresh()
  (limit, tail) = each((5, 3), (4, 4))
  school.regroup(limit: limit)
  expect school.chains.links[5].ahead == tail
}

test "two rays that are tempted in the same step can't both take a chain's last place" {
  var school = well_fed([3, 1, 1])
  school.regroup(limit: 4)
  expect school.chains.length(0) == 4 and school.chains.length(4) == 1
}

test "a chain that's over the limit stays whole, and takes no ray until it has shrunk below it" {
  var school = well_fed([6, 1])
  for (bolter, length) in [(1, 6), (2, 5), (3, 4)] {
    school.regroup(limit: 4)
    expect school.chains.length(0) == length and school.chains.length(6) == 1
    school.members[bolter].take_fright(Scare { at: school.members[bolter].ray.at, radius: 1 })
  }

  school.regroup(limit: 4)
  expect school.chains.length(0) == 4 and school.chains.links[6].ahead == 5
}

test "an overgrazed tail peels away from the back, and stops at a ray that's fed" {
  var school = chain_of([starved, fed, starved, starved])
  mull(edit school, 2)
  expect school.chains.length(0) == 3 and school.chains.is_leader(3)
  mull(edit school, 2)
  expect school.chains.length(0) == 2 and school.chains.links[1].ahead == 0
}

test "a hungry ray stays if it leads or has a follower" {
  var school = chain_of([starved, starved, fed])
  mull(edit school, 10)
  expect school.chains.length(0) == 3
}

test "a ray that has just joined goes hungry for seven seconds before it gives up" {
  var school = row_of([fed, starved])
  mull(edit school, 7)
  expect school.chains.links[1].ahead == 0
  mull(edit school, 1)
  expect school.chains.is_leader(1)
}

test "a chain keeps its order when rays bolt from its front and its middle at once" {
  var school = chain_of([fed, starved, fed, fed, fed, starved])
  for id in [0, 2, 3] {
    school.members[id].take_fright(Scare { at: school.members[id].ray.at, radius: 1 })
  }

  school.regroup(limit: no_limit)
  expect school.chains.links.map(link => link.ahead) == [none, none, none, none, some(1), some(4)]
}

test "a follower that's beyond the shore turns back, although its leader is heading that way" {
  var school = chain_of([fed, fed])
  school.members[0] = Member(Ray { at: vec2(380, 100), heading: 0 })
  school.members[1] = Member(Ray { at: vec2(403, 110), heading: 0 }, tag: 1)
  expect school.follow(1, 0, lake).toward.x < lake.size.x
}

test "a newcomer has a new tag and a free name, however many have come and gone" {
  var school = row_of(List.filled(60, fed)), rng = random.new(1)
  for _ in 0..300 {
    last_tag = school.members[59].tag
    _ = school.dismiss(rng.below(60))
    school.admit(lake, edit rng)
    expect school.members[59].tag > last_tag
    expect Set.of(school.members.map(member => name_of(member.tag))).size == 60
  }
}

test "a chain's line runs from its leader to its tail, whatever their ids" {
  var school = row_of([fed, fed, fed, fed])
  expect school.chains.join(0, 3, no_limit) and school.chains.join(2, 0, no_limit)
  expect school.line_of(2).map(member => member.tag) == [3, 0, 2]
}

test "followers settle nose to tail behind a meandering leader" {
  var school = chain_of([fed, fed, fed, fed, fed])
  survey = Survey([vec2(380, 30)], lake.size)
  for steps in 0..20 * steps_a_second { school.swim(survey, Water { ..lake, steps }) }
  for id in 1..5 {
    (ahead, ray) = (school.members[id - 1].ray, school.members[id].ray)
    expect (ahead.at - ray.at).length().is_near(track.spacing(ahead, ray), 0.5)
    expect ray.bearing_of(ahead.at).abs() < 0.6
  }
}
