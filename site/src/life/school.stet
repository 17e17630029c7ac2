// All of the rays, and their choices to lead, to join a chain or to peel away from one.
import math { tau }
import random { Rng }
import shading { Vec2 }
import ../rules/chains { Chains, RayId, no_limit }
import ./member { Member }
import ./mouth { Mouth }
import ./names { Tag, names }
import ./plankton { Haul }
import ./ray { Course, Ray, seconds_to_the_deep }
import ./roaming
import ./splash { Scare }
import ./survey { Survey }
import ./track
import ./water { Water, steps_a_second }
import ./wheel { Wheel }

const first_chain_length = 8

pub type School {
  pub readonly members: List<Member>,
  pub readonly chains: Chains,
  pub readonly next_tag: Tag,
}
  claim @members.size == @chains.links.size
  // No two rays share a name, and each keeps its own.
  claim every a, first in @members {
    every b, second in @members { a == b or first.tag % names.size != second.tag % names.size }
  }
  claim every member in @members { member.tag < @next_tag }
  claim every method except [admit, dismiss] {
    @members.size == old @members.size
      and @next_tag == old @next_tag
      and every id, member in @members { member.tag == (old @members)[id].tag }
  }
  claim every method except [regroup, admit, dismiss] { identical(@chains, old @chains) }
  // Only a scare startles a ray, and only its feeding changes how hungry it is.
  claim every method except [startle, admit, dismiss] {
    every id, member in @members {
      member.fright is none or (old @members)[id].fright is not none
    }
  }
  claim every method except [digest, admit, dismiss] {
    every id, member in @members { identical(member.appetite, (old @members)[id].appetite) }
  }

pub spec fn School.has_tag(self, tag: Tag) -> Bool {
  any member in @members { member.tag == tag }
}

// A ray is content if it's calm, and is catching no less than it expects alone.
spec fn is_content(member: Member) -> Bool {
  member.fright is none and not (member.appetite.recent_catch < member.appetite.expected_alone)
}

// Any two content rays that shared a chain in `before` still do in `after`.
pub spec fn keeps_content_rays(before: School, after: Chains) -> Bool {
  after.links.size == before.members.size and every a in 0..before.members.size {
    every b in 0..before.members.size {
      if is_content(before.members[a])
          and is_content(before.members[b])
          and before.chains.are_together(a, b) {
        after.are_together(a, b)
      }
    }
  }
}

// A ray goes as soon as it's startled, or once it's hungry and out of patience. So a content ray
// never does.
spec fn is_leaving(member: Member) -> Bool {
  not is_content(member) and (member.fright is not none or member.wants_to_leave())
}

// The rays that are leaving in `before` follow nobody in `after`. All the others, hungry or not,
// keep their places in line.
pub spec fn only_leavers_go(before: School, after: Chains) -> Bool {
  after.links.size == before.members.size and every a, first in before.members {
    if is_leaving(first) {
      after.links[a].ahead is none
    } else {
      every b, second in before.members {
        is_leaving(second) or stays_ahead(a, b, before.chains, after)
      }
    }
  }
}

// If `a` was ahead of `b` it still is, no ray has cut in between them, and if `b` followed it
// directly it still does.
spec fn stays_ahead(a: RayId, b: RayId, before: Chains, after: Chains) -> Bool {
  if before.is_ahead(a, b) {
    after.is_ahead(a, b)
      and (before.links[b].ahead != a or after.links[b].ahead == a)
      and every between in 0..after.links.size {
        if after.is_ahead(a, between) and after.is_ahead(between, b) {
          before.is_ahead(a, between) and before.is_ahead(between, b)
        }
      }
  }
}

// A ray is only in a chain that's over the limit if it was in one at least as long in `before`.
pub spec fn only_old_chains_exceed(limit: Size, before: School, after: School) -> Bool {
  every now, member in after.members {
    after.chains.length(now) <= limit or any was, earlier in before.members {
      earlier.tag == member.tag and after.chains.length(now) <= before.chains.length(was)
    }
  }
}

// The rays begin in chains, and one is at the rim of each patch, so that there's something to watch
// from the start.
pub fn School.new(
  ray_count: Size,
  limit: Size,
  patches: [Vec2],
  water: Water,
  edit rng: Rng,
) -> School {
  require ray_count <= names.size and limit > 0
  claim result.members.size == ray_count
  claim result.chains.are_within(limit)

  length = min(first_chain_length, limit)
  var members = List<Member>(), chains = Chains(ray_count)
  for id in 0..ray_count {
    invariant members.size == id and every k, member in members { member.tag == k }

    var ray = stray(water, edit rng)
    if id % length != 0 and chains.join(id, id - 1, limit: limit) {
      ray = Ray { ..members[id - 1].ray.after(-1.3), reach: ray.reach, looks: ray.looks }
    } else if patches.get(id / length) is some(patch) {
      (ray.at, ray.bend) = (patch + ray.forward().perpendicular() * 19, -1.0 / 19.0)
    }

    ray.at = water.in_bounds(ray.at)
    members.push(Member(ray, tag: id))
  }

  School { members, chains, next_tag: ray_count }
}

fn stray(water: Water, edit rng: Rng) -> Ray {
  Ray(water.somewhere(edit rng, margin: 25), F32(rng.float()) * tau, edit rng)
}

// A newcomer begins to rise from the deep. It takes the next name that's free.
pub fn School.admit(edit self, water: Water, edit rng: Rng) {
  require @members.size < names.size
  spec last = old @members.size
  claim @members.size == last + 1 and @members[last].tag >= old @next_tag
  claim @members[last].fright is none and water.holds(@members[last].ray.at)
  claim every id, was in old @members {
    identical(@members[id], was)
      and @chains.links[id] == (old @chains.links)[id]
      and not @chains.are_together(id, last)
  }

  var tag = @next_tag
  while @members.any(member => member.tag % names.size == tag % names.size) { tag += 1 }
  var ray = Ray { ..stray(water, edit rng), depth: 1, sinking: -1.0 / seconds_to_the_deep }
  ray.at = water.in_bounds(ray.at)
  var newcomer = Member(ray, tag: tag)
  newcomer.start_afresh()
  @chains.add_ray()
  @members.push(newcomer)
  @next_tag = tag + 1
}

// This ray's whole chain, from its leader to its tail.
pub fn School.line_of(self, id: RayId) -> List<Member> {
  List
    .filled_by(@members.size, other => RayId(other))
    .filter(other => @chains.are_together(id, other))
    .sorted_by(other => @chains.links[other].place)
    .map(other => @members[other])
}

// Removes this ray's whole chain. Returns the ids that the remaining rays had before, in order.
pub fn School.dismiss(edit self, id: RayId) -> List<RayId> {
  require id < @members.size

  stayers = @chains.remove_chain(id)
  @members = stayers.map(was => @members[was])
  stayers
}

pub fn School.mouths(self) -> List<Mouth> { @members.map(member => Mouth.of(member.ray)) }

pub fn School.digest(edit self, hauls: [Haul], survey: Survey) {
  claim every id, was in old @members { identical(@members[id].ray, was.ray) }

  for id, haul in hauls {
    edit member = @members[id]
    member.appetite.digest(haul, survey.thickness_at(member.ray.at), survey.average)
    member.pass_time(@chains.is_tail(id) and not @chains.is_leader(id))
  }
}

pub fn School.startle(edit self, scare: Scare) {
  claim every id, was in old @members {
    identical(@members[id].ray, was.ray)
      and (@members[id].fright is not none) == (was.fright is not none or scare.reaches(was.ray.at))
  }

  for edit member in @members { member.take_fright(scare) }
}

// A chain that's already longer than `limit` isn't cut, since its rays have no reason to leave.
pub fn School.regroup(edit self, limit: Size = no_limit) {
  claim only_leavers_go(old self, @chains)
  claim keeps_content_rays(old self, @chains)
  claim @chains.keep_to(limit, old @chains)

  // A startled ray ends up alone, even if it was leading.
  claim every a, member in old @members {
    member.fright is none
      or every b in 0..@members.size { b == a or not @chains.are_together(a, b) }
  }

  spec before = self
  for id in 0..@members.size {
    // The rays take turns, so only the leavers before `id` have gone.
    invariant @members.size == before.members.size
    invariant @chains.keep_to(limit, before.chains)
    invariant every a in id..@members.size { identical(@members[a], before.members[a]) }
    invariant every a in 0..id { not is_leaving(before.members[a]) or @chains.is_leader(a) }
    invariant every a, member in @members {
      (member.fright is none) == (before.members[a].fright is none)
    }

    invariant every a in 0..id {
      before.members[a].fright is none
        or every b in 0..@members.size { b == a or not @chains.are_together(a, b) }
    }

    invariant every a, first in before.members {
      every b, second in before.members {
        (a < id and is_leaving(first))
          or (b < id and is_leaving(second))
          or stays_ahead(a, b, before.chains, @chains)
      }
    }

    is_bolting = @members[id].is_startled() and @chains.length(id) > 1
    if is_bolting or @members[id].wants_to_leave() {
      if @chains.leave(id, @members[id].mood()) { @members[id].start_afresh() }
    } else if @tempting_tail(id, limit) is some(tail) {
      if @chains.join(id, tail, limit: limit) { @members[id].start_afresh() }
    }
  }
}

// The nearest tail that this ray can reach, that has room, and that it would do better behind.
fn School.tempting_tail(self, id: RayId, limit: Size) -> RayId? {
  member = @members[id]
  if not @chains.is_leader(id) or not member.is_settled() or member.is_startled() { return none }
  followers = @chains.length(id) - 1
  tails = @chains.others(id).filter(other => {
    member.can_reach(@members[other])
      and @chains.is_tail(other)
      and @chains.fit_within(id, other, limit)
      and member.appetite.is_tempted_by(@members[other].appetite, followers)
  })

  tails.min_by(tail => (@members[tail].ray.at - member.ray.at).length())
}

pub fn School.swim(edit self, survey: Survey, water: Water) {
  claim every member in @members { water.holds(member.ray.at) }

  for id in 0..@members.size {
    course = match @chains.links[id].ahead {
      some(ahead) => @follow(id, ahead, water)
      none => @members[id].escape(water) else @lead(id, survey, water)
    }

    @members[id].swim(roaming.sidestep(@members[id].ray, course, @passers_by(id), water), water)
  }
}

// All the rays but this one and its neighbors in line. A long chain can come around beside itself.
fn School.passers_by(self, id: RayId) -> List<Ray> {
  own = @chains.links[id]
  var rays = List<Ray>()
  for other, link in @chains.links {
    if link.chain != own.chain or (link.place - own.place).abs() > 1 {
      rays.push(@members[other].ray)
    }
  }

  rays
}

fn School.follow(edit self, id: RayId, ahead: RayId, water: Water) -> Course {
  @members[id].goal = @members[ahead].goal
  course = @members[ahead].track.follow(@members[ahead].ray, @members[id].ray)

  // A ray that's out of place swims alongside the one ahead, which could take it out to sea.
  Course { ..course, toward: water.inside(course.toward, margin: 4) }
}

fn School.lead(edit self, id: RayId, survey: Survey, water: Water) -> Course {
  // The leaders take turns to think, so that no step is slow.
  if (water.steps + id) % (steps_a_second / 2) == 0 { @rethink(id, survey, water) }
  (length, wheels) = (@length_of_chain(id), @lanes())
  strangers = @chains.others(id).map(other => @members[other].ray)
  edit leader = @members[id]
  course = if edit leader.wheel is some(wheel) {
    wheel.turn(leader.ray.speed, wheel.least_radius(length, wheels), water)
    wheel.course(leader.ray)
  } else {
    roaming.meander(leader.ray, leader.goal, strangers, water)
  }

  roaming.give_way(leader.ray, course, strangers)
}

fn School.rethink(edit self, id: RayId, survey: Survey, water: Water) {
  rivals = @chains.others(id).map(other => @members[other].goal)
  wheels = @wheels()
  edit leader = @members[id]
  goal = roaming.choose_goal(leader.ray, rivals, survey, water)
  if edit leader.wheel is some(wheel) {
    wheel.keep_to_patch(survey)
    leader.goal = wheel.center
    if wheel.is_spent(leader.appetite, survey) or wheel.is_outshone_by(goal, survey) {
      leader.start_afresh()
    }

    return
  }

  leader.goal = goal
  if leader.is_settled() {
    leader.wheel = Wheel.begin(leader.ray, leader.goal, wheels, survey, water)
    leader.goal = leader.wheel?.center else leader.goal
  }
}

pub fn School.wheels(self) -> List<Wheel> { @members.filter_map(member => member.wheel) }

// The wheels that others make room for. If every stray had a lane, the chains would be left none.
fn School.lanes(self) -> List<Wheel> {
  var lanes = List<Wheel>()
  for id, member in @members {
    if member.wheel is some(wheel) and @chains.length(id) > 2 { lanes.push(wheel) }
  }

  lanes
}

// In the bay's units, from the leader's nose to the last ray's tail.
fn School.length_of_chain(self, id: RayId) -> F32 {
  var length: F32 = 0
  for other, member in @members {
    if @chains.are_together(id, other) { length += track.spacing(member.ray, member.ray) }
  }

  length
}

// Where the rays are, and where they're going.
pub fn School.haunts(self) -> List<Vec2> {
  @members.flat_map(member => [member.ray.at, member.goal])
}

// `water` has its new size.
pub fn School.stretch(edit self, scale: Vec2, water: Water) {
  for edit member in @members { member.stretch(scale, water) }
}
