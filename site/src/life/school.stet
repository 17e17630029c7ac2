// All of the rays, and their choices to lead, to join a chain or to peel away from one.
import math { tau }
import random { Rng }
import shading { Vec2 }
import ../rules/chains { Chains, RayId }
import ./member { Member }
import ./mouth { Mouth }
import ./plankton { Haul }
import ./ray { Course, Ray }
import ./roaming
import ./survey { Survey }
import ./water { Water, steps_a_second }

pub type School { pub readonly members: List<Member>, pub readonly chains: Chains }

// The rays arrive in short chains, so that there's something to watch from the start.
pub fn School.new(ray_count: Size, water: Water, edit rng: Rng) -> School {
  var members = List<Member>(), chains = Chains(ray_count)
  for id in 0..ray_count {
    var ray = Ray(water.somewhere(edit rng, margin: 25), F32(rng.float()) * tau, edit rng)
    if id % 6 != 0 and chains.join(id, id - 1) {
      place = members[id - 1].ray.after(-1.25)
      ray = Ray { ..ray, at: place.at, heading: place.heading }
    }

    members.push(Member(ray))
  }

  School { members, chains }
}

pub fn School.mouths(self) -> List<Mouth> { @members.map(member => Mouth.of(member.ray)) }

pub fn School.digest(edit self, hauls: [Haul], survey: Survey) {
  for id, haul in hauls {
    edit member = @members[id]
    member.appetite.digest(haul, survey.thickness_at(member.ray.at), survey.average)
    member.pass_time(@chains.is_tail(id) and not @chains.is_leader(id))
  }
}

pub fn School.regroup(edit self) {
  for id in 0..@members.size {
    if @members[id].wants_to_leave() {
      if @chains.leave(id, @members[id].mood()) { @members[id].start_afresh() }
    } else if @tempting_tail(id) is some(tail) {
      if @chains.join(id, tail) { @members[id].start_afresh() }
    }
  }
}

// The nearest tail that this ray can reach, and would do better behind.
fn School.tempting_tail(self, id: RayId) -> RayId? {
  member = @members[id]
  if not @chains.is_leader(id) or not member.is_settled() { return none }
  followers = @chains.length(id) - 1
  tails = @others(id).filter(other => {
    member.can_reach(@members[other])
      and @chains.is_tail(other)
      and member.appetite.is_tempted_by(@members[other].appetite, followers)
  })

  tails.min_by(tail => (@members[tail].ray.at - member.ray.at).length())
}

// The rays that aren't in this one's chain.
fn School.others(self, id: RayId) -> List<RayId> {
  List
    .filled_by(@members.size, other => RayId(other))
    .filter(other => not @chains.are_together(id, other))
}

pub fn School.swim(edit self, survey: Survey, water: Water) {
  for id in 0..@members.size {
    // The leaders take turns to think, so that no step is slow.
    if @chains.is_leader(id) and (water.steps + id) % steps_a_second == 0 {
      @rethink(id, survey, water)
    }

    course = @course_of(id, water)
    @members[id].swim(course)
  }
}

fn School.rethink(edit self, leader: RayId, survey: Survey, water: Water) {
  rivals = @others(leader).map(other => @members[other].goal)
  @members[leader].goal = roaming.choose_goal(@members[leader].ray, rivals, survey, water)
  for id in 0..@members.size {
    if @chains.are_together(id, leader) { @members[id].goal = @members[leader].goal }
  }
}

fn School.course_of(self, id: RayId, water: Water) -> Course {
  member = @members[id]
  ahead = @chains.links[id].ahead else return roaming.meander(member.ray, member.goal, water)
  @members[ahead].track.follow(@members[ahead].ray, member.ray)
}

pub fn School.stretch(edit self, scale: Vec2) {
  for edit member in @members { member.stretch(scale) }
}
