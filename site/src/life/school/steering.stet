// Where each ray swims in a step: after the one ahead, away from a scare, or as a leader likes.
part of school

pub fn School.swim(edit self, survey: Survey, water: Water) {
  claim every member in @members { water.holds(member.ray.at) }

  for id in 0..@members.size {
    course = match @chains.links[id].ahead {
      some(ahead) => @follow(id, ahead, water)
      none => @members[id].escape(water) else @lead(id, survey, water)
    }

    @members[id].swim(roaming.sidestep(@members[id].ray, course, @passers_by(id), water), water)
  }
}

// All the rays but this one and its neighbors in line. A long chain can come around beside itself.
fn School.passers_by(self, id: RayId) -> List<Ray> {
  own = @chains.links[id]
  var rays = List<Ray>()
  for other, link in @chains.links {
    if link.chain != own.chain or (link.place - own.place).abs() > 1 {
      rays.push(@members[other].ray)
    }
  }

  rays
}

fn School.follow(edit self, id: RayId, ahead: RayId, water: Water) -> Course {
  @members[id].goal = @members[ahead].goal
  course = @members[ahead].track.follow(@members[ahead].ray, @members[id].ray)

  // A ray that's out of place swims alongside the one ahead, which could take it out to sea.
  Course { ..course, toward: water.inside(course.toward, margin: roaming.least_shore_margin) }
}

fn School.lead(edit self, id: RayId, survey: Survey, water: Water) -> Course {
  // The leaders take turns to think, so that no step is slow.
  if (water.steps + id) % (steps_a_second / 2) == 0 { @rethink(id, survey, water) }
  (span, wheels) = (@span_of_chain(id), @lanes())
  strangers = @chains.others(id).map(other => @members[other].ray)
  edit leader = @members[id]
  course = if edit leader.wheel is some(wheel) {
    wheel.turn(leader.ray.speed, wheel.least_radius(span, wheels), water)
    wheel.course(leader.ray)
  } else {
    roaming.meander(leader.ray, leader.goal, strangers, water)
  }

  roaming.give_way(leader.ray, course, strangers)
}
