// When a leader begins or ends a wheel, and how much room its wheel needs.
part of school

fn School.rethink(edit self, id: RayId, survey: Survey, water: Water) {
  rivals = @chains.others(id).map(other => @members[other].goal)
  wheels = @wheels()
  edit leader = @members[id]
  goal = roaming.choose_goal(leader.ray, rivals, survey, water)
  if edit leader.wheel is some(wheel) {
    wheel.keep_to_patch(survey)
    leader.goal = wheel.center
    if wheel.is_spent(leader.appetite, survey) or wheel.is_outshone_by(goal, survey) {
      leader.start_afresh()
    }

    return
  }

  leader.goal = goal
  if leader.is_settled() {
    leader.wheel = Wheel.begin(leader.ray, leader.goal, wheels, survey, water)
    leader.goal = leader.wheel?.center else leader.goal
  }
}

pub fn School.wheels(self) -> List<Wheel> { @members.filter_map(member => member.wheel) }

// The wheels that others make room for. If every stray had a lane, the chains would be left none.
fn School.lanes(self) -> List<Wheel> {
  var lanes = List<Wheel>()
  for id, member in @members {
    if member.wheel is some(wheel) and @chains.length(id) > 2 { lanes.push(wheel) }
  }

  lanes
}

// In the bay's units, from the leader's nose to the last ray's tail.
fn School.span_of_chain(self, id: RayId) -> F32 {
  var span: F32 = 0
  for other, member in @members {
    if @chains.are_together(id, other) { span += track.spacing(member.ray, member.ray) }
  }

  span
}
