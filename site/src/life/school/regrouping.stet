// The rays' choices to lead, to join a chain or to peel away from one.
part of school

// A chain that's already longer than `limit` isn't cut, since its rays have no reason to leave.
pub fn School.regroup(edit self, limit: Size) {
  claim only_leavers_go(old self, @chains)
  claim @chains.keep_to(limit, old @chains)

  // A startled ray ends up alone, even if it was leading.
  claim every a, member in old @members {
    member.fright is none
      or every b in 0..@members.size { b == a or not @chains.are_together(a, b) }
  }

  spec before = self
  for id in 0..@members.size {
    // The rays take turns, so only the leavers before `id` have gone.
    invariant @members.size == before.members.size
    invariant @chains.keep_to(limit, before.chains)
    invariant every a in id..@members.size { identical(@members[a], before.members[a]) }
    invariant every a in 0..id { not is_leaving(before.members[a]) or @chains.is_leader(a) }
    invariant every a, member in @members {
      (member.fright is none) == (before.members[a].fright is none)
    }

    invariant every a in 0..id {
      before.members[a].fright is none
        or every b in 0..@members.size { b == a or not @chains.are_together(a, b) }
    }

    invariant every a, first in before.members {
      every b, second in before.members {
        (a < id and is_leaving(first))
          or (b < id and is_leaving(second))
          or stays_ahead(a, b, before.chains, @chains)
      }
    }

    is_bolting = @members[id].is_startled() and @chains.length(id) > 1
    if is_bolting or @members[id].wants_to_leave() {
      if @chains.leave(id, @members[id].mood()) { @members[id].start_afresh() }
    } else if @tempting_tail(id, limit) is some(tail) {
      if @chains.join(id, tail, limit: limit) { @members[id].start_afresh() }
    }
  }
}

// The nearest tail that this ray can reach, that has room, and that it would do better behind.
fn School.tempting_tail(self, id: RayId, limit: Size) -> RayId? {
  member = @members[id]
  if not @chains.is_leader(id) or not member.is_settled() or member.is_startled() { return none }
  followers = @chains.length(id) - 1
  tails = @chains.others(id).filter(other => {
    member.can_reach(@members[other])
      and @chains.is_tail(other)
      and @chains.fit_within(id, other, limit)
      and member.appetite.is_tempted_by(@members[other].appetite, followers)
  })

  tails.min_by(tail => (@members[tail].ray.at - member.ray.at).length())
}
