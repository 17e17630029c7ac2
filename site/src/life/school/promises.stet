// The words in which the claims of the school and the bay are stated. None of this runs.
part of school

pub spec fn School.has_tag(self, tag: Tag) -> Bool {
  any member in @members { member.tag == tag }
}

// A ray is content if it's calm, and is catching no less than it expects alone.
spec fn is_content(member: Member) -> Bool {
  member.fright is none and not (member.appetite.recent_catch < member.appetite.expected_alone)
}

// Any two content rays that shared a chain in `before` still do in `after`.
pub spec fn keeps_content_rays(before: School, after: Chains) -> Bool {
  after.links.size == before.members.size and every a in 0..before.members.size {
    every b in 0..before.members.size {
      if is_content(before.members[a])
          and is_content(before.members[b])
          and before.chains.are_together(a, b) {
        after.are_together(a, b)
      }
    }
  }
}

// A ray goes as soon as it's startled, or once it's hungry and out of patience. So a content ray
// never does.
spec fn is_leaving(member: Member) -> Bool {
  not is_content(member) and (member.fright is not none or member.wants_to_leave())
}

// The rays that are leaving in `before` follow nobody in `after`. All the others, hungry or not,
// keep their places in line.
pub spec fn only_leavers_go(before: School, after: Chains) -> Bool {
  after.links.size == before.members.size and every a, first in before.members {
    if is_leaving(first) {
      after.links[a].ahead is none
    } else {
      every b, second in before.members {
        is_leaving(second) or stays_ahead(a, b, before.chains, after)
      }
    }
  }
}

// If `a` was ahead of `b` it still is, no ray has cut in between them, and if `b` followed it
// directly it still does.
spec fn stays_ahead(a: RayId, b: RayId, before: Chains, after: Chains) -> Bool {
  if before.is_ahead(a, b) {
    after.is_ahead(a, b)
      and (before.links[b].ahead != a or after.links[b].ahead == a)
      and every between in 0..after.links.size {
        if after.is_ahead(a, between) and after.is_ahead(between, b) {
          before.is_ahead(a, between) and before.is_ahead(between, b)
        }
      }
  }
}

// A ray is only in a chain that's over the limit if it was in one at least as long in `before`.
pub spec fn only_old_chains_exceed(limit: Size, before: School, after: School) -> Bool {
  every now, member in after.members {
    after.chains.length(now) <= limit or any was, earlier in before.members {
      earlier.tag == member.tag and after.chains.length(now) <= before.chains.length(was)
    }
  }
}
