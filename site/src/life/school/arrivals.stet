// How rays come into the bay, when it opens or later, and how a chain goes out of it.
part of school

const first_chain_length = 8

// The rays begin in chains, and one is at the rim of each patch, so that there's something to watch
// from the start.
pub fn School.new(
  ray_count: Size,
  limit: Size,
  patches: [Vec2],
  water: Water,
  edit rng: Rng,
) -> School {
  require ray_count <= names.size and limit > 0
  claim result.members.size == ray_count
  claim result.chains.are_within(limit)

  length = min(first_chain_length, limit)
  var members = List<Member>(), chains = Chains(ray_count)
  for id in 0..ray_count {
    invariant members.size == id and every k, member in members { member.tag == k }

    var ray = stray(water, edit rng)
    if id % length != 0 and chains.join(id, id - 1, limit: limit) {
      ray = Ray { ..members[id - 1].ray.after(-1.3), reach: ray.reach, looks: ray.looks }
    } else if patches.get(id / length) is some(patch) {
      (ray.at, ray.bend) = (patch + ray.forward().perpendicular() * 19, -1.0 / 19.0)
    }

    ray.at = water.in_bounds(ray.at)
    members.push(Member(ray, tag: id))
  }

  School { members, chains, next_tag: ray_count }
}

fn stray(water: Water, edit rng: Rng) -> Ray {
  Ray(water.somewhere(edit rng, margin: 25), F32(rng.float()) * tau, edit rng)
}

// A newcomer begins to rise from the deep. It takes the next name that's free.
pub fn School.admit(edit self, water: Water, edit rng: Rng) {
  require @members.size < names.size
  spec last = old @members.size
  claim @members.size == last + 1 and @members[last].tag >= old @next_tag
  claim @members[last].fright is none and water.holds(@members[last].ray.at)
  claim every id, was in old @members {
    identical(@members[id], was)
      and @chains.links[id] == (old @chains.links)[id]
      and not @chains.are_together(id, last)
  }

  var tag = @next_tag
  while @members.any(member => member.tag % names.size == tag % names.size) { tag += 1 }
  var ray = Ray { ..stray(water, edit rng), depth: 1, sinking: -1.0 / seconds_to_the_deep }
  ray.at = water.in_bounds(ray.at)
  var newcomer = Member(ray, tag: tag)
  newcomer.start_afresh()
  @chains.add_ray()
  @members.push(newcomer)
  @next_tag = tag + 1
}

// This ray's whole chain, from its leader to its tail.
pub fn School.line_of(self, id: RayId) -> List<Member> {
  List
    .filled_by(@members.size, other => RayId(other))
    .filter(other => @chains.are_together(id, other))
    .sorted_by(other => @chains.links[other].place)
    .map(other => @members[other])
}

// Removes this ray's whole chain. Returns the ids that the remaining rays had before, in order.
pub fn School.dismiss(edit self, id: RayId) -> List<RayId> {
  require id < @members.size

  stayers = @chains.remove_chain(id)
  @members = stayers.map(was => @members[was])
  stayers
}
