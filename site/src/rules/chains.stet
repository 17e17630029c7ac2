// Who follows whom. Other modules can only change the chains by the methods here, so the rules hold
// however the rays make up their minds.

// A ray's position in the school's list. It changes when an earlier ray dives.
pub type RayId = Size

// Rays that have the same `chain` swim in one line, and `place` counts back from its leader, who is
// at 0. A ray that swims alone leads a chain of one.
pub data Link { chain: Int, place: Size, ahead: RayId? }

// How a ray is doing. Catches are in specks a minute.
pub data Mood { recent_catch: F32, expected_alone: F32, is_startled: Bool }

pub type Chains { pub readonly links: List<Link>, next_chain: Int }
  // Each ray has at most one direct follower.
  claim every a in 0..@links.size {
    every b in 0..@links.size {
      a == b or @links[a].ahead is none or @links[a].ahead != @links[b].ahead
    }
  }
  // A chain is one unbroken line, with no two rays in the same place.
  claim every link in @links { is_in_line(link, @links) }
  claim every a in 0..@links.size {
    every b in 0..@links.size {
      a == b or @links[a].chain != @links[b].chain or @links[a].place != @links[b].place
    }
  }
  claim every link in @links { link.chain < @next_chain }

// A ray either leads, or is one place behind the ray that it follows, in the same chain.
spec fn is_in_line(link: Link, links: [Link]) -> Bool {
  match link.ahead {
    none => link.place == 0
    some(ray) =>
      ray < links.size and links[ray].chain == link.chain and links[ray].place + 1 == link.place
  }
}

// Every ray starts alone.
pub fn Chains.new(ray_count: Size) -> Chains {
  claim result.links.size == ray_count
  claim every link in result.links { link.ahead is none }

  Chains {
    links: List.filled_by(ray_count, ray => Link { chain: ray, place: 0, ahead: none }),
    next_chain: ray_count,
  }
}

pub fn Chains.are_together(self, a: RayId, b: RayId) -> Bool { @links[a].chain == @links[b].chain }

// Whether `a` is somewhere ahead of `b` in the same chain.
pub spec fn Chains.is_ahead(self, a: RayId, b: RayId) -> Bool {
  @links[a].chain == @links[b].chain and @links[a].place < @links[b].place
}

pub fn Chains.is_leader(self, ray: RayId) -> Bool { @links[ray].ahead is none }

pub fn Chains.is_tail(self, ray: RayId) -> Bool {
  own = @links[ray]
  @links.all(link => link.chain != own.chain or link.place <= own.place)
}

// How many rays are in this ray's chain, counting itself.
pub fn Chains.length(self, ray: RayId) -> Size {
  chain = @links[ray].chain
  @links.count(link => link.chain == chain)
}

// Whether the chains of these two rays would make one that's within the limit. A `limit` is the
// most rays that a chain may grow to, counting its leader.
pub fn Chains.fit_within(self, a: RayId, b: RayId, limit: Size) -> Bool {
  // A limit that's no less than the number of rays never keeps two chains apart.
  claim result or limit < @links.size or @are_together(a, b)

  @length(a) + @length(b) <= limit
}

pub spec fn Chains.are_within(self, limit: Size) -> Bool {
  every ray in 0..@links.size { @length(ray) <= limit }
}

// A chain that's over the limit was at least as long in `before`, and has taken in no ray since.
pub spec fn Chains.keep_to(self, limit: Size, before: Chains) -> Bool {
  @links.size == before.links.size and every a in 0..@links.size {
    @length(a) <= limit
      or (@length(a) <= before.length(a)
        and every b in 0..@links.size { not @are_together(a, b) or before.are_together(a, b) })
  }
}

// The rays that aren't in this one's chain, in order.
pub fn Chains.others(self, ray: RayId) -> List<RayId> {
  require ray < @links.size
  claim result.size == @links.size - @length(ray)

  // Each of the other chains is there in full.
  claim every kept in result {
    result.count(other => @links[other].chain == @links[kept].chain) == @length(kept)
  }

  claim every other in result { other < @links.size and not @are_together(ray, other) }
  claim every other in 0..@links.size { @are_together(ray, other) or result.has(other) }
  claim every later in 0..result.size {
    every earlier in 0..later { result[earlier] < result[later] }
  }

  chain = @links[ray].chain
  var others = List<RayId>()
  for other, link in @links {
    invariant every kept in @links {
      kept.chain == chain
        or others.count(id => @links[id].chain == kept.chain)
          == @links[..other].count(seen => seen.chain == kept.chain)
    }

    if link.chain != chain { others.push(other) }
  }

  others
}

// One of the rays in the longest chain that has no more than `room`.
pub fn Chains.longest_within(self, room: Int) -> RayId? {
  claim if result is some(ray) { ray < @links.size and @length(ray) <= room }
  claim every other in 0..@links.size {
    @length(other) > room or (result is some(ray) and @length(other) <= @length(ray))
  }

  var best: RayId? = none, longest = 0
  for ray in 0..@links.size {
    invariant if best is some(found) {
      found < ray and @length(found) == longest <= room
    } else {
      longest == 0
    }

    length = @length(ray)
    if longest < length <= room { (best, longest) = (ray, length) }
  }

  best
}

// Adds a ray at the end of the list, alone.
pub fn Chains.add_ray(edit self) {
  claim @links.size == old @links.size + 1
  claim every ray, was in old @links {
    @links[ray] == was and @links[old @links.size].chain != was.chain
  }

  @links.push(Link { chain: @next_chain, place: 0, ahead: none })
  @next_chain += 1
}

// Removes this ray's whole chain. Returns the ids that the remaining rays had before, in order.
pub fn Chains.remove_chain(edit self, ray: RayId) -> List<RayId> {
  require ray < @links.size
  claim result == (old self).others(ray) and @links.size == result.size

  // Each of them keeps its chain and its place in it, and follows the ray that it did before.
  claim every now, was in result {
    @links[now].chain == (old @links)[was].chain
      and @links[now].place == (old @links)[was].place
      and @links[now].ahead.map(ahead => result[ahead]) == (old @links)[was].ahead
  }

  claim every now, was in result { @length(now) == (old self).length(was) }

  stayers = @others(ray)
  @links = stayers.map(was => @links[was].renumbered(stayers))
  stayers
}

fn Link.renumbered(self, stayers: [RayId]) -> Link {
  was = @ahead else return self
  Link { ..self, ahead: stayers.find(was) else panic("a chain stays or goes whole") }
}

// Puts a leader behind another chain's tail, and its followers come with it. Returns false, and
// changes nothing, if the two rays aren't such a pair, or the chain would be longer than `limit`.
pub fn Chains.join(edit self, leader: RayId, tail: RayId, limit: Size) -> Bool {
  require leader < @links.size and tail < @links.size
  claim result
    == old (@is_leader(leader)
      and @is_tail(tail)
      and not @are_together(leader, tail)
      and @length(leader) + @length(tail) <= limit)
  claim if result { @links[leader].ahead == tail } else { identical(self, old self) }
  claim @links.size == old @links.size

  // Only a chain that's within the limit gains a ray.
  claim @keep_to(limit, old self)

  // Joining never parts two rays, or changes whom any other ray follows.
  claim every a in 0..@links.size {
    every b in 0..@links.size { @are_together(a, b) or not (old self).are_together(a, b) }
  }

  claim every other in 0..@links.size {
    other == leader or @links[other].ahead == (old @links)[other].ahead
  }

  // Both chains keep their order, and all of one comes after all of the other.
  claim every a in 0..@links.size {
    every b in 0..@links.size {
      @is_ahead(a, b)
        == old (@is_ahead(a, b) or (result and @are_together(a, tail) and @are_together(b, leader)))
    }
  }

  if not @is_leader(leader) or not @is_tail(tail) or @are_together(leader, tail) { return false }
  if not @fit_within(leader, tail, limit) { return false }
  (joining, last) = (@links[leader].chain, @links[tail])
  @links = @links.map(link => if link.chain != joining {
    link
  } else {
    Link { chain: last.chain, place: last.place + 1 + link.place, ahead: link.ahead else tail }
  })

  true
}

// Takes a ray out of its chain, and the rays behind it close the gap. Returns false, and changes
// nothing, if it has no reason to go.
pub fn Chains.leave(edit self, ray: RayId, mood: Mood) -> Bool {
  require ray < @links.size
  claim result == (mood.recent_catch < mood.expected_alone or mood.is_startled)
  claim if not result { identical(self, old self) }
  claim @links.size == old @links.size
  claim if result {
    every other in 0..@links.size { other == ray or not @are_together(ray, other) }
  }

  // No chain gets longer.
  claim every other in 0..@links.size { @length(other) <= (old self).length(other) }

  // No other ray loses its companions, or gains any, because this one left.
  claim every a in 0..@links.size {
    every b in 0..@links.size {
      a == ray or b == ray or @are_together(a, b) == (old self).are_together(a, b)
    }
  }

  // The others keep their order, and only its own follower comes to follow another ray.
  claim every a in 0..@links.size {
    every b in 0..@links.size {
      a == ray or b == ray or @is_ahead(a, b) == (old self).is_ahead(a, b)
    }
  }

  claim if result {
    every other, was in old @links {
      @links[other].ahead
        == if other == ray {
          none
        } else if was.ahead == ray {
          (old @links)[ray].ahead
        } else {
          was.ahead
        }
    }
  }

  is_hungry = mood.recent_catch < mood.expected_alone
  if not is_hungry and not mood.is_startled { return false }
  gap = @links[ray]
  @links = @links.map(link => link.closing_up(gap))
  @links[ray] = Link { chain: @next_chain, place: 0, ahead: none }
  @next_chain += 1
  true
}

fn Link.closing_up(self, gap: Link) -> Link {
  if @chain != gap.chain or @place <= gap.place { return self }
  ahead = if @place == gap.place + 1 { gap.ahead } else { @ahead }
  Link { chain: @chain, place: @place - 1, ahead }
}
