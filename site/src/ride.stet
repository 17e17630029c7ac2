// Which ray the viewer is riding with, while rays come and go.
import ./life/names { Tag }

// The first ride is with Bahari, who opens as the fourth in a chain. A follower's card shows what a
// chain is for, as a leader's wouldn't.
pub const first_ridden_tag: Tag = 3

// `chosen` is remembered between rides. `in_bay` has the rays' tags, from the oldest to the newest.
pub type Ride { is_on: Bool = false, chosen: Tag = first_ridden_tag, in_bay: List<Tag> = [] }

pub fn Ride.new() -> Ride { Ride {} }

pub fn Ride.ridden_tag(self) -> Tag? {
  if @is_on { @chosen } else { none }
}

pub fn Ride.toggle(edit self) {
  @is_on = not @is_on
  if not @in_bay.has(@chosen) { @next() }
}

// Goes through the rays, and starts again after the last.
pub fn Ride.next(edit self) {
  claim @in_bay.is_empty() or @in_bay.has(@chosen)

  @chosen = @in_bay.first_where(tag => tag > @chosen) else (@in_bay.first() else @chosen)
}

// If the ridden ray has dived, the ride ends. Otherwise it stays with that ray.
pub fn Ride.notice(edit self, in_bay: [Tag]) {
  claim @ridden_tag()
    == if old @ridden_tag() is some(tag) and in_bay.has(tag) { some(tag) } else { none }

  @in_bay = in_bay
  if not in_bay.has(@chosen) { @is_on = false }
}
