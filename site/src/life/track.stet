// The path that a ray has just swum. A follower keeps to it, since aiming straight at the ray ahead
// would cut every corner and miss the wake.
import shading { Vec2, clamp }
import ./ray { Course, Ray, cruising_speed, top_speed }

const mark_spacing: F32 = 0.5
const mark_count = 40

// How far along the track a follower looks.
const foresight: F32 = 3

// The newest mark comes first.
pub type Track { marks: List<Vec2> }

// It begins as if the ray had always held its present course.
pub fn Track.new(ray: Ray) -> Track {
  Track { marks: List.filled_by(mark_count, k => ray.after(-F32(k) * mark_spacing / ray.speed).at) }
}

pub fn Track.record(edit self, ray: Ray) {
  moved = ray.at - @marks[0]
  if moved.length() < mark_spacing { return }
  @marks.insert(0, @marks[0] + moved.normalize_or_zero() * mark_spacing)
  @marks.truncate(mark_count)
}

// The distance between two rays' backs when one's nose is over the other's tail.
pub fn spacing(ahead: Ray, behind: Ray) -> F32 { ahead.reach * 0.95 + behind.reach * 0.65 }

// How `ray` should swim to take its place behind `ahead`, whose track this is.
pub fn Track.follow(self, ahead: Ray, ray: Ray) -> Course {
  gap = (ahead.at - ray.at).length()

  // A ray that's beside or in front of its place slows down, and lets the other go by.
  is_behind = (ahead.at - ray.at).dot(ahead.forward() + ray.forward()) > 0
  excess = if is_behind { gap - spacing(ahead, ray) } else { -spacing(ahead, ray) }
  mark = ((gap - foresight) / mark_spacing).to_int_clamped(0, 12)
  Course {
    toward: if is_behind { @marks[mark] } else { ray.at + ahead.forward() * foresight * 3 },
    speed: clamp(ahead.speed + excess * 0.5, cruising_speed * 0.55, top_speed),
  }
}
