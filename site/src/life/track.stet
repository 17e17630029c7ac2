// The path that a ray has just swum. A follower keeps to it, since aiming straight at the ray ahead
// would cut every corner and miss the wake.
import shading { clamp }
import ./ray { Course, Ray, cruising_speed, top_speed }

pub const mark_spacing: F32 = 0.5
pub const mark_count = 64

// How far along the track a follower looks.
const foresight: F32 = 3

// Each mark is the ray as it was at that point, and the newest comes first.
pub type Track { pub readonly marks: List<Ray> }

// It begins as if the ray had always held its present course.
pub fn Track.new(ray: Ray) -> Track {
  Track { marks: List.filled_by(mark_count, k => ray.after(-F32(k) * mark_spacing / ray.speed)) }
}

pub fn Track.record(edit self, ray: Ray) {
  overshoot = (ray.at - @marks[0].at).length() - mark_spacing
  if overshoot < 0 { return }
  @marks.insert(0, ray.after(-overshoot / ray.speed))
  @marks.truncate(mark_count)
}

// The distance between two rays' backs when one's nose is over the other's tail.
pub fn spacing(ahead: Ray, behind: Ray) -> F32 { ahead.reach * 0.95 + behind.reach * 0.65 }

// How `ray` should swim to take its place behind `ahead`, whose track this is.
pub fn Track.follow(self, ahead: Ray, ray: Ray) -> Course {
  gap = (ahead.at - ray.at).length()

  // A ray that's beside or in front of its place slows down, and lets the other go by.
  is_behind = (ahead.at - ray.at).dot(ahead.forward() + ray.forward()) > 0
  excess = if is_behind { gap - spacing(ahead, ray) } else { -spacing(ahead, ray) }
  mark = ((gap - foresight) / mark_spacing).to_int_clamped(0, 12)
  Course {
    toward: if is_behind { @marks[mark].at } else { ray.at + ahead.forward() * foresight * 3 },
    speed: clamp(ahead.speed + excess * 0.5, cruising_speed * 0.55, top_speed),
  }
}
