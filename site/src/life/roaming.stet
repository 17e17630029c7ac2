// Where a ray goes when it has nobody to follow, and how it keeps out of others' way.
import shading { Vec2, clamp, direction, sign, sin, smoothstep }
import ./ray { Course, Ray }
import ./survey { Survey }
import ./water { Water }

// Rays keep this far from the shore, so that they stay in the picture.
pub const shore_margin: F32 = 11

// A ray that's following or sidestepping may aim nearer, since it has less choice of where to go.
// This is about a wing's length, so it still stays in the picture.
pub const least_shore_margin: F32 = 4

// A patch that's this far away seems half as good.
const sight: F32 = 70

// Rays that are this near to a place, or heading for it, will eat its plankton first.
const elbow_room: F32 = 26

// Two rays that swim abreast are clear of each other at about this distance.
const wing_room: F32 = 6.5

// A ray prefers a patch that's thick, near, ahead of it and not yet taken. `rivals` has the place
// that each ray outside its chain is bound for.
pub fn choose_goal(ray: Ray, rivals: [Vec2], survey: Survey, water: Water) -> Vec2 {
  forward = ray.forward()
  survey.best((place, thickness) => {
    distance = (place - ray.at).length()
    if water.inside(place, margin: shore_margin) != place or distance < 9 { return -1 }
    facing = 3 + forward.dot(place - ray.at) / distance
    crowd = rivals.count(rival => (rival - place).length_squared() < elbow_room * elbow_room)
    thickness * facing / (1 + distance / sight) / (1 + F32(crowd) / 7)
  })
}

// It swings from side to side on its way, and straightens as it arrives.
pub fn meander(ray: Ray, goal: Vec2, strangers: [Ray], water: Water) -> Course {
  distance = (goal - ray.at).length()
  swing = sin(water.cycle(13) + ray.looks * 60) * 0.75 * smoothstep(10, 30, distance)
  way = (goal - ray.at).normalize_or_zero().rotate(direction(swing))
  heading = (way + room_to_pass(ray, strangers)).normalize_or_zero()
  Course { toward: water.inside(ray.at + heading * 12, margin: shore_margin) }
}

// A nudge away from the rays that it's about to meet. They can still cross, one above the other.
fn room_to_pass(ray: Ray, strangers: [Ray]) -> Vec2 {
  soon = ray.at + ray.forward() * 4
  var nudge = Vec2.zero()
  for stranger in strangers {
    nudge += (soon - stranger.at).normalize_or_zero()
      * smoothstep(11, 3, (soon - stranger.at).length())
  }

  nudge * (0.9 / max(nudge.length(), 1))
}

// A leader that's on top of a stranger going its way slows down, and lets that chain draw ahead.
pub fn give_way(ray: Ray, course: Course, strangers: [Ray]) -> Course {
  is_blocked = strangers.any(other => {
    offset = other.at - ray.at
    offset.length() < 5.5
      and offset.dot(ray.forward()) > 0
      and other.forward().dot(ray.forward()) > 0.6
  })

  if is_blocked { Course { ..course, speed: course.speed * 0.62 } } else { course }
}

// A ray edges away from any that are beside it and going its way, so two ribbons in one lane come
// apart. It ignores one that's only crossing, since a swerve would kink its own ribbon.
pub fn sidestep(ray: Ray, course: Course, passers_by: [Ray], water: Water) -> Course {
  right = ray.forward().perpendicular()
  var push: F32 = 0
  for other in passers_by {
    offset = ray.at - other.at
    if offset.length() >= wing_room { continue }
    push += sign(offset.dot(right)) * smoothstep(wing_room, 2, offset.length())
      * smoothstep(0.3, 0.8, other.forward().dot(ray.forward()))
  }

  swerve = clamp(push, -1, 1) * min((course.toward - ray.at).length(), 12) * 0.45
  Course {
    ..course,
    toward: water.inside(course.toward + right * swerve, margin: least_shore_margin),
  }
}
