// A chain that finds thick plankton circles it, and winds inward until the leader's nose is at its
// last follower's tail. Like real mantas, they always turn counterclockwise.
import math { tau }
import shading { Vec2, clamp, direction }
import ./appetite { Appetite }
import ./ray { Course, Ray, tightest_turn }
import ./survey { Survey }
import ./water { Water, step_seconds }

// A patch is worth circling if it's this many times as thick as the bay's average. It usually takes
// a lantern to make one very rich.
const thick_enough: F32 = 1.35
const very_rich: F32 = 4

// These are radii.
const widest: F32 = 22
const narrowest_start: F32 = 15

// A wheel that's short of room can swell to this radius, which is just outside a lantern's patch.
const outermost_lane: F32 = 28

// A wheel's center keeps this far from the shore, and its rim keeps `rim_room` away.
const least_room: F32 = 17
const rim_room: F32 = 5

// How much the radius shrinks in a lap. It's more than a wake's width, so a bright wall is left
// between the dark turns of the spiral.
const pitch: F32 = 6.4

// `laps_closed` counts the laps since it stopped winding inward.
pub data Wheel { center: Vec2, radius: F32, laps_closed: F32 = 0 }

// The wheel that a leader begins on reaching the edge of the patch at `goal`, if that's thick.
// Chains in the same patch share a center, and a newcomer takes the outside lane.
pub fn Wheel.begin(
  leader: Ray,
  goal: Vec2,
  wheels: [Wheel],
  survey: Survey,
  water: Water,
) -> Wheel? {
  heart = water.inside(survey.heart_of(goal), margin: least_room)
  center = wheels.first_where(other => other.is_around(heart))?.center else heart
  taken = wheels.filter(other => other.is_around(center)).map(other => other.radius + pitch).max()
  radius = clamp(taken else 0, narrowest_start, widest)
  distance = (leader.at - center).length()
  is_thick = survey.thickness_at(center) > survey.average * thick_enough
  has_arrived = distance < radius + 2
    or (distance < widest and survey.thickness_at(leader.at) > survey.average * 0.8)
  if is_thick and has_arrived { Wheel { center, radius: max(distance, radius) } } else { none }
}

fn Wheel.is_around(self, place: Vec2) -> Bool { (@center - place).length() < widest }

// The radius at which it stops winding inward, because it has closed or has met a smaller wheel.
// A very long chain has to circle where the patch is thin, so its tail peels away before it can
// pile up. `chain_span` is in the bay's units.
pub fn Wheel.least_radius(self, chain_span: F32, wheels: [Wheel]) -> F32 {
  inner = wheels.filter(other => other.radius < @radius and other.is_around(@center))
  room = inner.map(other => other.radius + pitch).max() else tightest_turn * 1.3
  min(max(chain_span / tau, room), outermost_lane)
}

pub fn Wheel.turn(edit self, speed: F32, least_radius: F32, water: Water) {
  laps = speed * step_seconds / (tau * @radius)
  @center = water.inside(@center + water.current().at(@center) * step_seconds, margin: least_room)
  room = water.distance_to_shore(@center) - rim_room
  @radius = min(@radius + clamp(least_radius - @radius, -pitch * laps, pitch * laps * 5), room)
  if @radius < least_radius + 0.1 { @laps_closed += laps }
}

// A wheel edges toward the heart of a very rich patch, which moves if its lantern does. In any
// other it holds still, so that it carves a clean spiral.
pub fn Wheel.keep_to_patch(edit self, survey: Survey) {
  heart = survey.heart_of(@center)
  if survey.thickness_at(heart) < survey.average * very_rich { return }
  @center += (heart - @center) / max((heart - @center).length(), 1)
}

// Once it has closed, a wheel spins for most of a lap, and then for as long as it feeds its leader.
pub fn Wheel.is_spent(self, leader: Appetite, survey: Survey) -> Bool {
  is_fed = leader.recent_catch > leader.expected_alone
  survey.thickness_at(@center) < survey.average * 0.4 or (@laps_closed > 0.7 and not is_fed)
}

// A far richer patch elsewhere, as a lantern can make, draws a chain out of its wheel.
pub fn Wheel.is_outshone_by(self, place: Vec2, survey: Survey) -> Bool {
  rival = survey.thickness_at(place)
  not @is_around(place)
    and rival > max(survey.thickness_at(@center) * 1.8, survey.average * very_rich)
}

pub fn Wheel.course(self, leader: Ray) -> Course {
  outward = (leader.at - @center).normalize_or_zero()
  Course { toward: @center + outward.rotate(direction(-4.5 / @radius)) * @radius }
}
