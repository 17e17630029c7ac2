// What a ray knows about its own feeding.
import shading { mix }
import ./mouth { gape, slow_chance }
import ./plankton { Haul }
import ./ray { cruising_speed }
import ./water { step_seconds }

// What happened this long ago counts for about a third as much as what's happening now.
const memory_seconds: F32 = 2.5

// These are all in specks a minute. `wake` is how many tired specks it leaves behind.
pub data Appetite { recent_catch: F32 = 0, wake: F32 = 0, expected_alone: F32 = 0 }

// A ray that left would soon be somewhere else, so it goes mostly by the bay's average thickness.
pub fn Appetite.digest(edit self, haul: Haul, thickness_here: F32, average_thickness: F32) {
  @recent_catch = remember(@recent_catch, F32(haul.swallowed) / step_seconds * 60)
  @wake = remember(@wake, F32(haul.stirred) / step_seconds * 60)
  @expected_alone =
    remember(@expected_alone, catch_alone(mix(average_thickness, thickness_here, 0.2)))
}

fn remember(before: F32, now: F32) -> F32 { mix(before, now, step_seconds / memory_seconds) }

// A lone ray only gets the specks that are too slow to dodge it.
pub fn catch_alone(thickness: F32) -> F32 {
  thickness * 2 * gape * cruising_speed * slow_chance * 60
}

// Whether it would eat better behind `tail`. A leader also thinks of its followers, each of which
// would get less than the one before.
pub fn Appetite.is_tempted_by(self, tail: Appetite, followers: Size) -> Bool {
  tail.wake * 0.2 * F32(0.8).powi(followers) > @expected_alone
}
