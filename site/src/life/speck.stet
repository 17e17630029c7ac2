// One speck of plankton.
import random { Rng }
import shading { Vec2, mix, saturate, sign }
import ../rules/chains { RayId }
import ./mouth { Fate, Mouth, fate, gape, slow_chance }
import ./splash { Scare }
import ./water { step_seconds }

pub const tired_seconds: F32 = 3
pub const seconds_to_appear: F32 = 2
const seconds_to_fade: F32 = 10

// Most specks are eaten long before this. But if they lived forever, those by the shore, where rays
// can't graze, would come to be more than half of the plankton.
pub const lifespan: F32 = 360

// How quickly the water stops a dart. To travel a distance, a speck starts at this many times that.
const drag: F32 = 4

// `drift` is its slow motion, with the current or toward a lantern, and `dart` is its quick one.
// `tried_by` has the rays whose mouths have met it, and are still going by. `age` is in seconds.
// `looks` is a random number below 1, for its size, its twinkle and its habits. `tint` runs from 0
// to 1, and comes from the bloom that it hatched in.
pub data Speck {
  at: Vec2,
  drift: Vec2 = Vec2.zero(),
  dart: Vec2 = Vec2.zero(),
  tired_for: F32 = 0,
  tried_by: List<RayId> = [],
  age: F32 = 0,
  looks: F32 = 0,
  tint: F32 = 0.5,
}

pub fn Speck.is_tired(self) -> Bool { @tired_for > 0 }

// It fades in after it hatches, and out as it withers. This runs from 0 to 1.
pub fn Speck.presence(self) -> F32 {
  saturate(min(@age / seconds_to_appear, (lifespan - @age) / seconds_to_fade))
}

pub fn Speck.step(edit self) {
  @at += (@drift + @dart) * step_seconds
  @age += step_seconds
  if not @is_tired() { return }
  @dart = @dart * (1 - drag * step_seconds)
  @tired_for -= step_seconds
  if not @is_tired() { (@dart, @tried_by) = (Vec2.zero(), []) }
}

// A ray that has gone by gets a new try if it comes around again, as it does in a wheel. `mouths`
// has one for each ray.
pub fn Speck.forget_passed(edit self, mouths: [Mouth]) {
  at = @at
  @tried_by.retain(ray => mouths[ray].is_near(at))
}

// `stayers` has the id that each of the remaining rays had before some dived.
pub fn Speck.renumber(edit self, stayers: [RayId]) {
  @tried_by = @tried_by.filter_map(was => stayers.find(was))
}

// A speck that has the strength darts away from a scare, and is then tired too.
pub fn Speck.flee(edit self, scare: Scare) {
  if @is_tired() or not scare.reaches(@at) { return }
  @dart = (@at - scare.at).normalize_or_zero() * (mix(0.3, 2.2, @looks) * drag)
  @tired_for = tired_seconds * 0.85
}

// Returns none unless the mouth has just reached this speck. A mouth takes several steps to pass,
// and only gets one try.
pub fn Speck.meet(edit self, mouth: Mouth, ray: RayId, edit rng: Rng) -> Fate? {
  spec is_in_mouth = mouth.passes(old @at) is some(offset) and offset.abs() < gape
  claim if is_in_mouth and old @is_tired() and not old @tried_by.has(ray) {
    result == Fate.swallowed
  }

  claim if result == Fate.swallowed { is_in_mouth }

  // One that gets away is left tired, for the next mouth.
  claim if result is some(met) and met != :swallowed { @is_tired() }

  // A mouth that has had its try gets no other, whichever mouths have come between.
  claim if old @tried_by.has(ray) { result is none }
  claim every other: RayId {
    @tried_by.has(other) == (old @tried_by.has(other) or (other == ray and result is not none))
  }

  aside = try mouth.passes(@at)
  if @tried_by.has(ray) { return none }
  @tried_by.push(ray)
  outcome = fate(aside.abs() < gape, @is_tired(), rng.chance(slow_chance))
  luck = F32(rng.float())
  new_aside = match outcome {
    :swallowed => return outcome
    :dodges => sign(aside) * mix(0.3, 2, luck)
    :flinches => aside * mix(0.45, 1.05, luck)
    :swept => aside * mix(0.6, 1, luck)
  }

  @dart = mouth.forward.perpendicular() * ((new_aside - aside) * drag)

  // Being tumbled in a wake is as tiring as a dart.
  @tired_for = tired_seconds
  outcome
}
