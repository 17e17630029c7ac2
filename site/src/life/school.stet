// All of the rays, and how they feed and take fright. What they choose to do is in school/.
import math { tau }
import random { Rng }
import shading { Vec2 }
import ../rules/chains { Chains, RayId }
import ./member { Member }
import ./mouth { Mouth }
import ./names { Tag, names }
import ./plankton { Haul }
import ./ray { Course, Ray, seconds_to_the_deep }
import ./roaming
import ./splash { Scare }
import ./survey { Survey }
import ./track
import ./water { Water, steps_a_second }
import ./wheel { Wheel }

part school/arrivals, school/regrouping, school/steering, school/wheeling, school/promises

pub type School {
  pub readonly members: List<Member>,
  pub readonly chains: Chains,
  pub readonly next_tag: Tag,
}
  claim @members.size == @chains.links.size
  // No two rays share a name, and each keeps its own.
  claim every a, first in @members {
    every b, second in @members { a == b or first.tag % names.size != second.tag % names.size }
  }
  claim every member in @members { member.tag < @next_tag }
  claim every method except [admit, dismiss] {
    @members.size == old @members.size
      and @next_tag == old @next_tag
      and every id, member in @members { member.tag == (old @members)[id].tag }
  }
  claim every method except [regroup, admit, dismiss] { identical(@chains, old @chains) }
  // Only a scare startles a ray, and only its feeding changes how hungry it is.
  claim every method except [startle, admit, dismiss] {
    every id, member in @members {
      member.fright is none or (old @members)[id].fright is not none
    }
  }
  claim every method except [digest, admit, dismiss] {
    every id, member in @members { identical(member.appetite, (old @members)[id].appetite) }
  }

pub fn School.mouths(self) -> List<Mouth> { @members.map(member => Mouth.of(member.ray)) }

pub fn School.digest(edit self, hauls: [Haul], survey: Survey) {
  claim every id, was in old @members { identical(@members[id].ray, was.ray) }

  for id, haul in hauls {
    edit member = @members[id]
    member.appetite.digest(haul, survey.thickness_at(member.ray.at), survey.average)
    member.pass_time(@chains.is_tail(id) and not @chains.is_leader(id))
  }
}

pub fn School.startle(edit self, scare: Scare) {
  claim every id, was in old @members {
    identical(@members[id].ray, was.ray)
      and (@members[id].fright is not none) == (was.fright is not none or scare.reaches(was.ray.at))
  }

  for edit member in @members { member.take_fright(scare) }
}

// Where the rays are, and where they're going.
pub fn School.haunts(self) -> List<Vec2> {
  @members.flat_map(member => [member.ray.at, member.goal])
}

// `water` has its new size.
pub fn School.stretch(edit self, scale: Vec2, water: Water) {
  for edit member in @members { member.stretch(scale, water) }
}
