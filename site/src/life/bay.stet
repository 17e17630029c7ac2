// The bay and all that lives in it. Nothing in this folder draws, so plain tests can run it.
import random { Rng }
import shading { Vec2 }
import ./bloom
import ./dive { Dive }
import ./lanterns { Hand, Lanterns }
import ./names { names }
import ./plankton { Plankton }
import ./school { School, keeps_content_rays, only_leavers_go }
import ./shark { Shark }
import ./splash { Splash }
import ./survey { Survey }
import ./water { Water, size_of, steps_a_second }

const steps_between_surveys = 20

// What a bay opens with. Tests use smaller bays than the page does.
pub data Plan { area: F32 = 19_000, speck_count: Size = 54_000, ray_count: Size, chain_limit: Size }

// It's unique so that no old copy can be put back in its place.
pub unique type Bay {
  pub readonly water: Water,
  pub readonly plankton: Plankton,
  pub readonly school: School,
  pub readonly lanterns: Lanterns = Lanterns(),
  pub readonly splashes: List<Splash> = [],
  pub readonly shark: Shark? = none,
  pub readonly dives: List<Dive> = [],
  survey: Survey,
  plan: Plan,
  rng: Rng,
}
  // No ray is ever lost beyond the shore.
  claim every member in @school.members { @water.holds(member.ray.at) }
  // The ledger has a total for each ray.
  claim @plankton.ledger.catches.size == @school.members.size
  // Only a step changes the chains. A resize, a lantern or a splash leaves them just as they were.
  // Here and below, `come_and_go` is left out because it renumbers the rays. Its own claims say
  // that it does nothing else to those that stay.
  claim every method except [step, come_and_go] { identical(@school.chains, old @school.chains) }
  // The same goes for the ledger, and a step only adds to its record.
  claim every method except [step, come_and_go] {
    identical(@plankton.ledger, old @plankton.ledger)
  }
  claim every method { @plankton.ledger.continues(old @plankton.ledger) }
  // Nothing else adds or removes a ray, or changes which one is which.
  claim every method except [come_and_go] {
    @school.members.size == old @school.members.size
      and every id, member in @school.members { member.tag == (old @school.members)[id].tag }
  }
  // A calm ray only takes fright when a splash or the shark is upon it.
  claim every method except [come_and_go] {
    every id, member in @school.members {
      member.fright is none
        or (old @school.members)[id].fright is not none
        or is_alarming(member.ray.at, @splashes, @shark)
    }
  }
  claim every method except [splash] { @splashes.size <= old @splashes.size }
  // Only a step changes what a ray has caught lately, or what it expects.
  claim every method except [step, come_and_go] {
    every id, member in @school.members {
      identical(member.appetite, (old @school.members)[id].appetite)
    }
  }

// A place is alarming if it's inside the ring of a fresh splash, or within 11 units of the shark's
// snout. The numbers are written out, so that a change to a scare can't change the rule with it.
spec fn is_alarming(place: Vec2, splashes: [Splash], shark: Shark?) -> Bool {
  (shark is some(prowler) and is_within(11, prowler.at, place))
    or any ring in splashes { ring.age < 1.2 and is_within(ring.radius(), ring.at, place) }
}

// The rays are where they were, and those that were calm have taken fright just if they're in an
// alarming place.
spec fn are_alarmed(before: School, after: School, splashes: [Splash], shark: Shark?) -> Bool {
  after.members.size == before.members.size and every id, was in before.members {
    identical(after.members[id].ray, was.ray)
      and (after.members[id].fright is not none)
        == (was.fright is not none or is_alarming(was.ray.at, splashes, shark))
  }
}

spec fn is_within(distance: F32, center: Vec2, place: Vec2) -> Bool {
  (place - center).length_squared() < distance * distance
}

// `aspect` is the window's width over its height.
pub fn Bay.new(seed: Int, aspect: F32, plan: Plan) -> Bay {
  claim result.school.chains.are_within(plan.chain_limit)

  var rng = random.new(seed)
  water = Water { size: size_of(plan.area, aspect) }
  blooms = bloom.first_blooms(water, edit rng)
  plankton = Plankton(plan.speck_count, plan.ray_count, blooms, water, edit rng)
  school = School(plan.ray_count, plan.chain_limit, blooms.map(open => open.at), water, edit rng)
  Bay { water, plankton, school, survey: Survey(plankton.places(), water.size), plan, rng }
}

// The bay takes the window's shape but keeps its area, so life in it goes on much as before.
pub fn Bay.reshape(edit self, aspect: F32) {
  size = size_of(@plan.area, aspect)
  if size == @water.size { return }
  scale = size / @water.size
  @water.size = size
  @plankton.stretch(scale, @water)
  @school.stretch(scale, @water)
  for edit sinking in @dives { sinking.stretch(scale, @water) }
  @lanterns.stretch(scale)
  for edit ring in @splashes { ring.at = ring.at * scale }
  if edit @shark is some(prowler) { prowler.at = prowler.at * scale }
  @resurvey()
}

pub fn Bay.carry_lanterns(edit self, hands: [Hand]) { @lanterns.carry(hands) }

pub fn Bay.splash(edit self, at: Vec2) {
  claim identical(@splashes, old @splashes + [Splash { at, age: 0 }])

  @splashes.push(Splash { at })
  @lanterns.douse(at)
}

// Once a second, a newcomer rises if there are too few rays. If there are too many, the longest
// chain that fits within the surplus dives.
pub fn Bay.come_and_go(edit self, wanted: Size) {
  require wanted <= names.size
  spec before = old @school
  spec had = before.members.size
  claim identical(@water, old @water)

  // The number of rays only moves toward the one that's wanted, and never past it.
  claim min(had, wanted) <= @school.members.size <= max(had, wanted)
  claim if @water.steps % 30 != 0 {
    @school.members.size == had
  } else if had < wanted {
    @school.members.size == had + 1
  }

  claim if @water.steps % 30 == 0 {
    every id in 0..had {
      before.chains.length(id) > had - wanted
        or before.chains.length(id) <= had - @school.members.size
    }
  }

  // None goes unless there are too many, and none comes unless there are too few.
  claim had > wanted or every earlier in before.members { @school.has_tag(earlier.tag) }
  claim had < wanted or every member in @school.members { before.has_tag(member.tag) }

  // A ray that stays is just as it was, in the same place in the same chain, with its own meals.
  claim every now, member in @school.members {
    every was, earlier in before.members {
      if member.tag == earlier.tag {
        identical(member, earlier)
          and @school.chains.links[now].chain == before.chains.links[was].chain
          and @school.chains.links[now].place == before.chains.links[was].place
          and @school.chains.length(now) == before.chains.length(was)
          and @plankton.ledger.catches[now] == (old @plankton.ledger.catches)[was]
      }
    }
  }

  // Any other is a new ray, which is calm and alone, and has swallowed nothing.
  claim every now, member in @school.members {
    before.has_tag(member.tag)
      or (member.tag >= before.next_tag
        and member.fright is none
        and @plankton.ledger.catches[now] == 0
        and every other in 0..@school.members.size {
          other == now or not @school.chains.are_together(now, other)
        })
  }

  // Two rays both dive just if they share a chain. So no chain is parted, and only one goes.
  claim every a, first in before.members {
    every b, second in before.members {
      @school.has_tag(first.tag)
        or before.chains.are_together(a, b) == not @school.has_tag(second.tag)
    }
  }

  // No speck comes or goes with them.
  claim @plankton.ledger.slots == old @plankton.ledger.slots
  claim @plankton.ledger.swallowed() == old @plankton.ledger.swallowed()

  if @water.steps % steps_a_second != 0 { return }
  surplus = @school.members.size - wanted
  if surplus < 0 {
    @school.admit(@water, edit @rng)
    @plankton.add_ray()
  } else if @school.chains.longest_within(surplus) is some(id) {
    @dives.push(Dive(@school.line_of(id)))
    stayers = @school.dismiss(id)
    @plankton.keep_rays(stayers)
  }
}

pub fn Bay.step(edit self, chain_limit: Size, allows_shark: Bool = true) {
  claim @water.steps == old @water.steps + 1

  // A ray only leaves its chain when it's hungry or startled. That's SPEC.md's rule.
  claim keeps_content_rays(old @school, @school.chains)

  // This says just who leaves, and that the rest keep their order. The rule above follows from it,
  // but is claimed by itself so that no change to who counts as leaving can weaken it.
  claim only_leavers_go(old @school, @school.chains)

  // No chain grows longer than the limit.
  claim @school.chains.keep_to(chain_limit, old @school.chains)

  // No shark comes unless it's allowed.
  claim allows_shark or @shark is none or old @shark is not none

  // Every ray that a splash or the shark is upon is startled.
  claim every member in @school.members {
    member.fright is not none or not is_alarming(member.ray.at, @splashes, @shark)
  }

  @water.steps += 1
  @school.regroup(limit: chain_limit)
  @school.swim(@survey, @water)
  for edit sinking in @dives { sinking.swim(@water) }
  @dives.retain(sinking => not sinking.is_over())
  @plankton.breed(@school.haunts(), @water, edit @rng)
  @plankton.rise_to(@lanterns.all(), @water, edit @rng)
  @plankton.drift(@lanterns, @water)
  hauls = @plankton.feed(@school.mouths(), @water, edit @rng)
  @school.digest(hauls, @survey)
  @lanterns.step()
  @spread_alarm()
  @prowl(allows_shark)
  if @water.steps % steps_between_surveys == 0 { @resurvey() }
}

fn Bay.resurvey(edit self) {
  @survey = Survey(@plankton.places(), @water.size)
  for lantern in @lanterns.all() { @survey.count_on(lantern, @water) }
}

fn Bay.spread_alarm(edit self) {
  claim are_alarmed(old @school, @school, @splashes, none)

  splash.spread(edit @splashes)
  for done, ring in @splashes {
    invariant are_alarmed(old @school, @school, @splashes[..done], none)

    scare = ring.scare() else continue
    @school.startle(scare)
    @plankton.scatter(scare)
  }
}

// A shark that has already come swims on, whether or not another is allowed.
fn Bay.prowl(edit self, allows_shark: Bool) {
  claim are_alarmed(old @school, @school, [], @shark)
  claim allows_shark or @shark is none or old @shark is not none

  if allows_shark and shark.is_due(@water) and @rng.choice(@school.mouths()) is some(target) {
    @shark = Shark(target.at, @water, edit @rng)
  }

  // It moves first, so that it scares from where it's drawn.
  @shark = @shark?.cruise(@water)
  prowler = @shark else return
  @school.startle(prowler.menace())
  @plankton.scatter(prowler.bow_wave())
}
