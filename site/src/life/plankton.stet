// All of the bay's plankton. `specks` has the living ones, and the ledger has each one's number in
// the same slot.
import random { Rng }
import shading { Vec2 }
import ../rules/chains { RayId }
import ../rules/ledger { Ledger }
import ./bloom { Bloom, steps_to_open }
import ./lanterns { Lantern, Lanterns }
import ./mouth { Mouth }
import ./spark
import ./speck { Speck, lifespan, seconds_to_appear }
import ./splash { Scare }
import ./tiles { Tiles }
import ./water { Water, steps_a_second }

// Each speck only checks its age, the current and the lanterns once in this many steps.
const steps_between_lookups = 15

// An empty slot hatches in open water within this many steps, unless a bloom takes it first.
const steps_between_hatchings = 70 * steps_a_second

// Under a lantern, it hatches within this many.
const steps_to_rise = 11 * steps_a_second

// A bloom opens once this share of the slots is empty, so blooms keep pace with the rays' hunger.
const share_for_a_bloom = 0.13

pub type Plankton {
  pub readonly specks: List<Speck?>,
  pub readonly ledger: Ledger,
  pub readonly bloom: Bloom? = none,
  bloom_count: Size,
}
  // A slot holds a speck just when the ledger says that one is alive there. So nothing is left of a
  // swallowed speck, to draw or to bring back.
  claim @specks.size == @ledger.slots.size
  claim every slot, speck in @specks { (speck is none) == (@ledger.slots[slot] is none) }
  claim every method {
    @ledger.continues(old @ledger) and keeps_specks(old self, self)
  }
  // Specks only come by hatching, and only go by a mouth or by old age.
  claim every method except [breed, rise_to, hatch_every] { @ledger.hatched == old @ledger.hatched }
  claim every method except [feed, add_ray, keep_rays] { @ledger.catches == old @ledger.catches }
  claim every method except [feed] { @ledger.swallowed() == old @ledger.swallowed() }
  claim every method except [drift] { @ledger.withered == old @ledger.withered }

// A speck that has kept its number still looks the same, and one with a new number is newborn.
spec fn keeps_specks(before: Plankton, after: Plankton) -> Bool {
  after.specks.size == before.specks.size and every slot, now in after.specks {
    if now is some(speck) {
      if after.ledger.slots[slot] == before.ledger.slots[slot] {
        before.specks[slot] is some(was)
          and identical((speck.looks, speck.tint), (was.looks, was.tint))
      } else {
        speck.age == 0
      }
    }
  }
}

// Each of the blooms begins fully open, with a seventh of the specks.
pub fn Plankton.new(
  slot_count: Size,
  ray_count: Size,
  blooms: [Bloom],
  water: Water,
  edit rng: Rng,
) -> Plankton {
  var specks = List<Speck?>(), ledger = Ledger(slot_count, ray_count)
  for slot in 0..slot_count {
    invariant every other in 0..slot_count { ledger.is_alive(other) == (other < slot) }

    bloom = blooms.get(slot % 7).map(open => Bloom { ..open, age: rng.below(steps_to_open) })
    age = seconds_to_appear + F32(rng.float()) * lifespan * 0.7
    if ledger.hatch(slot) {
      specks.push(Speck { ..hatchling(bloom, water, edit rng), age })
    }
  }

  Plankton { specks, ledger, bloom_count: blooms.size }
}

// Fills some of the empty slots. A new bloom keeps away from the `busy` places.
pub fn Plankton.breed(edit self, busy: [Vec2], water: Water, edit rng: Rng) {
  @hatch_every(steps_between_hatchings, none, water, edit rng)
  if @bloom is some(bloom) {
    @hatch_every(steps_to_open, bloom, water, edit rng)
    @bloom = if bloom.age < steps_to_open { Bloom { ..bloom, age: bloom.age + 1 } } else { none }
  } else if F64(@ledger.living()) < F64(@specks.size) * (1.0 - share_for_a_bloom) {
    @bloom = Bloom(@bloom_count, busy, water, edit rng)
    @bloom_count += 1
  }
}

// A bright lantern also draws specks up from the deep, so it makes a patch even in grazed water.
pub fn Plankton.rise_to(edit self, lanterns: [Lantern], water: Water, edit rng: Rng) {
  lantern = rng.choice(lanterns.filter(lit => lit.glow > 0.6)) else return
  ring = Bloom { at: lantern.patch(water), twist: water.cycle(9), tint: 0.68, age: steps_to_open }
  @hatch_every(steps_to_rise, ring, water, edit rng)
}

// Visits a few slots, chosen so that each has its turn once in `period` steps.
fn Plankton.hatch_every(edit self, period: Size, bloom: Bloom?, water: Water, edit rng: Rng) {
  for slot in water.steps % period..@specks.size by period {
    if @ledger.hatch(slot) { @specks[slot] = hatchling(bloom, water, edit rng) }
  }
}

fn hatchling(bloom: Bloom?, water: Water, edit rng: Rng) -> Speck {
  looks = F32(rng.float())
  parent = bloom else return Speck { at: water.somewhere(edit rng), looks }
  Speck { at: parent.birthplace(water, edit rng), looks, tint: parent.tint }
}

// What one mouth did in a step. `stirred` counts the specks that it left tired in its wake.
pub data Haul { swallowed: Int = 0, stirred: Int = 0 }

// Moves each speck on by a step, and has it meet any mouths that reach it. `mouths` has one for
// each ray, and so does the result.
pub fn Plankton.feed(edit self, mouths: [Mouth], water: Water, edit rng: Rng) -> List<Haul> {
  // What a ray is told that it caught is what the ledger gave it.
  claim result.size == mouths.size
  claim if mouths.size == @ledger.catches.size {
    every ray, haul in result {
      haul.swallowed == @ledger.catches[ray] - (old @ledger.catches)[ray]
    }
  }

  nearby = mouths_by_tile(mouths, water)
  var hauls = List.filled(mouths.size, Haul {})
  for slot in 0..@specks.size {
    edit speck = @specks[slot] else continue
    speck.step()
    speck.forget_passed(mouths)
    for ray in nearby.at(speck.at) {
      fate = speck.meet(mouths[ray], ray, edit rng) else continue
      if fate != :swallowed {
        hauls[ray].stirred += 1
      } else if @ledger.swallow(slot, ray) {
        hauls[ray].swallowed += 1
        @specks[slot] = none
        break
      }
    }
  }

  hauls
}

fn mouths_by_tile(mouths: [Mouth], water: Water) -> Tiles<List<RayId>> {
  var nearby = Tiles.filled(water.size, List<RayId>())
  for ray, opening in mouths {
    for tile in nearby.around(opening.at, mouth.wash + mouth.depth) {
      nearby.values[tile].push(ray)
    }
  }

  nearby
}

pub fn Plankton.drift(edit self, lanterns: Lanterns, water: Water) {
  current = water.current()
  for slot in water.steps % steps_between_lookups..@specks.size by steps_between_lookups {
    edit speck = @specks[slot] else continue
    speck.at = water.inside(speck.at)
    speck.drift = current.at(speck.at) + lanterns.pull(speck, water)
    if speck.age >= lifespan {
      @ledger.wither(slot)
      @specks[slot] = none
    }
  }
}

pub fn Plankton.scatter(edit self, scare: Scare) {
  for edit slot in @specks {
    if edit slot is some(speck) { speck.flee(scare) }
  }
}

pub fn Plankton.add_ray(edit self) {
  claim @ledger.catches == old @ledger.catches + [0]

  @ledger.add_ray()
}

// Keeps just these rays, in this order. A speck still knows which of them have had their try.
pub fn Plankton.keep_rays(edit self, stayers: [RayId]) {
  require every was in stayers { was < @ledger.catches.size }
  claim @ledger.catches.size == stayers.size
  claim every now, was in stayers { @ledger.catches[now] == (old @ledger.catches)[was] }

  @ledger.keep_rays(stayers)
  for edit slot in @specks {
    if edit slot is some(speck) { speck.renumber(stayers) }
  }
}

// `water` has its new size.
pub fn Plankton.stretch(edit self, scale: Vec2, water: Water) {
  if edit @bloom is some(bloom) { bloom.at = bloom.at * scale }
  for edit slot in @specks {
    if edit slot is some(speck) { speck.at = water.inside(speck.at * scale) }
  }
}

// Where the living specks are.
pub fn Plankton.places(self) -> List<Vec2> {
  claim result.size == @ledger.slots.count(number => number is not none)

  var places = List<Vec2>()
  for slot in 0..@specks.size {
    if @specks[slot] is some(speck) { places.push(speck.at) }
  }

  places
}

// Only the living specks are drawn.
pub fn Plankton.packed(self) -> List<F32> {
  claim result.size == @ledger.slots.count(number => number is not none) * spark.numbers_a_spark

  var numbers = List<F32>()
  for slot in 0..@specks.size {
    if @specks[slot] is some(speck) { spark.pack(speck, edit numbers) }
  }

  numbers
}
