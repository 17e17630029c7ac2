// All of the bay's plankton. The ledger says which slots hold a living speck, and `specks` says
// where each of those is.
import random { Rng }
import shading { Vec2 }
import ../rules/ledger { Ledger }
import ./blooms { Blooms }
import ../rules/chains { RayId }
import ./mouth { Mouth }
import ./spark
import ./survey { Survey }
import ./tiles { Tiles }
import ./speck { Speck }
import ./water { Water, steps_a_second }

// The current changes slowly, so each speck only looks it up once in this many steps.
const steps_between_lookups = 15

// Each slot gets a chance to hatch once in this many steps.
const steps_between_hatchings = 24 * steps_a_second

pub type Plankton { pub readonly specks: List<Speck>, pub readonly ledger: Ledger, blooms: Blooms }

pub fn Plankton.new(slot_count: Size, ray_count: Size, water: Water, edit rng: Rng) -> Plankton {
  blooms = Blooms(water, edit rng)
  var ledger = Ledger(slot_count, ray_count)
  for slot in 0..slot_count { _ = ledger.hatch(slot) }
  specks =
    List.filled_by(slot_count, _ => Speck { ..hatchling(blooms, water, edit rng), presence: 1 })
  Plankton { specks, ledger, blooms }
}

pub fn Plankton.drift(edit self, water: Water, edit rng: Rng) {
  @blooms.step(water, edit rng)
  @hatch_some(water, edit rng)
  @feel_the_water(water)
}

// What one mouth did in a step. `stirred` counts the specks that it left tired in its wake.
pub data Haul { swallowed: Int = 0, stirred: Int = 0 }

// Moves each speck on by a step, and has it meet any mouths that reach it. `mouths` has one for
// each ray, and so does the result.
pub fn Plankton.feed(edit self, mouths: [Mouth], water: Water, edit rng: Rng) -> List<Haul> {
  nearby = mouths_by_tile(mouths, water)
  var hauls = List.filled(mouths.size, Haul {})
  for slot in 0..@specks.size {
    if not @ledger.is_alive(slot) { continue }
    edit speck = @specks[slot]
    speck.step()
    for ray in nearby.at(speck.at) {
      fate = speck.meet(mouths[ray], ray, edit rng) else continue
      if fate != :swallowed {
        hauls[ray].stirred += 1
      } else if @ledger.swallow(slot, ray) {
        hauls[ray].swallowed += 1
        break
      }
    }
  }

  hauls
}

fn mouths_by_tile(mouths: [Mouth], water: Water) -> Tiles<List<RayId>> {
  var nearby = Tiles.filled(water.size, List<RayId>())
  for ray, opening in mouths {
    for tile in nearby.around(opening.at, mouth.wash + mouth.depth) {
      nearby.values[tile].push(ray)
    }
  }

  nearby
}

fn Plankton.hatch_some(edit self, water: Water, edit rng: Rng) {
  for slot in water.steps % steps_between_hatchings..@specks.size by steps_between_hatchings {
    if @ledger.hatch(slot) { @specks[slot] = hatchling(@blooms, water, edit rng) }
  }
}

fn hatchling(blooms: Blooms, water: Water, edit rng: Rng) -> Speck {
  Speck { at: blooms.birthplace(water, edit rng), looks: F32(rng.float()) }
}

fn Plankton.feel_the_water(edit self, water: Water) {
  current = water.current()
  for slot in water.steps % steps_between_lookups..@specks.size by steps_between_lookups {
    edit speck = @specks[slot]
    speck.at = water.inside(speck.at)
    speck.drift = current.at(speck.at)
  }
}

pub fn Plankton.stretch(edit self, scale: Vec2) {
  @blooms.stretch(scale)
  for edit speck in @specks { speck.at = speck.at * scale }
}

pub fn Plankton.survey(self, water: Water) -> Survey {
  var places = List<Vec2>()
  for slot, speck in @specks {
    if @ledger.is_alive(slot) { places.push(speck.at) }
  }

  Survey(places, water.size)
}

// Only the living specks are drawn.
pub fn Plankton.packed(self) -> List<F32> {
  var numbers = List<F32>()
  for slot, speck in @specks {
    if @ledger.is_alive(slot) { spark.pack(speck, edit numbers) }
  }

  numbers
}
