// The page's way into the bay. These functions run as Wasm, which moves tens of thousands of specks
// several times faster than JavaScript does, and the bay stays there between calls.
import shading { Vec2 }
import ./life/bay { Bay, Plan }
import ./life/census { Census }
import ./life/lanterns { Hand, Lantern }
import ./life/names { Tag }
import ./life/portrait { Portrait }
import ./life/ray { Ray }
import ./life/school { only_old_chains_exceed }
import ./life/shark { Shark }
import ./life/spark { numbers_a_spark }
import ./life/splash { Splash }
import ./life/water { Water, steps_a_second }
import ./rules/chains { RayId }
import ./settings { Settings }

// The bay runs unseen for a while, so that the first picture already has wheels and dark lanes.
const head_start = 22 * steps_a_second

pub unique type Engine { bay: Bay }

// All that the page draws, as of the latest step. `specks` is in the form that `spark.pack` gives.
// `marks` has the track of each of the rays, and then of each of the divers.
pub data Snapshot {
  water: Water,
  specks: List<F32>,
  rays: List<Ray>,
  tags: List<Tag>,
  divers: List<Ray>,
  marks: List<Ray>,
  lanterns: List<Lantern>,
  splashes: List<Splash>,
  shark: Shark?,
}

// `aspect` is the window's width over its height.
export fn start(aspect: F32, chosen: Settings) -> Engine {
  claim result.bay.school.chains.are_within(chosen.chain_limit)

  plan = Plan { ray_count: chosen.rays, chain_limit: chosen.chain_limit }
  var bay = Bay(chosen.bay, aspect, plan: plan)
  for _ in 0..head_start { bay.step(chain_limit: chosen.chain_limit) }
  Engine { bay }
}

export fn carry_lanterns(edit engine: Engine, hands: [Hand]) -> List<Lantern> {
  engine.bay.carry_lanterns(hands)
  engine.bay.lanterns.all()
}

export fn splash_at(edit engine: Engine, place: Vec2) { engine.bay.splash(place) }

export fn advance(edit engine: Engine, steps: Size, aspect: F32, chosen: Settings) -> Snapshot {
  claim engine.bay.water.steps == old engine.bay.water.steps + steps
  claim engine.bay.plankton.ledger.continues(old engine.bay.plankton.ledger)
  claim engine.bay.plankton.ledger.swallowed() >= old engine.bay.plankton.ledger.swallowed()

  // The number of rays only moves toward the setting, and never past it.
  spec had = old engine.bay.school.members.size
  claim min(had, chosen.rays) <= result.rays.size <= max(had, chosen.rays)
  claim if steps == 0 {
    identical(engine.bay.school.chains, old engine.bay.school.chains)
  }

  // No chain grows longer than the setting.
  claim only_old_chains_exceed(chosen.chain_limit, old engine.bay.school, engine.bay.school)

  // The page is given every ray, in order, and as many specks as are alive.
  claim identical(result.rays, engine.bay.school.members.map(member => member.ray))
  claim result.tags == engine.bay.school.members.map(member => member.tag)
  claim result.specks.size
    == engine.bay.plankton.ledger.slots.count(number => number is not none) * numbers_a_spark

  edit bay = engine.bay
  bay.reshape(aspect)
  for done in 0..steps {
    invariant bay.water.steps == old engine.bay.water.steps + done
    invariant min(had, chosen.rays) <= bay.school.members.size <= max(had, chosen.rays)
    invariant only_old_chains_exceed(chosen.chain_limit, old engine.bay.school, bay.school)

    bay.come_and_go(chosen.rays)
    bay.step(chain_limit: chosen.chain_limit, allows_shark: chosen.has_shark)
  }

  divers = bay.dives.flat_map(sinking => sinking.line)
  Snapshot {
    water: bay.water,
    specks: bay.plankton.packed(),
    rays: bay.school.members.map(member => member.ray),
    tags: bay.school.members.map(member => member.tag),
    divers: divers.map(diver => diver.ray),
    marks: bay.school.members.flat_map(member => member.track.marks)
      + divers.flat_map(diver => diver.track.marks),
    lanterns: bay.lanterns.all(),
    splashes: bay.splashes,
    shark: bay.shark,
  }
}

export fn census(engine: Engine) -> Census {
  Census.of(engine.bay.school.chains, engine.bay.plankton.ledger)
}

// Whether there are too many rays, and every chain is too long to dive.
export fn is_waiting(engine: Engine, chosen: Settings) -> Bool {
  surplus = engine.bay.school.members.size - chosen.rays
  surplus > 0 and engine.bay.school.chains.longest_within(surplus) is none
}

export fn portrait_of(engine: Engine, id: RayId) -> Portrait { Portrait.of(engine.bay, id) }
