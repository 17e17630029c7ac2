// Lanterns, which plankton swims toward. A hand carries one, and it burns on for a while wherever
// it's let go.
import shading { Vec2, fract, mix, smoothstep }
import ./speck { Speck }
import ./water { Water, step_seconds }

const most_lanterns = 8
const seconds_to_burn_out: F32 = 16

// The keenest specks come to a lantern's patch from `reach` away, and all settle within its radius.
const reach: F32 = 60
const patch_radius: F32 = 24
const swimming_speed: F32 = 4.2

// A splash puts out the lanterns within this distance. That reaches the first tap of a double-tap,
// unless the window is very wide or tall.
const dousing_radius: F32 = 8

// `id` stays the same for as long as it's the same touch. `strength` runs from 0 to 1.
pub data Hand { id: Int, at: Vec2, strength: F32 }

// `fuel` and `glow` run from 0 to 1, and the glow eases toward the fuel.
pub data Lantern { at: Vec2, fuel: F32, glow: F32 = 0 }

// The middle of the patch that it gathers. That keeps clear of the shore, where the rays can't
// graze. Plankton that was heaped there would go uneaten, and leave no room for a new bloom.
pub fn Lantern.patch(self, water: Water) -> Vec2 { water.inside(@at, margin: patch_radius) }

// Each is kept under the id of the hand that lit it, with the oldest first.
pub type Lanterns { lit: Map<Int, Lantern> = Map() }

pub fn Lanterns.new() -> Lanterns { Lanterns {} }

pub fn Lanterns.all(self) -> List<Lantern> { @lit.values() }

// `hands` has every hand that's on the bay. If there are too many lanterns, the dimmest of those
// that were let go are put out.
pub fn Lanterns.carry(edit self, hands: [Hand]) {
  claim every hand in hands { @lit.has(hand.id) }

  for hand in hands {
    edit lantern = @lit.get_or_insert(hand.id, Lantern { at: hand.at, fuel: 0 })
    (lantern.at, lantern.fuel) = (hand.at, hand.strength)
  }

  while @lit.size > most_lanterns {
    let_go = @lit.keys().filter(id => hands.all(hand => hand.id != id))
    dimmest = let_go.min_by(id => @lit.get(id)?.fuel else 0) else return
    @lit.retain((id, _) => id != dimmest)
  }
}

// A splash puts out the lanterns that it lands on, such as the one from its own first tap.
pub fn Lanterns.douse(edit self, place: Vec2) {
  @lit.retain((_, lantern) => (lantern.at - place).length() > dousing_radius)
}

pub fn Lanterns.step(edit self) {
  for _, edit lantern in @lit {
    lantern.fuel -= step_seconds / seconds_to_burn_out
    lantern.glow =
      mix(lantern.glow, max(lantern.fuel, 0).sqrt() * min(lantern.fuel * 2, 1), 4 * step_seconds)
  }

  @lit.retain((_, lantern) => lantern.fuel > 0)
}

// How a speck swims because of the lanterns. Each speck stops at its own distance, so a patch has a
// soft edge and never shrinks to a point. Some see less far than others, so the water isn't left
// bare.
pub fn Lanterns.pull(self, speck: Speck, water: Water) -> Vec2 {
  comfort = (1 - (1 - fract(speck.looks * 97)).sqrt()).sqrt() * patch_radius
  sight = reach * mix(0.35, 1, fract(speck.looks * 61))
  var velocity = Vec2.zero(), total: F32 = 0
  for _, lantern in @lit {
    offset = lantern.patch(water) - speck.at
    distance = offset.length()
    inward = offset.normalize_or_zero()
    eagerness = smoothstep(comfort, comfort + 7, distance)
    swirl = smoothstep(0, 30, distance) * 0.45
    attention = smoothstep(sight, sight * 0.5, distance) * lantern.glow
    velocity += (inward * eagerness + inward.perpendicular() * swirl) * attention
    total += attention
  }

  velocity * (swimming_speed / max(total, 1))
}

pub fn Lanterns.stretch(edit self, scale: Vec2) {
  for _, edit lantern in @lit { lantern.at = lantern.at * scale }
}
