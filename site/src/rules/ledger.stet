// Which specks are alive, and who swallowed the rest. The bay has a fixed number of slots for
// specks. A slot is used again after its speck is gone, but by a new speck with a new number.
import ./chains { RayId }

pub type Slot = Size

// Specks are numbered in the order that they hatch.
pub type SpeckNumber = Int

// `catches` has each ray's total, `carried_off` has that of all the rays that have dived, and
// `withered` counts deaths of old age. `eaten` has the number of every speck that was ever
// swallowed, and is only kept in proofs.
pub type Ledger {
  pub readonly slots: List<SpeckNumber?>,
  pub readonly catches: List<Int>,
  pub readonly carried_off: Int = 0,
  pub readonly hatched: Int = 0,
  pub readonly withered: Int = 0,
  eaten: ProofOnly<List<SpeckNumber>> = proof_only([]),
}
  // Every speck is swallowed at most once, and one that's been swallowed is never alive again.
  claim every later in 0..@eaten.size {
    every earlier in 0..later { @eaten[earlier] != @eaten[later] }
  }
  claim every slot in @slots {
    every number in @eaten { slot != number }
  }
  // Each swallowed speck counts for one ray, and each that has hatched is alive, swallowed or
  // withered.
  claim @catches.sum() + @carried_off == @eaten.size
  claim @hatched
    == @slots.count(slot => slot is not none) + @catches.sum() + @carried_off + @withered
  // No two specks share a number.
  claim every a in 0..@slots.size {
    every b in 0..@slots.size { a == b or @slots[a] is none or @slots[a] != @slots[b] }
  }
  claim every slot in @slots {
    if slot is some(number) { number < @hatched }
  }
  claim every number in @eaten { number < @hatched }
  claim every method { @continues(old self) }

// This is `before` at some later time: no meal is forgotten, and no number is given out again.
pub spec fn Ledger.continues(self, before: Ledger) -> Bool {
  @eaten.size >= before.eaten.size
    and @eaten[..before.eaten.size] == before.eaten
    and @hatched >= before.hatched
    and @slots.size == before.slots.size
    and every slot, speck in @slots {
      if speck is some(number) { speck == before.slots[slot] or number >= before.hatched }
    }
}

pub fn Ledger.new(slot_count: Size, ray_count: Size) -> Ledger {
  claim result.slots.size == slot_count and result.catches.size == ray_count

  Ledger { slots: List.filled(slot_count, none), catches: List.filled(ray_count, 0) }
}

pub fn Ledger.is_alive(self, slot: Slot) -> Bool { @slots[slot] is not none }

pub fn Ledger.swallowed(self) -> Int {
  claim result == @eaten.size

  @catches.sum() + @carried_off
}

pub fn Ledger.living(self) -> Int {
  claim result == @slots.count(slot => slot is not none)

  @hatched - @swallowed() - @withered
}

// Puts a new speck in a slot. Returns false, and changes nothing, if the slot already has one.
pub fn Ledger.hatch(edit self, slot: Slot) -> Bool {
  require slot < @slots.size
  claim result == not old @is_alive(slot)
  claim if result { @slots[slot] == old @hatched } else { identical(self, old self) }
  claim @catches == old @catches and @eaten == old @eaten

  if @is_alive(slot) { return false }
  @slots[slot] = @hatched
  @hatched += 1
  true
}

// Gives a slot's speck to a ray. Returns false, and changes nothing, if the slot is empty.
pub fn Ledger.swallow(edit self, slot: Slot, ray: RayId) -> Bool {
  require slot < @slots.size and ray < @catches.size
  claim result == old @is_alive(slot)
  claim not @is_alive(slot)
  claim if (old @slots)[slot] is some(number) {
    @eaten == old @eaten + [number] and @catches[ray] == (old @catches)[ray] + 1
  } else {
    identical(self, old self)
  }

  claim every other in 0..@slots.size { other == slot or @slots[other] == (old @slots)[other] }
  claim every other in 0..@catches.size { other == ray or @catches[other] == (old @catches)[other] }

  number = @slots[slot] else return false
  @slots[slot] = none
  @catches[ray] += 1
  @eaten = proof_only(@eaten + [number])
  true
}

// Empties the slot of a speck that has died of old age. No ray gets it.
pub fn Ledger.wither(edit self, slot: Slot) {
  require slot < @slots.size
  claim not @is_alive(slot)
  claim @catches == old @catches and @eaten == old @eaten

  if @slots[slot].take() is not none { @withered += 1 }
}

// Adds a ray at the end of the list.
pub fn Ledger.add_ray(edit self) {
  claim identical(self, Ledger { ..old self, catches: @catches })
  claim @catches == old @catches + [0]

  @catches.push(0)
}

// Keeps just these rays, in this order. The others' meals still count, but for no ray.
pub fn Ledger.keep_rays(edit self, stayers: [RayId]) {
  require every was in stayers { was < @catches.size }
  claim identical(self, Ledger { ..old self, catches: @catches, carried_off: @carried_off })
  claim @catches.size == stayers.size
  claim every now, was in stayers { @catches[now] == (old @catches)[was] }

  total = @swallowed()
  @catches = stayers.map(was => @catches[was])
  @carried_off = total - @catches.sum()
}
