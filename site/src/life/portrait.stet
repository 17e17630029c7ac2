// One ray's story at this moment, for a viewer who is riding along with it.
import ../rules/chains { RayId }
import ./bay { Bay }
import ./names { name_of }

// `place` counts from 1, for the leader. Catches are in specks a minute.
pub data Portrait {
  name: Text,
  place: Int,
  chain_length: Int,
  is_wheeling: Bool = false,
  is_startled: Bool = false,
  recent_catch: Int,
  expected_alone: Int,
  swallowed: Int,
}

pub fn Portrait.of(bay: Bay, id: RayId) -> Portrait {
  // The card shows this ray's own figures, which are the ones that decide whether it may leave.
  spec own = bay.school.members[id]
  claim result.name == name_of(own.tag)
  claim result.recent_catch == own.appetite.recent_catch.to_int_clamped()
  claim result.expected_alone == own.appetite.expected_alone.to_int_clamped()
  claim result.is_startled == (own.fright is not none)
  claim result.swallowed == bay.plankton.ledger.catches[id]

  (members, chains) = (bay.school.members, bay.school.chains)
  appetite = members[id].appetite
  leader = chains.links.find_where(link => link.place == 0 and link.chain == chains.links[id].chain)
    else panic("every chain has a leader")
  Portrait {
    name: name_of(members[id].tag),
    place: chains.links[id].place + 1,
    chain_length: chains.length(id),
    is_wheeling: members[leader].wheel is not none,
    is_startled: members[id].is_startled(),
    recent_catch: appetite.recent_catch.to_int_clamped(),
    expected_alone: appetite.expected_alone.to_int_clamped(),
    swallowed: bay.plankton.ledger.catches[id],
  }
}

pub fn Portrait.is_hungry(self) -> Bool { @recent_catch < @expected_alone }

pub fn Portrait.story(self) -> Text {
  group = if @is_wheeling { "wheel" } else { "chain" }
  if @is_startled { return "Startled, and bolting" }
  if @chain_length == 1 {
    return if @is_wheeling { "Circling alone" } else { "Swimming alone" }
  }

  if @place == 1 { return "Leading a {group} of {@chain_length}" }
  if @place < @chain_length { return "Number {@place} in a {group} of {@chain_length}" }
  "Last in a {group} of {@chain_length}{if @is_hungry() { ", and going hungry" } else { "" }}"
}
