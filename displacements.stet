// The members who don't keep their usual chains under limits, and the chains that they get instead.

import ./chain_store { ChainStore }
import ./placement { Detour, is_stored }

// There's no detour if the member found no room.
pub data Displacement { usual_seat: Size, detour: Detour? }

pub type Displacements {
  // These are in the order of the members.
  pub readonly by_member: Map<Text, Displacement>,
  // A detour's chain is kept as positions in this list, so that no long name is copied for each.
  pub readonly names: List<Text>,
  store: ChainStore,
}
  claim are_stored(@by_member, @store)

pub fn Displacements.empty() -> Displacements {
  claim result.by_member.is_empty()

  Displacements { by_member: Map(), names: [], store: ChainStore.new(0) }
}

pub fn Displacements.new(
  take by_member: Map<Text, Displacement>,
  take names: List<Text>,
  take store: ChainStore,
) -> Displacements {
  proved require are_stored(by_member, store)
  claim identical(result.by_member, old by_member) and result.names == old names

  Displacements { by_member, names, store }
}

// The names on one of these members' detours.
pub fn Displacements.write_out(self, detour: Detour) -> List<Text> {
  proved require @is_kept(detour) and every member in detour.chain { member < @names.size }
  claim spells(@names, detour, result)

  @store.write_out(detour.number).map(member => @names[member])
}

pub spec fn Displacements.is_kept(self, detour: Detour) -> Bool { is_stored(detour, @store) }

pub spec fn are_stored(by_member: Map<Text, Displacement>, store: ChainStore) -> Bool {
  every _, displacement in by_member {
    if displacement.detour is some(detour) { is_stored(detour, store) }
  }
}

// The chain is this detour, written in names.
pub spec fn spells(names: [Text], detour: Detour, chain: [Text]) -> Bool {
  chain.size == detour.chain.size
    and every at, member in detour.chain { names.get(member) == chain[at] }
}
