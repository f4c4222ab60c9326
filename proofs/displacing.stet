// Placement's claims are about positions. These lemmas restate them for names.

part of displacing

proof fn detours_are_sound(
  members: Members,
  topic: Str,
  wielders: Set<Text>,
  allocation: Allocation,
  choices: [Choices],
  carriers: [Carrier],
  shares: [Share],
) {
  require are_choices_of(members, topic, wielders, choices),
    placement.are_well_formed(choices, carriers, shares)
  require are_carriers_of(members, wielders.keys(), carriers)
  require matches_shares(members, allocation, shares) and names_positions(members, allocation)
  require every name, seat in allocation.blanks {
    not allocation.routes.has(name) and seat < wielders.size
  }

  claim is_consistent(wielders.keys(), allocation)
  claim has_direct_detours(members, topic, wielders.keys(), allocation)

  prove every _, displacement in allocation.displaced.by_member {
    if displacement.detour is some(detour) {
      is_direct_path(members, topic, wielders.keys(), detour.chain)
    }
  } by {
    if displacement.detour is some(detour) {
      path_is_direct(members, topic, wielders, choices, detour.chain)
    }
  }
}

proof fn path_is_direct(
  members: Members,
  topic: Str,
  wielders: Set<Text>,
  choices: [Choices],
  path: [Size],
) {
  require are_choices_of(members, topic, wielders, choices)
  require is_path(choices, path) and has_no_repeats(path)
  claim is_direct_path(members, topic, wielders.keys(), path)
}

proof fn stored_chains_are_listed(
  members: Members,
  shares: [Share],
  by_member: Map<Text, Displacement>,
  store: ChainStore,
) {
  require lists_displaced(members, shares, by_member), placement.are_stored(shares, store)
  claim displacements.are_stored(by_member, store)
}

// What's left of each carrier's room is their limits, less all that they carry.
spec fn are_remainders(
  members: Members,
  wielders: [Text],
  allocation: Allocation,
  policy: Policy,
  carriers: [Carrier],
) -> Bool {
  carriers.size == wielders.size and every seat, wielder in wielders {
    pair = pair_for(policy, wielder)
    weight = weight_reaching(members.entry_list(), allocation, seat)
    others = others_reaching(members.entry_list(), allocation, seat, wielder)
    limits.is_left(
      Room { weight: pair.weight, others: pair.others },
      carriers[seat].room,
      weight,
      others,
    )
  }
}

proof fn rooms_match_limits(
  members: Members,
  wielders: [Text],
  allocation: Allocation,
  policy: Policy,
  empty: [Carrier],
  carriers: [Carrier],
  shares: [Share],
) {
  require are_inputs(members, wielders, allocation.routes, allocation.blanks, policy)
  require are_empty(members, wielders, policy, empty),
    placement.accounts_for(empty, carriers, shares)
  require matches_shares(members, allocation, shares)
  claim are_remainders(members, wielders, allocation, policy, carriers)
  claim are_all_within(members, wielders, allocation, policy)

  entries = members.entry_list()
  prove every seat, wielder in wielders {
    weight_reaching(entries, allocation, seat)
        == members[wielder].weight + placement.given_weight(shares, seat)
      and others_reaching(entries, allocation, seat, wielder) == placement.given_count(shares, seat)
      and placement.given_count(shares, seat) <= placement.given_weight(shares, seat)
  } by {
    given_adds_up(entries, allocation, shares, seat, wielder)
  }
}

spec fn own_weight(entries: [MapEntry<Text, Member>], name: Text) -> Int {
  entries.sum(entry => if entry.key == name { entry.value.weight } else { 0 })
}

proof fn counts_once(members: Members, name: Text) {
  require members.has(name)
  claim own_weight(members.entry_list(), name) == members[name].weight
}

proof fn given_adds_up(
  entries: [MapEntry<Text, Member>],
  allocation: Allocation,
  shares: [Share],
  seat: Int,
  wielder: Text,
) {
  require entries.size == shares.size and every at, entry in entries {
    shares[at].weight == entry.value.weight
      and entry.value.weight >= 0
      and if entry.key == wielder {
        seat_of(allocation, entry.key) == seat and placement.given_seat(shares[at]) != seat
      } else {
        (seat_of(allocation, entry.key) == seat) == (placement.given_seat(shares[at]) == seat)
      }
  }

  claim weight_reaching(entries, allocation, seat)
    == own_weight(entries, wielder) + placement.given_weight(shares, seat)
  claim others_reaching(entries, allocation, seat, wielder) == placement.given_count(shares, seat)
  claim placement.given_count(shares, seat) <= placement.given_weight(shares, seat)
  decreases entries.size

  if entries.size > 0 {
    last = entries.size - 1
    given_adds_up(entries[..last], allocation, shares[..last], seat, wielder)
  }
}

spec fn has_no_detours(shares: [Share]) -> Bool {
  every share in shares { share.place is not :detour(_) }
}

// This holds both before and after the blank members appoint the chair.
proof fn loose_limits_fit(
  members: Members,
  wielders: Set<Text>,
  usual: Allocation,
  policy: Policy,
  empty: [Carrier],
  carriers: [Carrier],
  shares: [Share],
) {
  require usual.displaced.by_member.is_empty()
  require are_inputs(members, wielders.keys(), usual.routes, usual.blanks, policy)
  require are_empty(members, wielders.keys(), policy, empty),
    placement.accounts_for(empty, carriers, shares)
  require are_shares_of(members, usual.routes, usual.blanks, shares)
    or are_shares_of(members, usual.routes, Blanks(), shares)
  claim if has_no_detours(shares) and are_all_within(members, wielders.keys(), usual, policy) {
    placement.all_would_fit(carriers, shares)
  }

  if not has_no_detours(shares) { return }
  entries = members.entry_list()
  prove every seat, wielder in wielders.keys() {
    weight_reaching(entries, usual, seat)
        >= members[wielder].weight
          + placement.given_weight(shares, seat)
          + placement.waiting_weight(shares, seat)
      and others_reaching(entries, usual, seat, wielder)
        >= placement.given_count(shares, seat) + placement.waiting_count(shares, seat)
      and (placement.waiting_count(shares, seat) > 0 or placement.waiting_weight(shares, seat) == 0)
  } by {
    counts_once(members, wielder)
    waiting_adds_up(entries, usual, shares, seat, wielder)
  }
}

proof fn waiting_adds_up(
  entries: [MapEntry<Text, Member>],
  allocation: Allocation,
  shares: [Share],
  seat: Int,
  wielder: Text,
) {
  require entries.size == shares.size and every at, entry in entries {
    shares[at].weight == entry.value.weight
      and entry.value.weight >= 0
      and shares[at].place is not :detour(_)
      and if entry.key == wielder {
        seat_of(allocation, entry.key) == seat and shares[at].usual_seat != seat
      } else {
        seat_of(allocation, entry.key) == seat or shares[at].usual_seat != seat
      }
  }

  claim weight_reaching(entries, allocation, seat)
    >= own_weight(entries, wielder)
      + placement.given_weight(shares, seat)
      + placement.waiting_weight(shares, seat)
  claim others_reaching(entries, allocation, seat, wielder)
    >= placement.given_count(shares, seat) + placement.waiting_count(shares, seat)
  claim placement.waiting_count(shares, seat) > 0 or placement.waiting_weight(shares, seat) == 0
  decreases entries.size

  if entries.size > 0 {
    last = entries.size - 1
    waiting_adds_up(entries[..last], allocation, shares[..last], seat, wielder)
  }
}

proof fn no_room_is_wasted(
  members: Members,
  topic: Str,
  wielders: Set<Text>,
  allocation: Allocation,
  policy: Policy,
  choices: [Choices],
  carriers: [Carrier],
  shares: [Share],
) {
  require are_choices_of(members, topic, wielders, choices),
    are_carriers_of(members, wielders.keys(), carriers)
  require are_remainders(members, wielders.keys(), allocation, policy, carriers)
  require matches_shares(members, allocation, shares)
  require every member, share in shares {
    share.weight >= 0
      and (is_blank(members, topic, wielders.keys(), members.key_at(member))
        or placement.is_settled(choices, carriers, member, share))
  }

  claim wastes_no_room(members, topic, wielders.keys(), allocation, policy)

  prove every chain: Chain {
    if is_direct_chain(members, topic, wielders.keys(), chain.names)
        and allocation.has_no_room_for(chain.names[0]) {
      not wielder_has_room(members, wielders.keys(), allocation, policy, chain.names)
    }
  } by {
    if members.position(chain.names[0]) is some(start) {
      if chain.names.size > 1 {
        prove passes_to(members, topic, wielders.keys(), chain.names[0], chain.names[1])
      }

      prove placement.finds_no_room(choices, carriers, start, members[chain.names[0]].weight)
      prove every at, wielder in wielders.keys() {
        if wielder == chain.names[chain.names.size - 1] {
          reaches(choices, start, carriers[at].member)
        }
      } by {
        chain_is_path(members, topic, wielders, choices, chain.names, start, carriers[at].member)
      }
    }
  }
}

proof fn chair_is_filled(
  members: Members,
  wielders: Set<Text>,
  allocation: Allocation,
  policy: Policy,
  carriers: [Carrier],
  shares: [Share],
) {
  require are_remainders(members, wielders.keys(), allocation, policy, carriers)
  require matches_shares(members, allocation, shares)
  require every at, share in shares {
    if allocation.blanks.has(members.key_at(at)) {
      share.weight >= 0
        and not allocation.routes.has(members.key_at(at))
        and not placement.could_be_kept(carriers, share)
    }
  }

  claim fills_chair(members, wielders.keys(), allocation, policy)
}

proof fn chain_is_path(
  members: Members,
  topic: Str,
  wielders: Set<Text>,
  choices: [Choices],
  names: [Text],
  start: Int,
  end: Int,
) {
  require are_choices_of(members, topic, wielders, choices),
    is_direct_chain(members, topic, wielders.keys(), names)
  require 0 <= start < members.size and members.key_at(start) == names[0]
  require 0 <= end < members.size and members.key_at(end) == names[names.size - 1]
  claim reaches(choices, start, end)

  prove every at in 0..names.size { members.has(names[at]) } by {
    if at + 1 < names.size {
      prove passes_to(members, topic, wielders.keys(), names[at], names[at + 1])
    }
  }

  path = Path { members: names.map(name => position_of(members, name)) }
  prove every at, member in path.members {
    member < members.size and members.key_at(member) == names[at]
  }

  network.show_path(choices, path)
}

spec fn position_of(members: Members, name: Text) -> Size { members.position(name) else 0 }

// A detour that's written out in names is a direct chain.
pub proof fn spells_direct_chain(
  members: Members,
  topic: Str,
  active: [Text],
  path: [Size],
  names: [Text],
) {
  require is_direct_path(members, topic, active, path) and names.size == path.size
  require every at, member in path { members.keys().get(member) == names[at] }
  require names.size > 0 and active.has(names[names.size - 1])
  claim is_direct_chain(members, topic, active, names)
  claim every at, name in names { not names[..at].has(name) }
}

// Two allocations that share their routes displace the same members, apart from the blank ones.
pub proof fn others_are_displaced_alike(
  members: Members,
  topic: Str,
  wielders: Set<Text>,
  policy: Policy,
  one: Allocation,
  other: Allocation,
) {
  require identical(one.routes, other.routes)
  require ignores_chair(members, topic, wielders, one, policy)
  require ignores_chair(members, topic, wielders, other, policy)
  require lists_displaced_in_order(members, one) and lists_displaced_in_order(members, other)
  claim every name: Text {
    one.blanks.has(name)
      or other.blanks.has(name)
      or one.displaced.by_member.get(name) == other.displaced.by_member.get(name)
  }
}
