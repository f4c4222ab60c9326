// Placement's claims are about positions. These lemmas restate them for names.

part of displacing

proof fn detours_are_sound(
  members: Members,
  topic: Str,
  wielders: Set<Text>,
  routes: Routes,
  blanks: Blanks,
  displacements: Displacements,
  choices: [Choices],
  carriers: [Carrier],
  shares: [Share],
) {
  require are_choices_of(members, topic, wielders, choices),
    placement.are_well_formed(choices, carriers, shares)
  require are_carriers_of(members, wielders.keys(), carriers),
    are_shares_of(members, routes, blanks, shares)
  require lists_displaced(members, shares, displacements)
  require every name, seat in blanks { not routes.has(name) and seat < wielders.size }
  claim outcome.are_consistent(wielders.keys(), routes, blanks, displacements, members.keys())
  claim has_direct_detours(members, topic, wielders.keys(), displacements)

  prove every name, _ in displacements {
    members.position(name) is some(at) and is_listed(displacements, name, shares[at])
  }
}

proof fn stored_chains_are_listed(
  members: Members,
  shares: [Share],
  displacements: Displacements,
  store: ChainStore,
) {
  require lists_displaced(members, shares, displacements), placement.are_stored(shares, store)
  claim outcome.are_stored(displacements, store)
}

// What's left of each carrier's room is their limits, less all that they carry.
spec fn are_remainders(
  members: Members,
  wielders: [Text],
  routes: Routes,
  blanks: Blanks,
  displacements: Displacements,
  policy: Policy,
  carriers: [Carrier],
) -> Bool {
  carriers.size == wielders.size and every seat, wielder in wielders {
    pair = pair_for(policy, wielder)
    weight = weight_reaching(members.entry_list(), routes, blanks, displacements, seat)
    others = others_reaching(members.entry_list(), routes, blanks, displacements, seat, wielder)
    limits.is_left(
      Room { weight: pair.weight, others: pair.others },
      carriers[seat].room,
      weight,
      others,
    )
  }
}

proof fn rooms_match_limits(
  members: Members,
  wielders: [Text],
  routes: Routes,
  blanks: Blanks,
  displacements: Displacements,
  policy: Policy,
  empty: [Carrier],
  carriers: [Carrier],
  shares: [Share],
) {
  require are_inputs(members, wielders, routes, blanks, policy)
  require are_empty(members, wielders, policy, empty),
    placement.accounts_for(empty, carriers, shares)
  require are_shares_of(members, routes, blanks, shares),
    lists_displaced(members, shares, displacements)
  claim are_remainders(members, wielders, routes, blanks, displacements, policy, carriers)
  claim are_all_within(members, wielders, routes, blanks, displacements, policy)

  entries = members.entry_list()
  prove every seat, wielder in wielders {
    weight_reaching(entries, routes, blanks, displacements, seat)
        == members[wielder].weight + placement.given_weight(shares, seat)
      and others_reaching(entries, routes, blanks, displacements, seat, wielder)
        == placement.given_count(shares, seat)
      and placement.given_count(shares, seat) <= placement.given_weight(shares, seat)
  } by {
    given_adds_up(entries, routes, blanks, displacements, shares, seat, wielder)
  }
}

spec fn own_weight(entries: [MapEntry<Text, Member>], name: Text) -> Int {
  entries.sum(entry => if entry.key == name { entry.value.weight } else { 0 })
}

proof fn counts_once(members: Members, name: Text) {
  require members.has(name)
  claim own_weight(members.entry_list(), name) == members[name].weight
}

proof fn given_adds_up(
  entries: [MapEntry<Text, Member>],
  routes: Routes,
  blanks: Blanks,
  displacements: Displacements,
  shares: [Share],
  seat: Int,
  wielder: Text,
) {
  require entries.size == shares.size and every at, entry in entries {
    shares[at].weight == entry.value.weight
      and entry.value.weight >= 0
      and if entry.key == wielder {
        seat_of(routes, blanks, displacements, entry.key) == seat
          and placement.given_seat(shares[at]) != seat
      } else {
        (seat_of(routes, blanks, displacements, entry.key) == seat)
          == (placement.given_seat(shares[at]) == seat)
      }
  }

  claim weight_reaching(entries, routes, blanks, displacements, seat)
    == own_weight(entries, wielder) + placement.given_weight(shares, seat)
  claim others_reaching(entries, routes, blanks, displacements, seat, wielder)
    == placement.given_count(shares, seat)
  claim placement.given_count(shares, seat) <= placement.given_weight(shares, seat)
  decreases entries.size

  if entries.size > 0 {
    last = entries.size - 1
    given_adds_up(entries[..last], routes, blanks, displacements, shares[..last], seat, wielder)
  }
}

// One empty list of displacements is as good as another.
pub proof fn none_is_displaced(
  members: Members,
  wielders: [Text],
  routes: Routes,
  blanks: Blanks,
  displacements: Displacements,
  policy: Policy,
) {
  require displacements.is_empty()
  claim are_all_within(members, wielders, routes, blanks, displacements, policy)
    == are_all_within(members, wielders, routes, blanks, Displacements(), policy)

  entries = members.entry_list()
  prove every seat, wielder in wielders {
    weight_reaching(entries, routes, blanks, displacements, seat)
        == weight_reaching(entries, routes, blanks, Displacements(), seat)
      and others_reaching(entries, routes, blanks, displacements, seat, wielder)
        == others_reaching(entries, routes, blanks, Displacements(), seat, wielder)
  }
}

spec fn has_no_detours(shares: [Share]) -> Bool {
  every share in shares { share.place is not :detour(_) }
}

// This holds both before and after the blank members appoint the chair.
proof fn loose_limits_fit(
  members: Members,
  wielders: Set<Text>,
  routes: Routes,
  blanks: Blanks,
  policy: Policy,
  empty: [Carrier],
  carriers: [Carrier],
  shares: [Share],
) {
  require are_inputs(members, wielders.keys(), routes, blanks, policy)
  require are_empty(members, wielders.keys(), policy, empty),
    placement.accounts_for(empty, carriers, shares)
  require are_shares_of(members, routes, blanks, shares)
    or are_shares_of(members, routes, Blanks(), shares)
  claim if has_no_detours(shares)
      and are_all_within(members, wielders.keys(), routes, blanks, Displacements(), policy) {
    placement.all_would_fit(carriers, shares)
  }

  if not has_no_detours(shares) { return }
  entries = members.entry_list()
  prove every seat, wielder in wielders.keys() {
    weight_reaching(entries, routes, blanks, Displacements(), seat)
        >= members[wielder].weight
          + placement.given_weight(shares, seat)
          + placement.waiting_weight(shares, seat)
      and others_reaching(entries, routes, blanks, Displacements(), seat, wielder)
        >= placement.given_count(shares, seat) + placement.waiting_count(shares, seat)
      and (placement.waiting_count(shares, seat) > 0 or placement.waiting_weight(shares, seat) == 0)
  } by {
    counts_once(members, wielder)
    waiting_adds_up(entries, routes, blanks, Displacements(), shares, seat, wielder)
  }
}

proof fn waiting_adds_up(
  entries: [MapEntry<Text, Member>],
  routes: Routes,
  blanks: Blanks,
  displacements: Displacements,
  shares: [Share],
  seat: Int,
  wielder: Text,
) {
  require entries.size == shares.size and every at, entry in entries {
    shares[at].weight == entry.value.weight
      and entry.value.weight >= 0
      and shares[at].place is not :detour(_)
      and if entry.key == wielder {
        seat_of(routes, blanks, displacements, entry.key) == seat and shares[at].usual_seat != seat
      } else {
        seat_of(routes, blanks, displacements, entry.key) == seat or shares[at].usual_seat != seat
      }
  }

  claim weight_reaching(entries, routes, blanks, displacements, seat)
    >= own_weight(entries, wielder)
      + placement.given_weight(shares, seat)
      + placement.waiting_weight(shares, seat)
  claim others_reaching(entries, routes, blanks, displacements, seat, wielder)
    >= placement.given_count(shares, seat) + placement.waiting_count(shares, seat)
  claim placement.waiting_count(shares, seat) > 0 or placement.waiting_weight(shares, seat) == 0
  decreases entries.size

  if entries.size > 0 {
    last = entries.size - 1
    waiting_adds_up(entries[..last], routes, blanks, displacements, shares[..last], seat, wielder)
  }
}

proof fn no_room_is_wasted(
  members: Members,
  topic: Str,
  wielders: Set<Text>,
  routes: Routes,
  blanks: Blanks,
  displacements: Displacements,
  policy: Policy,
  choices: [Choices],
  carriers: [Carrier],
  shares: [Share],
) {
  require are_choices_of(members, topic, wielders, choices),
    are_carriers_of(members, wielders.keys(), carriers)
  require are_remainders(members, wielders.keys(), routes, blanks, displacements, policy, carriers)
  require are_shares_of(members, routes, blanks, shares),
    lists_displaced(members, shares, displacements)
  require every member, share in shares {
    share.weight >= 0
      and (is_blank(members, topic, wielders.keys(), members.key_at(member))
        or placement.is_settled(choices, carriers, member, share))
  }

  claim wastes_no_room(members, topic, wielders.keys(), routes, blanks, displacements, policy)

  prove every chain: Chain {
    if is_direct_chain(members, topic, wielders.keys(), chain.names)
        and displacements.has(chain.names[0])
        and displacements[chain.names[0]].detour is none {
      not wielder_has_room(
        members,
        wielders.keys(),
        routes,
        blanks,
        displacements,
        policy,
        chain.names,
      )
    }
  } by {
    if members.position(chain.names[0]) is some(start) {
      if chain.names.size > 1 {
        prove passes_to(members, topic, wielders.keys(), chain.names[0], chain.names[1])
      }

      prove placement.finds_no_room(choices, carriers, start, members[chain.names[0]].weight)
      prove every at, wielder in wielders.keys() {
        if wielder == chain.names[chain.names.size - 1] {
          reaches(choices, start, carriers[at].member)
        }
      } by {
        chain_is_path(members, topic, wielders, choices, chain.names, start, carriers[at].member)
      }
    }
  }
}

proof fn chair_is_filled(
  members: Members,
  wielders: Set<Text>,
  routes: Routes,
  blanks: Blanks,
  displacements: Displacements,
  policy: Policy,
  carriers: [Carrier],
  shares: [Share],
) {
  require are_remainders(members, wielders.keys(), routes, blanks, displacements, policy, carriers)
  require are_shares_of(members, routes, blanks, shares),
    lists_displaced(members, shares, displacements)
  require every at, share in shares {
    if blanks.has(members.key_at(at)) {
      share.weight >= 0
        and not routes.has(members.key_at(at))
        and not placement.could_be_kept(carriers, share)
    }
  }

  claim fills_chair(members, wielders.keys(), routes, blanks, displacements, policy)
}

proof fn chain_is_path(
  members: Members,
  topic: Str,
  wielders: Set<Text>,
  choices: [Choices],
  names: [Text],
  start: Int,
  end: Int,
) {
  require are_choices_of(members, topic, wielders, choices),
    is_direct_chain(members, topic, wielders.keys(), names)
  require 0 <= start < members.size and members.key_at(start) == names[0]
  require 0 <= end < members.size and members.key_at(end) == names[names.size - 1]
  claim reaches(choices, start, end)

  prove every at in 0..names.size { members.has(names[at]) } by {
    if at + 1 < names.size {
      prove passes_to(members, topic, wielders.keys(), names[at], names[at + 1])
    }
  }

  path = Path { members: names.map(name => position_of(members, name)) }
  prove every at, member in path.members {
    member < members.size and members.key_at(member) == names[at]
  }

  network.show_path(choices, path)
}

spec fn position_of(members: Members, name: Text) -> Size { members.position(name) else 0 }

// A detour that's written out in names is a direct chain.
pub proof fn spells_direct_chain(
  members: Members,
  topic: Str,
  active: [Text],
  path: [Size],
  names: [Text],
) {
  require is_direct_path(members, topic, active, path) and names.size == path.size
  require every at, member in path { members.keys().get(member) == names[at] }
  require names.size > 0 and active.has(names[names.size - 1])
  claim is_direct_chain(members, topic, active, names)
  claim every at, name in names { not names[..at].has(name) }
}

// Two results that share their routes displace the same members, apart from the blank ones.
pub proof fn others_are_displaced_alike(
  members: Members,
  topic: Str,
  wielders: Set<Text>,
  policy: Policy,
  one: outcome.Outcome,
  other: outcome.Outcome,
) {
  require identical(one.routes, other.routes)
  require ignores_chair(members, topic, wielders, one.routes, one.blanks, one.displacements, policy)
  require ignores_chair(
    members, topic, wielders, other.routes, other.blanks, other.displacements, policy,
  )
  claim every name in members.keys() {
    one.blanks.has(name)
      or other.blanks.has(name)
      or one.displacements.get(name) == other.displacements.get(name)
  }
}
