// The definitions that the claims about limits are written in.

part of displacing

// Each member names the next, for this topic or in general, and only the last is active.
pub spec fn is_direct_chain(members: Members, topic: Str, active: [Text], names: [Text]) -> Bool {
  names.size > 0
    and active.has(names[names.size - 1])
    and every at in 1..names.size { passes_to(members, topic, active, names[at - 1], names[at]) }
}

spec fn passes_to(members: Members, topic: Str, active: [Text], name: Text, proxy: Text) -> Bool {
  not active.has(name)
    and members.get(name) is some(member)
    and (topic_proxies(member, topic).has(proxy) or member.general.has(proxy))
}

pub spec fn has_direct_detours(
  members: Members,
  topic: Str,
  active: [Text],
  allocation: Allocation,
) -> Bool {
  // This is opaque for importers (CONTRIBUTING.md).
  opaque

  every _, displacement in allocation.displaced.by_member {
    if displacement.detour is some(detour) { is_direct_path(members, topic, active, detour.chain) }
  }
}

spec fn is_direct_path(members: Members, topic: Str, active: [Text], path: [Size]) -> Bool {
  has_no_repeats(path)
    and (every member in path { member < members.size })
    and every at in 1..path.size {
      passes_to(members, topic, active, members.key_at(path[at - 1]), members.key_at(path[at]))
    }
}

// Someone who carries nobody else's weight has been given none, however much they have themselves.
spec fn is_within(pair: Limits, weight: Int, others: Int) -> Bool {
  others == 0 or (weight <= (pair.weight else weight) and others <= (pair.others else others))
}

// How many members of some weight this wielder carries, apart from themselves.
spec fn others_reaching(
  members: [MapEntry<Text, Member>],
  allocation: Allocation,
  seat: Int,
  wielder: Text,
) -> Int {
  members.count(
    entry => seat_of(allocation, entry.key) == seat
      and entry.key != wielder
      and entry.value.weight > 0
  )
}

pub spec fn are_all_within(
  members: Members,
  wielders: [Text],
  allocation: Allocation,
  policy: Policy,
) -> Bool {
  every seat, wielder in wielders {
    weight = weight_reaching(members.entry_list(), allocation, seat)
    others = others_reaching(members.entry_list(), allocation, seat, wielder)
    is_within(pair_for(policy, wielder), weight, others)
  }
}

// The last person on this chain has room for the first.
pub spec fn wielder_has_room(
  members: Members,
  wielders: [Text],
  allocation: Allocation,
  policy: Policy,
  chain: [Text],
) -> Bool {
  chain.size > 0 and members.get(chain[0]) is some(member) and any seat, wielder in wielders {
    weight = weight_reaching(members.entry_list(), allocation, seat)
    others = others_reaching(members.entry_list(), allocation, seat, wielder)
    wielder == chain[chain.size - 1]
      and (member.weight == 0
        or is_within(pair_for(policy, wielder), weight + member.weight, others + 1))
  }
}

// No chain leads from a displaced member who got no detour to someone who has room for them.
pub spec fn wastes_no_room(
  members: Members,
  topic: Str,
  wielders: [Text],
  allocation: Allocation,
  policy: Policy,
) -> Bool {
  every chain: Chain {
    if is_direct_chain(members, topic, wielders, chain.names)
        and allocation.has_no_room_for(chain.names[0]) {
      not wielder_has_room(members, wielders, allocation, policy, chain.names)
    }
  }
}

// The chair has no room for any blank member who was displaced.
pub spec fn fills_chair(
  members: Members,
  wielders: [Text],
  allocation: Allocation,
  policy: Policy,
) -> Bool {
  every name, seat in allocation.blanks {
    if allocation.displaces(name) and wielders.get(seat) is some(chair) {
      not wielder_has_room(members, wielders, allocation, policy, [name, chair])
    }
  }
}

// Nobody but a member is displaced, and they're listed in the order of the members.
pub spec fn lists_displaced_in_order(members: Members, allocation: Allocation) -> Bool {
  by_member = allocation.displaced.by_member
  by_member.keys() == members.keys().filter(name => by_member.has(name))
    and every name, _ in by_member { members.has(name) }
}

// The rest say how names and positions correspond.

spec fn are_inputs(
  members: Members,
  wielders: [Text],
  routes: Routes,
  blanks: Blanks,
  policy: Policy,
) -> Bool {
  limits.are_valid(members, policy)
    and (every _, member in members { member.weight >= 0 })
    and routing.numbers_seats(wielders, routes)
    and (every name, seat in blanks {
      members.has(name) and not routes.has(name) and seat < wielders.size
    })
    and every seat, name in wielders {
      members.has(name)
        and routes.has(name)
        and routes[name].proxy is none
        and routes[name].seat == seat
    }
}

spec fn are_carriers_of(members: Members, wielders: [Text], carriers: [Carrier]) -> Bool {
  carriers.size == wielders.size and every seat, carrier in carriers {
    carrier.member < members.size and members.key_at(carrier.member) == wielders[seat]
  }
}

spec fn are_empty(members: Members, wielders: [Text], policy: Policy, carriers: [Carrier]) -> Bool {
  carriers.size == wielders.size and every at, name in wielders {
    members.has(name)
      and limits.is_empty_room(carriers[at].room, pair_for(policy, name), members[name].weight)
  }
}

spec fn are_shares_of(members: Members, routes: Routes, blanks: Blanks, shares: [Share]) -> Bool {
  shares.size == members.size
    and every at, share in shares { is_share_of(members.entry_list()[at], routes, blanks, share) }
}

spec fn is_share_of(
  entry: MapEntry<Text, Member>,
  routes: Routes,
  blanks: Blanks,
  share: Share,
) -> Bool {
  share.weight == entry.value.weight
    and if routes.has(entry.key) and routes[entry.key].proxy is not none {
      share.usual_seat == routes[entry.key].seat
    } else if blanks.has(entry.key) {
      share.usual_seat == blanks[entry.key] and share.place is not :detour(_)
    } else {
      share.usual_seat is none and share.place is :unplaced
    }
}

// The chair, if there is one, has become the usual wielder.
spec fn is_appointed(chair: Size?, before: Share, after: Share) -> Bool {
  after == Share { ..before, usual_seat: chair else before.usual_seat }
}

spec fn lists_displaced(
  members: Members,
  shares: [Share],
  by_member: Map<Text, Displacement>,
) -> Bool {
  shares.size == members.size
    and (every name, _ in by_member { members.has(name) })
    and every at, share in shares { is_listed(by_member, members.key_at(at), share) }
}

// The allocation sends each member's weight where their share says.
spec fn matches_shares(members: Members, allocation: Allocation, shares: [Share]) -> Bool {
  are_shares_of(members, allocation.routes, allocation.blanks, shares)
    and lists_displaced(members, shares, allocation.displaced.by_member)
}

// The positions on any detours are positions among these members.
pub spec fn names_positions(members: Members, allocation: Allocation) -> Bool {
  allocation.displaced.by_member.is_empty() or allocation.displaced.names == members.keys()
}

// Everyone who isn't blank is where a placement that knows of no chair put them.
pub spec fn ignores_chair(
  members: Members,
  topic: Str,
  wielders: Set<Text>,
  allocation: Allocation,
  policy: Policy,
) -> Bool {
  opaque
  if not are_inputs(members, wielders.keys(), allocation.routes, Blanks(), policy) { return false }
  shares = place_routed(members, topic, wielders, allocation.routes, policy).shares
  shares.size == members.size and every at, name in members.keys() {
    allocation.blanks.has(name) or is_listed(allocation.displaced.by_member, name, shares[at])
  }
}

spec fn is_listed(by_member: Map<Text, Displacement>, name: Text, share: Share) -> Bool {
  if placement.is_undisturbed(share) { return not by_member.has(name) }
  displacement = by_member.get(name) else return false
  share.usual_seat == displacement.usual_seat
    and if share.place is :detour(detour) {
      displacement.detour == detour
    } else {
      displacement.detour is none
    }
}

spec fn is_displaced(members: Members, shares: [Share], name: Text) -> Bool {
  members.position(name) is some(at)
    and shares.get(at) is some(share)
    and not placement.is_undisturbed(share)
}
