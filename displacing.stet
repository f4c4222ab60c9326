// Applies limits to the usual routes. Placement goes by position, so this translates from names and
// back.

must not panic

import ./allocation { Allocation, is_consistent, seat_of, weight_reaching }
import ./blank_forms { Blanks, is_blank }
import ./chain_store { ChainStore }
import ./displacements { Displacement, Displacements }
import ./instructions { Member, Members, topic_proxies }
import ./limits { Limits, Policy, Room, pair_for }
import ./network { Choices, Path, are_choices_of, has_no_repeats, is_path, list_choices, reaches }
import ./placement { Carrier, Detour, Share, keep_usual, place }
import ./routing { Chain, Routes }

part terms/displacing, proofs/displacing

// What's known by position once the members who have routes are placed.
data Placed { carriers: List<Carrier>, shares: List<Share>, store: ChainStore }

// Who is displaced from the usual allocation by these limits, or none if nobody is.
pub fn find_displacements(
  members: Members,
  topic: Str,
  wielders: Set<Text>,
  usual: Allocation,
  policy: Policy,
) -> Displacements? {
  proved require are_inputs(members, wielders.keys(), usual.routes, usual.blanks, policy)
  proved require usual.displaced.by_member.is_empty()
  proved require every name, _ in usual.blanks { is_blank(members, topic, wielders.keys(), name) }

  spec limited = usual.with_displaced(result)

  claim is_consistent(wielders.keys(), limited)
  claim lists_displaced_in_order(members, limited) and names_positions(members, limited)
  claim ignores_chair(members, topic, wielders, limited, policy)
  claim has_direct_detours(members, topic, wielders.keys(), limited)
  claim are_all_within(members, wielders.keys(), limited, policy)
  claim wastes_no_room(members, topic, wielders.keys(), limited, policy)
  claim fills_chair(members, wielders.keys(), limited, policy)
  claim if are_all_within(members, wielders.keys(), usual, policy) { result is none }

  spec empty = empty_carriers(members, wielders, policy)
  spec unplaced = unplaced_shares(members, usual.routes)
  proof loose_limits_fit(members, wielders, usual, policy, empty, empty, unplaced)
  var Placed { carriers, shares, store } =
    place_routed(members, topic, wielders, usual.routes, policy)

  // The blank members come after even the displaced, so that they take nobody else's room.
  blank_members = appoint_chair(members, usual.blanks, edit shares)
  proof loose_limits_fit(members, wielders, usual, policy, empty, carriers, shares)
  keep_usual(blank_members, edit carriers, edit shares)

  spec placed = shares
  by_member = list_displaced(members, shares)
  proof stored_chains_are_listed(members, placed, by_member, store)
  displaced: Displacements? = if by_member.is_empty() {
    none
  } else {
    Displacements.new(by_member, members.keys(), store)
  }

  spec after = usual.with_displaced(displaced)
  spec choices = list_choices(members, topic, wielders)
  proof detours_are_sound(members, topic, wielders, after, choices, carriers, placed)
  proof rooms_match_limits(members, wielders.keys(), after, policy, empty, carriers, placed)
  proof chair_is_filled(members, wielders, after, policy, carriers, placed)
  proof no_room_is_wasted(members, topic, wielders, after, policy, choices, carriers, placed)
  displaced
}

// Places the members who have routes. This knows nothing of a chair.
fn place_routed(
  members: Members,
  topic: Str,
  wielders: Set<Text>,
  routes: Routes,
  policy: Policy,
) -> Placed {
  proved require are_inputs(members, wielders.keys(), routes, Blanks(), policy)

  var carriers = empty_carriers(members, wielders, policy)
  var shares = unplaced_shares(members, routes)
  store = place(list_choices(members, topic, wielders), edit carriers, edit shares)
  Placed { carriers, shares, store }
}

fn empty_carriers(members: Members, wielders: Set<Text>, policy: Policy) -> List<Carrier> {
  proved require limits.are_valid(members, policy)
  proved require every name in wielders.keys() { members.has(name) and members[name].weight >= 0 }
  claim are_carriers_of(members, wielders.keys(), result)
  claim are_empty(members, wielders.keys(), policy, result)

  var carriers = List<Carrier>()
  for at in 0..wielders.size {
    invariant are_carriers_of(members, wielders.keys()[..at], carriers)

    name = wielders.key_at(at)
    member = members.position(name) else never
    pair = policy.personal.get(name) else policy.everyone
    carriers.push(Carrier { member, room: Room.new(pair, members.value_at(member).weight) })
  }

  carriers
}

fn unplaced_shares(members: Members, routes: Routes) -> List<Share> {
  claim are_shares_of(members, routes, Blanks(), result)
    and every share in result { share.place is :unplaced }

  var shares = List<Share>()
  for at in 0..members.size {
    invariant shares.size == at and every done, share in shares {
      is_share_of(members.entry_list()[done], routes, Blanks(), share) and share.place is :unplaced
    }

    weight = members.value_at(at).weight
    if routes.get(members.key_at(at)) is some(route) and route.proxy is not none {
      shares.push(Share { weight, usual_seat: route.seat, usual_steps: route.steps })
    } else {
      shares.push(Share { weight, usual_seat: none, usual_steps: 0 })
    }
  }

  shares
}

// Makes the chair the blank members' usual wielder, and returns their positions.
fn appoint_chair(members: Members, blanks: Blanks, edit shares: List<Share>) -> List<Size> {
  proved require shares.size == members.size and every name, _ in blanks { members.has(name) }
  proved require every at, share in shares {
    if blanks.has(members.key_at(at)) { share.place is :unplaced }
  }

  claim shares.size == members.size and every at in result { at < shares.size }
  claim every at, share in shares {
    result.has(at) == blanks.has(members.key_at(at))
      and is_appointed(blanks.get(members.key_at(at)), (old shares)[at], share)
  }

  claim placement.give_the_same(old shares, shares)

  var positions = List<Size>()
  for name, chair in blanks {
    invariant every each, share in shares {
      key = members.key_at(each)
      positions.has(each) == (blanks.has(key) and not _rest.has(key))
        and is_appointed(
          if _rest.has(key) { none } else { blanks.get(key) },
          (old shares)[each],
          share,
        )
    }

    at = members.position(name) else never
    shares[at].usual_seat = chair
    positions.push(at)
  }

  positions
}

fn list_displaced(members: Members, take shares: List<Share>) -> Map<Text, Displacement> {
  proved require shares.size == members.size
  claim lists_displaced(members, old shares, result)
  claim result.keys() == members.keys().filter(name => result.has(name))

  spec given = shares
  var by_member = Map<Text, Displacement>()
  for at, share in take shares {
    invariant every name, _ in by_member { members.keys()[..at].has(name) }
    invariant every done in 0..at { is_listed(by_member, members.key_at(done), given[done]) }

    invariant by_member.keys()
      == members.keys()[..at].filter(name => is_displaced(members, given, name))

    usual_seat = share.usual_seat else continue
    detour: Detour? = match take share.place {
      :usual => continue
      :detour(found) => found
      :unplaced => none
    }

    by_member[members.key_at(at)] = Displacement { usual_seat, detour }
  }

  proof filter_same(
    members.keys(),
    name => is_displaced(members, given, name),
    name => by_member.has(name),
  )
  by_member
}
