// Applies limits to the usual routes. Placement goes by position, so this translates from names and
// back.

must not panic

import ./blank_forms { Blanks, is_blank }
import ./instructions { Member, Members, topic_proxies }
import ./limits { Limits, Policy, Room, pair_for }
import ./network { Choices, Path, are_choices_of, has_no_repeats, is_path, list_choices, reaches }
import ./outcome { Displacement, Displacements, seat_of, weight_reaching }
import ./placement { Detour, Carrier, Share, keep_usual, place }
import ./routing { Chain, Routes }
import ./chain_store { ChainStore }

part terms/displacing, proofs/displacing

pub fn find_displacements(
  members: Members,
  topic: Str,
  wielders: Set<Text>,
  routes: Routes,
  blanks: Blanks,
  policy: Policy,
) -> (Displacements, ChainStore) {
  proved require are_inputs(members, wielders.keys(), routes, blanks, policy)
  proved require every name, _ in blanks { is_blank(members, topic, wielders.keys(), name) }
  claim outcome.are_consistent(wielders.keys(), routes, blanks, result.0, members.keys())
  claim outcome.are_stored(result.0, result.1)
  claim result.0.keys() == members.keys().filter(name => result.0.has(name))
  claim ignores_chair(members, topic, wielders, routes, blanks, result.0, policy)
  claim has_direct_detours(members, topic, wielders.keys(), result.0)
  claim are_all_within(members, wielders.keys(), routes, blanks, result.0, policy)
  claim wastes_no_room(members, topic, wielders.keys(), routes, blanks, result.0, policy)
  claim fills_chair(members, wielders.keys(), routes, blanks, result.0, policy)
  claim if are_all_within(members, wielders.keys(), routes, blanks, Displacements(), policy) {
    result.0.is_empty()
  }

  spec empty = empty_carriers(members, wielders, policy)
  spec unplaced = unplaced_shares(members, routes)
  proof loose_limits_fit(members, wielders, routes, blanks, policy, empty, empty, unplaced)
  var (carriers, shares, store) = place_routed(members, topic, wielders, routes, policy)

  // The blank members come after even the displaced, so that they take nobody else's room.
  blank_members = appoint_chair(members, blanks, edit shares)
  proof loose_limits_fit(members, wielders, routes, blanks, policy, empty, carriers, shares)
  keep_usual(blank_members, edit carriers, edit shares)
  spec placed = shares
  displacements = list_displaced(members, shares)

  proof stored_chains_are_listed(members, placed, displacements, store)
  spec choices = list_choices(members, topic, wielders)
  proof detours_are_sound(
    members, topic, wielders, routes, blanks, displacements, choices, carriers, placed,
  )
  proof rooms_match_limits(
    members,
    wielders.keys(),
    routes,
    blanks,
    displacements,
    policy,
    empty,
    carriers,
    placed,
  )
  proof chair_is_filled(members, wielders, routes, blanks, displacements, policy, carriers, placed)
  proof no_room_is_wasted(
    members, topic, wielders, routes, blanks, displacements, policy, choices, carriers, placed,
  )
  (displacements, store)
}

// Places the members who have routes. This knows nothing of a chair.
fn place_routed(
  members: Members,
  topic: Str,
  wielders: Set<Text>,
  routes: Routes,
  policy: Policy,
) -> (List<Carrier>, List<Share>, ChainStore) {
  proved require are_inputs(members, wielders.keys(), routes, Blanks(), policy)

  var carriers = empty_carriers(members, wielders, policy)
  var shares = unplaced_shares(members, routes)
  store = place(list_choices(members, topic, wielders), edit carriers, edit shares)
  (carriers, shares, store)
}

fn empty_carriers(members: Members, wielders: Set<Text>, policy: Policy) -> List<Carrier> {
  proved require limits.are_valid(members, policy)
  proved require every name in wielders.keys() { members.has(name) and members[name].weight >= 0 }
  claim are_carriers_of(members, wielders.keys(), result)
  claim are_empty(members, wielders.keys(), policy, result)

  var carriers = List<Carrier>()
  for at in 0..wielders.size {
    invariant are_carriers_of(members, wielders.keys()[..at], carriers)

    name = wielders.key_at(at)
    member = members.position(name) else never
    pair = policy.personal.get(name) else policy.everyone
    carriers.push(Carrier { member, room: Room.new(pair, members.value_at(member).weight) })
  }

  carriers
}

fn unplaced_shares(members: Members, routes: Routes) -> List<Share> {
  claim are_shares_of(members, routes, Blanks(), result)
    and every share in result { share.place is :unplaced }

  var shares = List<Share>()
  for at in 0..members.size {
    invariant shares.size == at and every done, share in shares {
      is_share_of(members.entry_list()[done], routes, Blanks(), share) and share.place is :unplaced
    }

    weight = members.value_at(at).weight
    if routes.get(members.key_at(at)) is some(route) and route.proxy is not none {
      shares.push(Share { weight, usual_seat: route.seat, usual_steps: route.steps })
    } else {
      shares.push(Share { weight, usual_seat: none, usual_steps: 0 })
    }
  }

  shares
}

// Makes the chair the blank members' usual wielder, and returns their positions.
fn appoint_chair(members: Members, blanks: Blanks, edit shares: List<Share>) -> List<Size> {
  proved require shares.size == members.size and every name, _ in blanks { members.has(name) }
  proved require every at, share in shares {
    if blanks.has(members.key_at(at)) { share.place is :unplaced }
  }

  claim shares.size == members.size and every at in result { at < shares.size }
  claim every at, share in shares {
    result.has(at) == blanks.has(members.key_at(at))
      and is_appointed(blanks.get(members.key_at(at)), (old shares)[at], share)
  }

  claim placement.give_the_same(old shares, shares)

  var positions = List<Size>()
  for name, chair in blanks {
    invariant every each, share in shares {
      key = members.key_at(each)
      positions.has(each) == (blanks.has(key) and not _rest.has(key))
        and is_appointed(
          if _rest.has(key) { none } else { blanks.get(key) },
          (old shares)[each],
          share,
        )
    }

    at = members.position(name) else never
    shares[at].usual_seat = chair
    positions.push(at)
  }

  positions
}

fn list_displaced(members: Members, take shares: List<Share>) -> Displacements {
  proved require shares.size == members.size
  claim lists_displaced(members, old shares, result)
  claim result.keys() == members.keys().filter(name => result.has(name))

  spec given = shares
  var displacements = Displacements()
  for at, share in take shares {
    invariant every name, _ in displacements { members.keys()[..at].has(name) }
    invariant every done in 0..at { is_listed(displacements, members.key_at(done), given[done]) }

    invariant displacements.keys()
      == members.keys()[..at].filter(name => is_displaced(members, given, name))

    usual_seat = share.usual_seat else continue
    detour: Detour? = match take share.place {
      :usual => continue
      :detour(found) => found
      :unplaced => none
    }

    displacements[members.key_at(at)] = Displacement { usual_seat, detour }
  }

  proof filter_same(
    members.keys(),
    name => is_displaced(members, given, name),
    name => displacements.has(name),
  )
  displacements
}
