// The definitions that an outcome's claims are written in.

part of outcome

// Only someone who delegates is displaced, and a detour leads from them to its wielder. A blank
// member has neither a route nor a detour.
pub spec fn are_consistent(
  wielders: [Text],
  routes: Routes,
  blanks: Blanks,
  displacements: Displacements,
  names: [Text],
) -> Bool {
  (every name, seat in blanks { not routes.has(name) and seat < wielders.size })
    and every name, displacement in displacements {
      if blanks.has(name) {
        blanks[name] == displacement.usual_seat and displacement.detour is none
      } else {
        leaves_route(wielders, routes, names, name, displacement)
      }
    }
}

pub spec fn are_stored(displacements: Displacements, store: ChainStore) -> Bool {
  every _, displacement in displacements {
    if displacement.detour is some(detour) { placement.is_stored(detour, store) }
  }
}

spec fn leaves_route(
  wielders: [Text],
  routes: Routes,
  names: [Text],
  name: Text,
  displacement: Displacement,
) -> Bool {
  routes.has(name)
    and routes[name].proxy is not none
    and routes[name].seat == displacement.usual_seat
    and if displacement.detour is some(detour) {
      detour.chain.size > 0
        and detour.seat < wielders.size
        and (every member in detour.chain { member < names.size })
        and names[detour.chain[0]] == name
        and names[detour.chain[detour.chain.size - 1]] == wielders[detour.seat]
    }
}

// Without limits, a member's weight goes where their route ends, or to the chair if they're blank.
pub spec fn usual_seat(routes: Routes, blanks: Blanks, name: Str) -> Int? {
  if routes.has(name) { routes[name].seat } else { blanks.get(name) }
}

// A displaced member's weight goes where their detour ends.
pub spec fn seat_of(
  routes: Routes,
  blanks: Blanks,
  displacements: Displacements,
  name: Str,
) -> Int? {
  if displacements.has(name) {
    displacements[name].detour?.seat
  } else {
    usual_seat(routes, blanks, name)
  }
}

pub spec fn is_chain_of(vote: Outcome, name: Str, chain: [Text]) -> Bool {
  if vote.displacements.has(name) {
    vote.displacements[name].detour is some(detour)
      and chain.size == detour.chain.size
      and every at, member in detour.chain { vote.names.get(member) == chain[at] }
  } else if vote.blanks.has(name) {
    chain.size == 2 and chain[0] == name and chain[1] == wielder_of(vote, name)
  } else {
    routing.is_routed_chain(vote.routes, name, chain)
  }
}

// The name of this member's wielder.
pub spec fn wielder_of(vote: Outcome, name: Str) -> Text? {
  seat = try seat_of(vote.routes, vote.blanks, vote.displacements, name)
  vote.wielded.keys().get(seat)
}

// The weight of the members whose weight goes to this seat, or for none, to nobody.
pub spec fn weight_reaching(
  members: [MapEntry<Text, Member>],
  routes: Routes,
  blanks: Blanks,
  displacements: Displacements,
  seat: Int?,
) -> Int {
  members.sum(entry => if seat_of(routes, blanks, displacements, entry.key) == seat {
    entry.value.weight
  } else {
    0
  })
}

// The weight of the displaced members who have no detour.
pub spec fn weight_without_room(
  members: [MapEntry<Text, Member>],
  displacements: Displacements,
) -> Int {
  members.sum(entry => if displacements.has(entry.key) and displacements[entry.key].detour is none {
    entry.value.weight
  } else {
    0
  })
}
