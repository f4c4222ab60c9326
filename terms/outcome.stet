// The definitions that an outcome's claims are written in.

part of outcome

// Every member has a usual chain, or is stranded.
pub spec fn is_member(vote: Outcome, name: Str) -> Bool {
  usual_seat(vote.allocation, name) is not none or vote.stranded.has(name)
}

// The name of this member's wielder.
pub spec fn wielder_of(vote: Outcome, name: Str) -> Text? {
  vote.wielded.keys().get(try seat_of(vote.allocation, name))
}

pub spec fn is_chain_of(vote: Outcome, name: Str, chain: [Text]) -> Bool {
  displaced = vote.allocation.displaced
  if displaced.by_member.has(name) {
    displaced.by_member[name].detour is some(detour) and spells(displaced.names, detour, chain)
  } else if vote.allocation.blanks.has(name) {
    chain.size == 2 and chain[0] == name and chain[1] == wielder_of(vote, name)
  } else {
    routing.is_routed_chain(vote.allocation.routes, name, chain)
  }
}

// Each total is just the weight of the members whom it's about.
pub spec fn has_exact_totals(members: Members, vote: Outcome) -> Bool {
  entries = members.entry_list()
  vote.unused == weight_reaching(entries, vote.allocation, none)
    and vote.displaced_unused == weight_without_room(entries, vote.allocation)
    and every seat, weight in vote.wielded.values() {
      weight == weight_reaching(entries, vote.allocation, seat)
    }
}

// The stranded are just the members whose weight goes to nobody, in the order of the members.
pub spec fn lists_stranded(members: Members, vote: Outcome) -> Bool {
  vote.stranded.keys() == members.keys().filter(name => seat_of(vote.allocation, name) is none)
    and every name: Text {
      vote.stranded.has(name) == (members.has(name) and seat_of(vote.allocation, name) is none)
    }
}
