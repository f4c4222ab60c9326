// The lemmas that follow a chain back to the instructions: first a usual one, and then a detour.

part of proved

proof fn usual_chain_was_sent(club: Association, topic: Str, active: [Text], name: Text) {
  claim if club.resolve(topic, active) returns vote and vote.chain(name) returns some(chain) {
    chain.first() == name and was_sent(club, topic, active, chain)
  }

  if club.resolve(topic, active) returns vote {
    prove every each, route in vote.allocation.routes {
      if route.proxy is some(proxy) {
        club.members.has(each) and trusts(club.members[each], topic, proxy)
      }
    }
  }
}

proof fn limited_chain_was_sent(
  club: Association,
  topic: Str,
  active: [Text],
  everyone: Limits,
  personal: Map<Text, Limits>,
  name: Text,
) {
  claim if club.resolve_within(topic, active, everyone, personal) returns vote
      and vote.chain(name) returns some(chain) {
    chain.first() == name and was_sent(club, topic, active, chain)
  }

  if club.resolve_within(topic, active, everyone, personal) returns vote
      and vote.chain(name) returns some(chain) {
    if vote.allocation.displaced.by_member.get(name)?.detour is some(detour) {
      spells_direct_chain(club.members, topic, vote.wielded.keys(), detour.chain, chain)
      direct_chain_is_trusted(club, topic, vote.wielded.keys(), chain)
    } else {
      nobody_is_moved_silently(club, topic, active, everyone, personal, none, name)
      usual_chain_was_sent(club, topic, active, name)
    }
  }
}

proof fn direct_chain_is_trusted(club: Association, topic: Str, active: [Text], chain: [Text]) {
  require is_direct_chain(club.members, topic, active, chain)
  claim every at in 1..chain.size {
    club.members.get(chain[at - 1]) is some(holder) and trusts(holder, topic, chain[at])
  }

  claim every at, each in chain { active.has(each) == (at == chain.size - 1) }
}
