// This file is only here for its proofs. The claims of `resolve` are about routes, which a caller
// never sees. The claims here are about what a caller does see. They have terms of their own, apart
// from `are_alike`, which the first one shares with the claims of `resolve`.

import ./allocation { seat_of, weight_reaching }
import ./delegation { Association, Limits, Member, MisspelledTopic, Outcome }
import ./displacing { is_direct_chain, names_positions, spells_direct_chain }
import ./limits { Policy }
import ./outcome { has_exact_totals, lists_stranded }
import ./repeats { distinct }
import ./routing { routed_chain_is_unique }
import ./topics

part proofs/chains, proofs/chair

// Calls `resolve_within` if there are limits, and `resolve` if not, so that a claim covers both.
fn either_call(
  club: Association,
  topic: Str,
  active: [Text],
  policy: Policy?,
  chair: Text? = none,
) -> Outcome {
  if policy is some(given) {
    club.resolve_within(topic, active, given.everyone, given.personal, chair)
  } else {
    club.resolve(topic, active, chair)
  }
}

// If I have a list for a topic, a vote under another spelling of it goes ahead only if some member
// uses that spelling too. And a vote on my own spelling is never refused as a slip.
pub proof fn no_slip_passes_over_my_list(
  club: Association,
  topic: Str,
  active: [Text],
  chair: Text?,
  name: Text,
  mine: Text,
) {
  require club.members.has(name) and club.members[name].by_topic.has(mine)
  claim if topics.are_alike(topic, mine) and club.resolve(topic, active, chair) returns _ {
    any _, member in club.members { member.by_topic.has(topic) }
  }

  claim if club.resolve(topic, active, chair) fails MisspelledTopic { .. } { topic != mine }
}

// Every member gets an answer, and nobody else does.
pub proof fn only_members_are_answered(
  club: Association,
  topic: Str,
  active: [Text],
  policy: Policy?,
  chair: Text?,
  name: Text,
) {
  claim if either_call(club, topic, active, policy, chair) returns vote {
    (vote.wielder(name) succeeds) == club.members.has(name)
      and (vote.chain(name) succeeds) == club.members.has(name)
      and (club.members.has(name)
        or not (vote.chains().has(name) or vote.stranded.has(name) or vote.displaced().has(name)))
  }

  // These make the proof quick.
  if either_call(club, topic, active, policy, chair) returns vote {
    prove club.members.has(name) == outcome.is_member(vote, name)
    if not club.members.has(name) {
      prove not vote.allocation.displaces(name)
      if vote.displaced() returns displaced { prove not displaced.keys().has(name) }
      if vote.chains() returns chains { prove not chains.has(name) }
    }
  }
}

// However I ask where my weight went, I get the same answer.
pub proof fn answers_agree(
  club: Association,
  topic: Str,
  active: [Text],
  policy: Policy?,
  chair: Text?,
  name: Text,
) {
  claim if either_call(club, topic, active, policy, chair) returns vote
      and vote.chain(name) returns chain {
    vote.wielder(name) == chain?.last()
      and vote.chains().get(name) == chain
      and vote.stranded.has(name) == (chain is none)
  }

  if either_call(club, topic, active, policy, chair) returns vote
      and not vote.allocation.displaces(name)
      and vote.chain(name) returns some(chain)
      and vote.chains() returns chains {
    routed_chain_is_unique(vote.allocation.routes, name, chain, chains[name])
  }
}

// If I act directly, my weight goes to nobody else.
pub proof fn acting_keeps_my_weight(
  club: Association,
  topic: Str,
  active: [Text],
  policy: Policy?,
  chair: Text?,
  name: Text,
) {
  claim if either_call(club, topic, active, policy, chair) returns vote and active.has(name) {
    vote.wielder(name) == name and vote.chain(name) == [name] and not vote.displaced().has(name)
  }

  // These make the proof quick.
  if either_call(club, topic, active, policy, chair) returns vote and active.has(name) {
    prove vote.allocation.routes.has(name) and vote.allocation.routes[name].proxy is none
    prove not vote.allocation.blanks.has(name) and not vote.allocation.displaces(name)
    if vote.displaced() returns displaced { prove not displaced.keys().has(name) }
  }
}

// My weight is only ever handed to someone whom its holder named, for this topic or in general. It
// meets nobody twice, and it stops at the first active person.
pub proof fn weight_only_goes_where_it_was_sent(
  club: Association,
  topic: Str,
  active: [Text],
  policy: Policy?,
  name: Text,
) {
  claim if either_call(club, topic, active, policy) returns vote
      and vote.chain(name) returns some(chain) {
    chain.first() == name and was_sent(club, topic, active, chain)
  }

  usual_chain_was_sent(club, topic, active, name)
  if policy is some(given) {
    limited_chain_was_sent(club, topic, active, given.everyone, given.personal, name)
  }
}

spec fn was_sent(club: Association, topic: Str, active: [Text], chain: [Text]) -> Bool {
  (every at in 1..chain.size {
    club.members.get(chain[at - 1]) is some(holder) and trusts(holder, topic, chain[at])
  })
    and (every at, each in chain { not chain[..at].has(each) })
    and every at, each in chain { active.has(each) == (at == chain.size - 1) }
}

spec fn trusts(member: Member, topic: Str, proxy: Text) -> Bool {
  member.general.has(proxy) or (member.by_topic.get(topic) is some(ranked) and ranked.has(proxy))
}

// Without limits, my proxy passes my weight on the same way as their own.
pub proof fn proxies_treat_all_weight_alike(
  club: Association,
  topic: Str,
  active: [Text],
  chair: Text?,
  name: Text,
) {
  claim if club.resolve(topic, active, chair) returns vote
      and vote.chain(name) returns some(chain)
      and chain.size > 1 {
    vote.chain(chain[1]) is some(onward) and onward == chain[1..]
  }

  if club.resolve(topic, active, chair) returns vote
      and vote.chain(name) returns some(chain)
      and chain.size > 1
      and vote.chain(chain[1]) returns some(onward) {
    routed_chain_is_unique(vote.allocation.routes, chain[1], onward, chain[1..])
  }
}

// Under limits, either I keep my usual chain, or I'm listed as displaced from my usual wielder.
pub proof fn nobody_is_moved_silently(
  club: Association,
  topic: Str,
  active: [Text],
  everyone: Limits,
  personal: Map<Text, Limits>,
  chair: Text?,
  name: Text,
) {
  claim if club.resolve_within(topic, active, everyone, personal, chair) returns vote
      and club.resolve(topic, active, chair) returns usual
      and club.members.has(name) {
    if vote.displaced().get(name) is some(wielder) {
      usual.wielder(name) == wielder
    } else {
      vote.chain(name) == usual.chain(name)
    }
  }

  // Someone who isn't displaced has the same route in both, and a route spells only one chain.
  if club.resolve_within(topic, active, everyone, personal, chair) returns vote
      and club.resolve(topic, active, chair) returns usual
      and not vote.allocation.displaces(name)
      and vote.chain(name) returns some(chain)
      and usual.chain(name) returns some(usual_chain) {
    routed_chain_is_unique(vote.allocation.routes, name, chain, usual_chain)
  }

  // These make the proof quick.
  if club.resolve_within(topic, active, everyone, personal, chair) returns vote
      and club.resolve(topic, active, chair) returns usual {
    prove vote.wielded.keys() == usual.wielded.keys()
    prove not usual.allocation.displaces(name)
    prove allocation.usual_seat(vote.allocation, name) == seat_of(usual.allocation, name)
    if vote.displaced() returns displaced {
      prove displaced.keys().has(name) == vote.allocation.displaces(name)
    }
  }
}

// The rest are about naming a chair. Each compares the result with the one that has no chair.

pub proof fn chair_gets_just_the_blanks(
  club: Association,
  topic: Str,
  active: [Text],
  chair: Text?,
  name: Text,
) {
  claim if club.resolve(topic, active, chair) returns vote
      and club.resolve(topic, active) returns plain
      and vote.chain(name) returns chain {
    if appoints(club, topic, active, chair, name) {
      chain is some(names) and names.size == 2 and names[0] == name and names[1] == chair
    } else {
      plain.chain(name) == chain
    }
  }

  claim if club.resolve(topic, active, chair) returns vote
      and club.resolve(topic, active) returns plain
      and vote.given_to_chair() returns minutes {
    minutes == club.members.keys().filter(each => appoints(club, topic, active, chair, each))
      and only_chair_gains(club, chair, minutes, plain.wielded, vote.wielded)
  }

  if club.resolve(topic, active, chair) returns vote and club.resolve(topic, active) returns plain {
    compare_chains(club, topic, active, chair, plain, vote, name)
    compare_totals(club, topic, active, chair, plain, vote)
    filter_same(
      club.members.keys(),
      each => appoints(club, topic, active, chair, each) and not vote.stranded.has(each),
      each => appoints(club, topic, active, chair, each),
    )
  }
}

pub proof fn chair_gets_just_the_blanks_under_limits(
  club: Association,
  topic: Str,
  active: [Text],
  everyone: Limits,
  personal: Map<Text, Limits>,
  chair: Text?,
  name: Text,
) {
  claim if club.resolve_within(topic, active, everyone, personal, chair) returns vote
      and club.resolve_within(topic, active, everyone, personal) returns plain
      and vote.chain(name) returns chain {
    if appoints(club, topic, active, chair, name) {
      if chain is some(names) { names.size == 2 and names[0] == name and names[1] == chair }
    } else {
      plain.chain(name) == chain
    }
  }

  claim if club.resolve_within(topic, active, everyone, personal, chair) returns vote
      and club.resolve_within(topic, active, everyone, personal) returns plain
      and vote.given_to_chair() returns minutes {
    minutes == club.members.keys()
        .filter(each => appoints(club, topic, active, chair, each) and not vote.stranded.has(each))
      and only_chair_gains(club, chair, minutes, plain.wielded, vote.wielded)
  }

  if club.resolve_within(topic, active, everyone, personal, chair) returns vote
      and club.resolve_within(topic, active, everyone, personal) returns plain {
    limits_ignore_chair(club, topic, active, everyone, personal, chair)
    compare_chains(club, topic, active, chair, plain, vote, name)
    compare_totals(club, topic, active, chair, plain, vote)
  }
}

// This member is blank, and the chair is active.
spec fn appoints(club: Association, topic: Str, active: [Text], chair: Text?, name: Text) -> Bool {
  chair is some(chair_name)
    and active.has(chair_name)
    and not active.has(name)
    and club.members.get(name) is some(member)
    and member.general.size == 0
    and (member.by_topic.get(topic)?.size else 0) == 0
}

// Nobody's total changes but the chair's, which grows by the weight of those in the minutes.
spec fn only_chair_gains(
  club: Association,
  chair: Text?,
  minutes: [Text],
  before: Map<Text, Int>,
  after: Map<Text, Int>,
) -> Bool {
  after.keys() == before.keys() and every at, name in after.keys() {
    after.values()[at]
      == before.values()[at] + if name == chair { weight_of(club, minutes) } else { 0 }
  }
}

spec fn weight_of(club: Association, names: [Text]) -> Int {
  names.sum(name => club.members.get(name)?.weight else 0)
}
