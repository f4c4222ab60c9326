// Works out who wields each member's weight, when members delegate by topic to ranked proxies.

pub module

must not panic
must terminate

import ./allocation { Allocation, have_same_usual_chains }
import ./blank_forms { are_blanks_of, find_blanks }
import ./displacing {
  are_all_within, fills_chair, find_displacements, has_direct_detours, ignores_chair,
  is_direct_chain, lists_displaced_in_order, names_positions, wielder_has_room,
}
import ./instructions {
  Members, all_choices, first_choices, has_named, names_only, first_choices_of, topic_proxies,
  total_weight, unknown_proxy,
}
import ./limits { Policy, check_limits }
import ./repeats { distinct, without_repeats }
import ./outcome { has_exact_totals, lists_stranded, tally, wielder_of }
import ./routing { Chain, Proxies, Routes, are_best_routes, find_routes, is_best_ranked }
import ./topics { are_known_topics, check_topic, is_misspelled, is_slip_for, known_topics }

part terms/delegation, proofs/delegation

pub type Limits = limits.Limits
pub type Member = instructions.Member
pub type MisspelledTopic = topics.MisspelledTopic
pub type NegativeLimit = limits.NegativeLimit
pub type Outcome = outcome.Outcome
pub type UnknownMember = instructions.UnknownMember

// Why a list of members was refused.
pub type Problem =
  | duplicate_member(Text)
  | negative_weight(Text)
  | total_too_large
  | unknown_proxy(UnknownProxy)

pub data UnknownProxy { member: Text, proxy: Text }

Problem is Shown {
  fn text(self) -> Text {
    match self {
      :duplicate_member(name) => "two members are named {name}"
      :negative_weight(name) => "{name} has a negative weight"
      :total_too_large => "the weights add up to more than {Int.max_value()}"
      :unknown_proxy(unknown) => "{unknown.member}'s proxy {unknown.proxy} isn't a member"
    }
  }
}

// Members whose weights and instructions have been checked, in the order that they were given.
pub type Association {
  pub readonly members: Map<Text, Member>,
  pub readonly total: Int,
  // These are gathered once, so that a vote needn't read every member's lists for other topics.
  topics: Set<Text>,
}
  claim every _, member in @members { member.weight >= 0 }
  claim @total == total_weight(@members)
  claim are_known_topics(@members, @topics)

pub Association is Equal

pub fn Association.new(members: [Member]) -> Association fails Problem {
  spec names = members.map(member => member.name)

  claim terminates
  claim never panics

  // Just the lists that have none of the four problems are accepted.
  claim succeeds
    == ((every at, name in names { not names[..at].has(name) })
      and (every member in members { member.weight >= 0 and names_only(member, names) })
      and members.sum(member => member.weight) <= Int.max_value())

  // A refusal reports a problem that's really there, and blames the right member.
  claim if fails :duplicate_member(name) {
    any at, each in names { each == name and names[..at].has(name) }
  }

  claim if fails :negative_weight(name) {
    any member in members { member.name == name and member.weight < 0 }
  }

  // A negative weight that's further down the list doesn't make up for the ones before it.
  claim if fails :total_too_large {
    members.sum(member => max(member.weight, 0)) > Int.max_value()
  }

  claim if fails :unknown_proxy(unknown) {
    not names.has(unknown.proxy) and any member in members {
      member.name == unknown.member and has_named(member, unknown.proxy)
    }
  }

  // Every member is kept as they were given.
  claim if succeeds {
    result.members.keys() == names and identical(result.members.values(), members)
  }

  claim if succeeds { result.total == members.sum(member => member.weight) }

  var by_name = Members(), total = 0
  for at, member in members {
    invariant by_name.keys() == names[..at] and identical(by_name.values(), members[..at])
    invariant every each in members[..at] { each.weight >= 0 }

    if by_name.has(member.name) { fail :duplicate_member(member.name) }
    if member.weight < 0 { fail :negative_weight(member.name) }
    total = total.checked_add(member.weight) else fail :total_too_large
    by_name[member.name] = member
  }

  // A misspelled proxy would look like an absentee, and the weight would quietly go elsewhere.
  for member in members {
    if unknown_proxy(member, by_name) is some(proxy) {
      fail :unknown_proxy(UnknownProxy { member: member.name, proxy })
    }
  }

  Association { topics: known_topics(by_name), members: by_name, total }
}

// Works out who wields each member's weight on a topic, when the members in `active` act directly.
// An active chair gets the weight of the absent members who have no topic or general proxies.
pub fn Association.resolve(self, topic: Str, active: [Text], chair: Text? = none) -> Outcome
    fails UnknownMember | MisspelledTopic {
  claim fails
    == (active.any(name => not @members.has(name))
      or is_outsider(@members, chair)
      or is_misspelled(@members, topic))
  claim if fails UnknownMember { name } {
    (active.has(name) or chair == name) and not @members.has(name)
  }

  claim if fails MisspelledTopic { topic: asked, known } {
    asked == topic and is_slip_for(@members, topic, known)
  }

  claim terminates
  claim never panics

  // The weight wielded and the weight unused add up to the total.
  claim if succeeds { result.wielded.values().sum() + result.unused == @total }
  claim if succeeds { accounts_for_everyone(@members, active, result) }

  // Without limits, everyone keeps their usual chain.
  claim if succeeds {
    result.allocation.displaced.by_member.is_empty() and result.displaced_unused == 0
  }

  // The routes don't depend on the chair.
  claim if succeeds {
    identical(
      result.allocation.routes,
      find_routes(@applicable(topic, active), distinct(active).keys()),
    )
  }

  // Just the blank members go to the chair without a route, and only if the chair is active.
  claim if succeeds {
    blanks = result.allocation.blanks
    are_blanks_of(@members, topic, result.wielded.keys(), chair, blanks)
      and blanks.keys() == @members.keys().filter(name => blanks.has(name))
  }

  // The routes are those of "How a chain is chosen", in README.md.
  claim if succeeds {
    misses_no_chain(@members, topic, active, result.allocation.routes)
      and are_shortest(@members, topic, active, result.allocation.routes)
      and go_by_rank_to_active(@members, topic, active, result)
      and put_topic_first(@members, topic, active, result.allocation.routes)
  }

  if active.first_where(name => not @members.has(name)) is some(name) {
    fail UnknownMember { name }
  }

  if chair is some(name) and not @members.has(name) { fail UnknownMember { name } }
  check_topic(@topics, topic)

  proxies = @applicable(topic, active)
  wielders = distinct(active)
  routes = find_routes(proxies, wielders.keys())
  proof covers_every_chain(@members, topic, active, proxies, routes)
  blanks = find_blanks(@members, topic, wielders, chair)
  vote = tally(@members, wielders, Allocation { routes, blanks })
  proof tally_accounts_for_everyone(@members, active, wielders, vote)
  proof allocation.none_lacks_room(@members.entry_list(), vote.allocation)
  proof best_routes_go_by_rank(@members, topic, active, proxies, vote)
  vote
}

// Like `resolve`, with limits on what each active person may carry. A member's personal pair
// replaces the one for everyone. Blank members get only the room that the others leave the chair.
pub fn Association.resolve_within(
  self,
  topic: Str,
  active: [Text],
  everyone: Limits,
  personal: Map<Text, Limits> = Map(),
  chair: Text? = none,
) -> Outcome fails UnknownMember | MisspelledTopic | NegativeLimit {
  spec policy = Policy { everyone, personal }

  claim succeeds
    == (limits.are_valid(@members, policy)
      and not is_outsider(@members, chair)
      and not is_misspelled(@members, topic)
      and every name in active { @members.has(name) })
  claim if fails UnknownMember { name } {
    (active.has(name) or personal.has(name) or chair == name) and not @members.has(name)
  }

  claim if fails MisspelledTopic { topic: asked, known } {
    asked == topic and is_slip_for(@members, topic, known)
  }

  claim if fails NegativeLimit { member } { limits.is_to_blame(policy, member) }
  claim terminates
  claim never panics

  // The weight wielded and the weight unused add up to the total.
  claim if succeeds { result.wielded.values().sum() + result.unused == @total }
  claim if succeeds { accounts_for_everyone(@members, active, result) }

  // Nobody is given weight that leaves them over a limit.
  claim if succeeds {
    are_all_within(@members, result.wielded.keys(), result.allocation, policy)
  }

  // Nobody is stranded while someone whom they can reach has room for them. For a blank member,
  // that's the chair.
  claim if succeeds {
    strands_only_for_lack_of_room(@members, topic, active, result, policy)
      and fills_chair(@members, result.wielded.keys(), result.allocation, policy)
  }

  // Limits that nobody would exceed change nothing.
  claim if succeeds
      and @resolve(topic, active, chair) returns usual
      and are_all_within(@members, usual.wielded.keys(), usual.allocation, policy) {
    identical(result, usual)
  }

  // Whoever isn't displaced keeps their usual chain.
  claim if succeeds {
    @resolve(topic, active, chair) returns usual
      and have_same_usual_chains(result.allocation, usual.allocation)
  }

  // Apart from the blank members, who is displaced and where they go doesn't depend on the chair.
  claim if succeeds {
    ignores_chair(@members, topic, distinct(active), result.allocation, policy)
  }

  // Only members are displaced, and they're listed in their order.
  claim if succeeds { lists_displaced_in_order(@members, result.allocation) }

  // On a detour, everyone named the next, nobody appears twice, and only the last is active.
  claim if succeeds {
    names_positions(@members, result.allocation)
      and has_direct_detours(@members, topic, result.wielded.keys(), result.allocation)
  }

  given = Policy { everyone, personal }
  check_limits(@members, given)
  usual = @resolve(topic, active, chair)
  wielders = distinct(active)
  prove wielders.keys() == usual.wielded.keys()
  prove every name, seat in usual.allocation.blanks {
    @members.has(name) and not usual.allocation.routes.has(name) and seat < wielders.size
  }

  prove routing.keeps_active(wielders.keys(), usual.allocation.routes)

  found = find_displacements(@members, topic, wielders, usual.allocation, given)
  spec after = usual.allocation.with_displaced(found)
  vote = if take found is some(displaced) {
    tally(@members, wielders, Allocation { ..usual.allocation, displaced })
  } else {
    usual
  }

  prove identical(vote.allocation, after)
  proof tally_accounts_for_everyone(@members, active, wielders, vote)
  proof stranded_lack_room(@members, topic, active, vote, given)
  vote
}

// The proxies that apply to each member. Those are their first choices, unless no chain of first
// choices leads from them to an active person.
fn Association.applicable(self, topic: Str, active: [Text]) -> Proxies {
  claim are_applicable(@members, topic, active, result)

  var proxies = Proxies()
  for name, member in @members { proxies[name] = first_choices(member, topic) }

  first_routes = find_routes(proxies, active)
  proof finds_who_falls_back(@members, topic, active, proxies, first_routes)
  for name, member in @members {
    if not first_routes.has(name) { proxies[name] = all_choices(member, topic) }
  }

  proxies
}
