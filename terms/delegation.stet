// The definitions that the claims of `resolve` and `resolve_within` are written in. None of them
// depends on a search.

part of delegation

spec fn is_outsider(members: Members, chair: Text?) -> Bool {
  chair is some(name) and not members.has(name)
}

// What every result promises, with or without limits.
spec fn accounts_for_everyone(members: Members, active: [Text], vote: Outcome) -> Bool {
  has_exact_totals(members, vote)
    and lists_stranded(members, vote)
    and is_about_members(members, vote)
    and are_wielders(active, vote)
    and keep_own_weight(members, active, vote)
}

// The outcome knows just the members, and the stranded are those who have no wielder.
spec fn is_about_members(members: Members, vote: Outcome) -> Bool {
  every name: Text {
    outcome.is_member(vote, name) == members.has(name)
      and vote.stranded.has(name) == (members.has(name) and wielder_of(vote, name) is none)
  }
}

// Just the active people carry weight, and they're listed in the order of `active`.
spec fn are_wielders(active: [Text], vote: Outcome) -> Bool {
  vote.wielded.keys() == without_repeats(active)
    and every name in vote.wielded.keys() { active.has(name) }
}

// Whoever acts directly keeps their own weight.
spec fn keep_own_weight(members: Members, active: [Text], vote: Outcome) -> Bool {
  every name in active {
    wielder_of(vote, name) == name
      and members.has(name)
      and vote.wielded.has(name)
      and vote.wielded[name] >= members[name].weight
  }
}

// A member has a route if any chain of topic or general proxies reaches an active person.
spec fn misses_no_chain(members: Members, topic: Str, active: [Text], routes: Routes) -> Bool {
  every chain: Chain {
    if is_named_chain(members, topic, active, chain.names) { routes.has(chain.names[0]) }
  }
}

// No chain of applicable proxies is shorter than a member's route.
spec fn are_shortest(members: Members, topic: Str, active: [Text], routes: Routes) -> Bool {
  every chain: Chain {
    if is_applicable_chain(members, topic, active, chain.names) {
      routes.get(chain.names[0]) is some(route) and route.steps <= chain.names.size - 1
    }
  }
}

// A route ends at an active person. It goes by an applicable proxy, and rank breaks a tie.
spec fn go_by_rank_to_active(members: Members, topic: Str, active: [Text], vote: Outcome) -> Bool {
  routes = vote.allocation.routes
  every name, route in routes {
    wielder_of(vote, name) is some(wielder)
      and active.has(wielder)
      and (route.proxy is none
        or is_best_ranked(applicable_to(members, topic, active, name), routes, route))
  }
}

// Nobody's topic proxies are passed over while first choices lead from one to an active person.
spec fn put_topic_first(members: Members, topic: Str, active: [Text], routes: Routes) -> Bool {
  every name, member in members {
    if topic_proxies(member, topic).size > 0
        and has_first_choice_chain(members, topic, active, name)
        and not active.has(name) {
      routes.get(name)?.proxy is some(proxy) and topic_proxies(member, topic).has(proxy)
    }
  }
}

// No chain leads from a stranded member to someone who still has room for them.
spec fn strands_only_for_lack_of_room(
  members: Members,
  topic: Str,
  active: [Text],
  vote: Outcome,
  policy: Policy,
) -> Bool {
  every chain: Chain {
    if is_direct_chain(members, topic, active, chain.names) and vote.stranded.has(chain.names[0]) {
      not wielder_has_room(members, vote.wielded.keys(), vote.allocation, policy, chain.names)
    }
  }
}

spec fn ends_at_active(active: [Text], names: [Text]) -> Bool {
  names.size > 0 and active.has(names[names.size - 1])
}

// Each member names the next, for this topic or in general, and the last is active.
spec fn is_named_chain(members: Members, topic: Str, active: [Text], names: [Text]) -> Bool {
  ends_at_active(active, names) and every at in 1..names.size {
    members.get(names[at - 1]) is some(member)
      and (topic_proxies(member, topic).has(names[at]) or member.general.has(names[at]))
  }
}

// The same, where each step is a first choice.
spec fn is_first_choice_chain(members: Members, topic: Str, active: [Text], names: [Text]) -> Bool {
  ends_at_active(active, names) and every at in 1..names.size {
    members.get(names[at - 1]) is some(member) and first_choices_of(member, topic).has(names[at])
  }
}

spec fn has_first_choice_chain(members: Members, topic: Str, active: [Text], name: Text) -> Bool {
  any chain: Chain {
    is_first_choice_chain(members, topic, active, chain.names) and chain.names[0] == name
  }
}

// The proxies that apply to a member, best first.
spec fn applicable_to(members: Members, topic: Str, active: [Text], name: Text) -> [Text] {
  member = members.get(name) else return []
  if has_first_choice_chain(members, topic, active, name) {
    first_choices_of(member, topic)
  } else {
    topic_proxies(member, topic) + member.general
  }
}

spec fn is_applicable_chain(members: Members, topic: Str, active: [Text], names: [Text]) -> Bool {
  ends_at_active(active, names) and every at in 1..names.size {
    applicable_to(members, topic, active, names[at - 1]).has(names[at])
  }
}

spec fn are_first_choices(members: Members, topic: Str, proxies: Proxies) -> Bool {
  (every name, _ in proxies { members.has(name) }) and every name, member in members {
    proxies.has(name) and proxies[name] == first_choices_of(member, topic)
  }
}

spec fn are_applicable(members: Members, topic: Str, active: [Text], proxies: Proxies) -> Bool {
  (every name, _ in proxies { members.has(name) }) and every name, _ in members {
    proxies.has(name) and proxies[name] == applicable_to(members, topic, active, name)
  }
}
