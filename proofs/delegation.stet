// The lemmas for `resolve` and `resolve_within`.

part of delegation

// The search's claims are about single steps. The first lemmas extend them to whole chains.

// A search over first choices reaches just the members who needn't fall back.
proof fn finds_who_falls_back(
  members: Members,
  topic: Str,
  active: [Text],
  proxies: Proxies,
  routes: Routes,
) {
  require are_first_choices(members, topic, proxies), are_best_routes(proxies, active, routes)
  claim every name, _ in members {
    routes.has(name) == has_first_choice_chain(members, topic, active, name)
  }

  prove every name, _ in routes { has_first_choice_chain(members, topic, active, name) } by {
    route_is_of_first_choices(members, topic, active, proxies, routes, name)
  }

  prove every chain: Chain {
    if is_first_choice_chain(members, topic, active, chain.names) { routes.has(chain.names[0]) }
  } by {
    first_choice_chain_is_found(members, topic, active, proxies, routes, chain.names)
  }
}

// A search over the applicable proxies misses no chain, and none of theirs is shorter.
proof fn covers_every_chain(
  members: Members,
  topic: Str,
  active: [Text],
  proxies: Proxies,
  routes: Routes,
) {
  require are_applicable(members, topic, active, proxies), are_best_routes(proxies, active, routes)
  claim every chain: Chain {
    if is_named_chain(members, topic, active, chain.names) { routes.has(chain.names[0]) }
  } by {
    named_chain_is_found(members, topic, active, proxies, routes, chain.names)
  }

  claim every chain: Chain {
    if is_applicable_chain(members, topic, active, chain.names) {
      routes.has(chain.names[0]) and routes[chain.names[0]].steps < chain.names.size
    }
  } by {
    no_chain_is_shorter(members, topic, active, proxies, routes, chain.names)
  }
}

// That search goes by rank, and so by the topic's proxies where only those apply.
proof fn best_routes_go_by_rank(
  members: Members,
  topic: Str,
  active: [Text],
  proxies: Proxies,
  vote: Outcome,
) {
  spec routes = vote.allocation.routes

  require are_applicable(members, topic, active, proxies), are_best_routes(proxies, active, routes)
  require vote.allocation.displaced.by_member.is_empty() and are_wielders(active, vote)

  claim go_by_rank_to_active(members, topic, active, vote)
  claim put_topic_first(members, topic, active, routes)

  prove every name, route in routes { wielder_of(vote, name) == vote.wielded.keys()[route.seat] }
  prove every chain: Chain {
    if is_first_choice_chain(members, topic, active, chain.names) { routes.has(chain.names[0]) }
  } by {
    first_choice_chain_is_found(members, topic, active, proxies, routes, chain.names)
  }
}

// A first-choice chain's start has a route, under any proxies that include the first choices.
proof fn first_choice_chain_is_found(
  members: Members,
  topic: Str,
  active: [Text],
  proxies: Proxies,
  routes: Routes,
  names: [Text],
) {
  require are_first_choices(members, topic, proxies)
    or are_applicable(members, topic, active, proxies)
  require are_best_routes(proxies, active, routes)
  require is_first_choice_chain(members, topic, active, names)
  claim routes.has(names[0])

  if names.size > 1 {
    first_choice_chain_is_found(members, topic, active, proxies, routes, names[1..])
    prove proxies.has(names[0]) and proxies[names[0]].has(names[1])
  }
}

// A route over first choices spells out a first-choice chain.
proof fn route_is_of_first_choices(
  members: Members,
  topic: Str,
  active: [Text],
  proxies: Proxies,
  routes: Routes,
  name: Text,
) {
  require are_first_choices(members, topic, proxies), are_best_routes(proxies, active, routes)
  require routes.has(name)
  claim has_first_choice_chain(members, topic, active, name)
  decreases routes[name].steps

  if routes[name].proxy is some(proxy) {
    route_is_of_first_choices(members, topic, active, proxies, routes, proxy)
    prove members.has(name) and first_choices_of(members[name], topic).has(proxy)
    prove every rest: Chain {
      if is_first_choice_chain(members, topic, active, rest.names) and rest.names[0] == proxy {
        has_first_choice_chain(members, topic, active, name)
      }
    } by {
      show_first_choice_chain(members, topic, active, Chain { names: [name] + rest.names })
    }
  } else {
    show_first_choice_chain(members, topic, active, Chain { names: [name] })
  }
}

proof fn show_first_choice_chain(members: Members, topic: Str, active: [Text], chain: Chain) {
  require is_first_choice_chain(members, topic, active, chain.names)
  claim has_first_choice_chain(members, topic, active, chain.names[0])
}

proof fn no_chain_is_shorter(
  members: Members,
  topic: Str,
  active: [Text],
  proxies: Proxies,
  routes: Routes,
  names: [Text],
) {
  require are_applicable(members, topic, active, proxies), are_best_routes(proxies, active, routes)
  require is_applicable_chain(members, topic, active, names)
  claim routes.has(names[0]) and routes[names[0]].steps < names.size

  if names.size > 1 {
    no_chain_is_shorter(members, topic, active, proxies, routes, names[1..])
    prove proxies.has(names[0]) and proxies[names[0]].has(names[1])
  }
}

// A member either has a first-choice chain, or may use any proxy that they named.
proof fn named_chain_is_found(
  members: Members,
  topic: Str,
  active: [Text],
  proxies: Proxies,
  routes: Routes,
  names: [Text],
) {
  require are_applicable(members, topic, active, proxies), are_best_routes(proxies, active, routes)
  require is_named_chain(members, topic, active, names)
  claim routes.has(names[0])

  if has_first_choice_chain(members, topic, active, names[0]) {
    prove every chain: Chain {
      if is_first_choice_chain(members, topic, active, chain.names) { routes.has(chain.names[0]) }
    } by {
      first_choice_chain_is_found(members, topic, active, proxies, routes, chain.names)
    }
  } else if names.size > 1 {
    named_chain_is_found(members, topic, active, proxies, routes, names[1..])
    prove proxies.has(names[0]) and proxies[names[0]].has(names[1])
  }
}

// The rest are about a whole result. They keep the proofs of both calls short, for importers
// (CONTRIBUTING.md).

proof fn tally_accounts_for_everyone(
  members: Members,
  active: [Text],
  wielders: Set<Text>,
  vote: Outcome,
) {
  spec routes = vote.allocation.routes

  require wielders.keys() == without_repeats(active) and vote.wielded.keys() == wielders.keys()
  require every name: Text { wielders.keys().has(name) == active.has(name) }
  require every name in active { members.has(name) }
  require routing.keeps_active(wielders.keys(), routes)
  require every name: Text {
    members.has(name) or not (routes.has(name) or vote.allocation.blanks.has(name))
  }

  require has_exact_totals(members, vote) and lists_stranded(members, vote)
  require every name, member in members {
    if wielders.has(name) { vote.wielded[name] >= member.weight }
  }

  claim accounts_for_everyone(members, active, vote)

  seats_have_names(vote)
  prove every name in active {
    routes.has(name) and routes[name].proxy is none and not vote.allocation.displaces(name)
  }

  prove keep_own_weight(members, active, vote)
  prove is_about_members(members, vote)
}

// A stranded member either was displaced and found no room, or reaches nobody at all.
proof fn stranded_lack_room(
  members: Members,
  topic: Str,
  active: [Text],
  vote: Outcome,
  policy: Policy,
) {
  require lists_stranded(members, vote)
    and misses_no_chain(members, topic, active, vote.allocation.routes)
  require every name: Text { vote.wielded.keys().has(name) == active.has(name) }
  require displacing.wastes_no_room(members, topic, vote.wielded.keys(), vote.allocation, policy)
  claim strands_only_for_lack_of_room(members, topic, active, vote, policy)
}

proof fn seats_have_names(vote: Outcome) {
  claim every name: Text {
    (wielder_of(vote, name) is none) == (allocation.seat_of(vote.allocation, name) is none)
  }
}
