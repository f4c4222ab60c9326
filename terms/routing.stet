// The definitions that routing's claims are written in.

part of routing

// Any list of names, however long.
pub spec data Chain { names: List<Text> }

pub spec fn are_best_routes(proxies: Proxies, active: [Text], routes: Routes) -> Bool {
  is_linked(routes)
    and keeps_active(active, routes)
    and is_shortest(proxies, routes)
    and follows_rank(proxies, routes)
}

// Every route ends where it starts, or goes on to one that's a step shorter. So none can loop.
pub spec fn is_linked(routes: Routes) -> Bool {
  every _, route in routes {
    if route.proxy is none { route.steps == 0 } else { leads_on(routes, route) }
  }
}

spec fn leads_on(routes: Routes, route: Route) -> Bool {
  route.proxy is some(proxy)
    and routes.get(proxy) is some(onward)
    and route.seat == onward.seat
    and route.steps == onward.steps + 1
}

// Routes end at active people, and never pass through one.
pub spec fn keeps_active(active: [Text], routes: Routes) -> Bool {
  (every name in active { routes.has(name) and routes[name].proxy is none })
    and every name, route in routes { route.proxy is not none or active.has(name) }
}

// A route's seat is the position in this list of the person at its end.
pub spec fn numbers_seats(wielders: [Text], routes: Routes) -> Bool {
  every name, route in routes {
    route.seat < wielders.size and (route.proxy is not none or wielders[route.seat] == name)
  }
}

// Whoever names a proxy who has a route has one too, and it's at most a step longer.
pub spec fn is_shortest(proxies: Proxies, routes: Routes) -> Bool {
  every name, ranked in proxies {
    every proxy in ranked {
      if routes.has(proxy) {
        routes.has(name) and routes[name].steps <= routes[proxy].steps + 1
      }
    }
  }
}

pub spec fn follows_rank(proxies: Proxies, routes: Routes) -> Bool {
  every name, route in routes {
    route.proxy is none or (proxies.has(name) and is_best_ranked(proxies[name], routes, route))
  }
}

// The route's proxy is in the list, and nobody ranked higher offers a chain of the same length.
pub spec fn is_best_ranked(ranked: [Text], routes: Routes, route: Route) -> Bool {
  any rank in 0..ranked.size {
    route.proxy == ranked[rank] and every higher in 0..rank {
      if routes.has(ranked[higher]) { routes[ranked[higher]].steps + 1 != route.steps }
    }
  }
}

// No route is listed before a shorter one.
pub spec fn is_shortest_first(routes: Routes) -> Bool {
  entries = routes.entry_list()
  every at in 1..entries.size { entries[at - 1].value.steps <= entries[at].value.steps }
}

// The chain is what you get by following the routes from this person to the end.
pub spec fn is_routed_chain(routes: Routes, name: Str, chain: [Text]) -> Bool {
  starts_routed_chain(routes, name, chain) and chain.size == routes[name].steps + 1
}

spec fn starts_routed_chain(routes: Routes, name: Str, chain: [Text]) -> Bool {
  routes.has(name)
    and chain.size > 0
    and chain[0] == name
    and (every at, each in chain {
      routes.has(each)
        and routes[each].steps == routes[name].steps - at
        and routes[each].seat == routes[name].seat
    })
    and every at in 1..chain.size { routes[chain[at - 1]].proxy == chain[at] }
}

// The rest describe a search that's under way.

spec fn is_reverse(proxies: Proxies, delegators: Delegators) -> Bool {
  only_has_delegators(proxies, delegators)
    and every at in 0..proxies.size { is_listed(delegators, at, proxies.value_at(at)) }
}

spec fn only_has_delegators(proxies: Proxies, delegators: Delegators) -> Bool {
  every proxy, positions in delegators {
    every at in positions { at < proxies.size and proxies.value_at(at).has(proxy) }
  }
}

spec fn is_listed(delegators: Delegators, position: Size, ranked: [Text]) -> Bool {
  every proxy in ranked { delegators.has(proxy) and delegators[proxy].has(position) }
}

// Everyone whom the search has met has a route.
spec fn have_routes(proxies: Proxies, is_met: [Bool], routes: Routes) -> Bool {
  is_met.size == proxies.size and every at in 0..proxies.size {
    if is_met[at] { routes.has(proxies.key_at(at)) }
  }
}

// Like is_shortest, for the proxies whose routes have fewer steps than this.
spec fn is_shortest_below(proxies: Proxies, routes: Routes, steps: Int) -> Bool {
  every name, ranked in proxies {
    every proxy in ranked {
      if routes.has(proxy) and routes[proxy].steps < steps {
        routes.has(name) and routes[name].steps <= routes[proxy].steps + 1
      }
    }
  }
}

// These are just the people whose routes have this many steps.
spec fn is_level(routes: Routes, steps: Int, names: [Text]) -> Bool {
  (every name in names { routes.has(name) and routes[name].steps == steps })
    and every name, route in routes {
      if route.steps == steps { names.has(name) }
    }
}

// No route has changed, and these people have new ones, of this many steps.
spec fn adds_level(before: Routes, after: Routes, steps: Int, names: [Text]) -> Bool {
  is_level(after, steps, names)
    and after.size == before.size + names.size
    and (every name, route in before { after.has(name) and after[name] == route })
    and every name, route in after { before.has(name) or route.steps == steps }
}

// Everyone who names one of these people has a route.
spec fn routes_delegators_of(
  proxies: Proxies,
  delegators: Delegators,
  routes: Routes,
  names: [Text],
) -> Bool {
  every name in names {
    if delegators.get(name) is some(positions) {
      every at in positions { at < proxies.size and routes.has(proxies.key_at(at)) }
    }
  }
}
