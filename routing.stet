// Finds each person's shortest chain of proxies to someone who is active, for everyone in one pass.
// This module knows nothing of weights or topics. search.stet chooses a displaced member's chain by
// the same rules, and says why it's separate and what keeps the two in step.

must not panic  // For importers (CONTRIBUTING.md).

part terms/routing, proofs/routing

// Each person's proxies, best first.
pub type Proxies = Map<Text, List<Text>>

// For each person, those who name them as a proxy, as positions in the Proxies. A name can be long,
// so it mustn't be copied or hashed once for each of its owner's proxies.
type Delegators = Map<Text, List<Size>>

// The first step of a person's chain, and where the chain ends. The rest of it is the proxy's
// route. Someone who is active has no proxy, and is their own wielder. A seat is a wielder's
// position in the list of active people, since any number of routes may end at one long name.
pub data Route { proxy: Text?, seat: Size, steps: Size }

// Someone who can't reach an active person has no entry.
pub type Routes = Map<Text, Route>

// Searches backward from the active people, one step at a time. A loop or an absentee that leads to
// none of them is never visited, so neither needs any special treatment.
pub fn find_routes(proxies: Proxies, active: [Text]) -> Routes {
  claim are_best_routes(proxies, active, result)
  claim numbers_seats(active, result)
  claim is_shortest_first(result)
  claim terminates

  delegators = delegators_by_proxy(proxies)
  var routes = Routes()
  for at, name in active {
    invariant every each in active[..at] { routes.has(each) }
    invariant numbers_seats(active, routes)
    invariant every _, route in routes { route.proxy is none and route.steps == 0 }

    routes[name] = Route { proxy: none, seat: at, steps: 0 }
  }

  // These are the people whose chains have exactly `steps` steps, each listed once.
  var frontier = routes.keys(), steps: Size = 0

  // For each position in `proxies`, whether the search has come across that person.
  var is_met = List.filled(proxies.size, false)
  while not frontier.is_empty() {
    invariant is_linked(routes) and keeps_active(active, routes) and follows_rank(proxies, routes)
    invariant numbers_seats(active, routes)
    invariant every _, route in routes { route.steps <= steps }
    invariant is_level(routes, steps, frontier)
    invariant is_shortest_first(routes)
    invariant is_shortest_below(proxies, routes, steps)
    invariant have_routes(proxies, is_met, routes)
    invariant steps + frontier.size <= routes.size

    // The count only grows, and can't pass the largest Size.
    decreases Size.largest() - steps

    spec before = routes
    frontier = add_level(proxies, delegators, edit routes, edit is_met, frontier, steps)
    prove every name, route in routes {
      before.has(name)
        or (route.proxy is some(proxy) and before.has(proxy) and before[proxy].seat == route.seat)
    }

    steps += 1
  }

  routes
}

// Gives a route to everyone who has none yet and names someone on the frontier, and returns them.
fn add_level(
  proxies: Proxies,
  delegators: Delegators,
  edit routes: Routes,
  edit is_met: List<Bool>,
  frontier: [Text],
  steps: Size,
) -> List<Text> {
  proved require is_reverse(proxies, delegators) and have_routes(proxies, is_met, routes)
  proved require is_linked(routes) and follows_rank(proxies, routes)
  proved require every _, route in routes { route.steps <= steps }
  proved require is_level(routes, steps, frontier)
  proved require is_shortest_first(routes)
  proved require steps < routes.size
  claim is_linked(routes) and follows_rank(proxies, routes)
  claim adds_level(old routes, routes, steps + 1, result)
  claim is_shortest_first(routes)
  claim routes_delegators_of(proxies, delegators, routes, frontier)
  claim have_routes(proxies, is_met, routes)

  var reached = List<Text>()
  for proxy in frontier {
    positions = delegators.get(proxy) else continue
    for at, position in positions {
      invariant is_linked(routes) and follows_rank(proxies, routes)
      invariant adds_level(old routes, routes, steps + 1, reached)
      invariant have_routes(proxies, is_met, routes)
      invariant every done in positions[..at] { routes.has(proxies.key_at(done)) }

      // A new route goes at the end, and none before it is longer.
      invariant is_shortest_first(routes)

      if is_met[position] { continue }
      is_met[position] = true

      name = proxies.key_at(position)
      if routes.has(name) { continue }  // They're active.
      prove every entry in routes.entry_list() { entry.value.steps <= steps + 1 }
      spec before = routes.entry_list()
      routes[name] = best_route(proxies.value_at(position), routes, steps)
      prove identical(routes.entry_list()[..before.size], before) and routes.size == before.size + 1
      prove routes.entry_list()[before.size].value.steps == steps + 1
      reached.push(name)
    }
  }

  reached
}

fn delegators_by_proxy(proxies: Proxies) -> Delegators {
  claim is_reverse(proxies, result)

  var delegators = Delegators()
  for position in 0..proxies.size {
    invariant only_has_delegators(proxies, delegators)
    invariant every done in 0..position { is_listed(delegators, done, proxies.value_at(done)) }

    ranked = proxies.value_at(position)
    spec before = delegators
    for at, proxy in ranked {
      invariant only_has_delegators(proxies, delegators)
        and is_listed(delegators, position, ranked[..at])
      invariant every each, positions in before {
        every done in positions { delegators.has(each) and delegators[each].has(done) }
      }

      delegators.get_or_insert(proxy, []).push(position)
    }
  }

  delegators
}

// The route through the best-ranked proxy whose own chain has this many steps. That needn't be the
// proxy from whom the search arrived.
fn best_route(ranked: [Text], routes: Routes, steps: Size) -> Route {
  proved require any proxy in ranked { routes.has(proxy) and routes[proxy].steps == steps }
  proved require steps < routes.size
  claim result.steps == steps + 1 and leads_on(routes, result)
  claim is_best_ranked(ranked, routes, result)

  for proxy in ranked {
    if routes.get(proxy) is some(onward) and onward.steps == steps {
      return Route { proxy, seat: onward.seat, steps: steps + 1 }
    }
  }

  never
}

// The chain from this person to their wielder, or none if they have no route.
pub fn follow(routes: Routes, name: Str) -> List<Text>? {
  proved require is_linked(routes)
  claim (result is not none) == routes.has(name)
  claim if result is some(chain) { is_routed_chain(routes, name, chain) }
  claim terminates

  steps = try routes.get(name)?.steps
  var chain = List<Text>()
  chain.reserve_exact(steps + 1)
  chain.push(name)

  // The loop counts its steps, for importers (CONTRIBUTING.md).
  for step in 0..steps {
    invariant starts_routed_chain(routes, name, chain) and chain.size == step + 1

    proxy = routes[chain[step]].proxy else never
    chain.push(proxy)
  }

  chain
}
