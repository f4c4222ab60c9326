// Finds each person's shortest chain of proxies to someone who is active. This module knows nothing
// of weights or topics.

// Each person's proxies, best first.
pub type Proxies = Map<Text, List<Text>>

// The first step of a person's chain, and where the chain ends. The rest of it is the proxy's
// route. Someone who is active has no proxy, and is their own wielder.
pub data Route { proxy: Text?, wielder: Text, steps: Size }

// Someone who can't reach an active person has no entry.
pub type Routes = Map<Text, Route>

// Searches backward from the active people, one step at a time. A loop or an absentee that leads to
// none of them is never visited, so neither needs any special treatment.
pub fn find_routes(proxies: Proxies, active: [Text]) -> Routes {
  delegators = delegators_by_proxy(proxies)
  var routes = Routes()
  for name in active {
    routes[name] = Route { proxy: none, wielder: name, steps: 0 }
  }

  // These are the people whose chains have exactly `steps` steps, each listed once.
  var frontier = routes.keys(), steps: Size = 0
  while not frontier.is_empty() {
    var reached = List<Text>()
    for proxy in frontier {
      names = delegators.get(proxy) else continue
      for name in names {
        if routes.has(name) { continue }
        routes[name] = best_route(proxies[name], routes, steps)
        reached.push(name)
      }
    }

    frontier = reached
    steps += 1
  }

  routes
}

// For each person, those who name them as a proxy.
fn delegators_by_proxy(proxies: Proxies) -> Map<Text, List<Text>> {
  var delegators = Map<Text, List<Text>>()
  for name, ranked in proxies {
    for proxy in ranked { delegators.get_or_insert(proxy, []).push(name) }
  }

  delegators
}

// The route through the best-ranked proxy whose own chain has this many steps. That needn't be the
// proxy from whom the search arrived.
fn best_route(ranked: [Text], routes: Routes, steps: Size) -> Route {
  for proxy in ranked {
    if routes.get(proxy) is some(onward) and onward.steps == steps {
      return Route { proxy, wielder: onward.wielder, steps: steps + 1 }
    }
  }

  panic("the search only reaches someone from one of their proxies")
}

// The chain of someone who has a route, from them to their wielder.
pub fn follow(routes: Routes, name: Str) -> List<Text> {
  var chain: List<Text> = [name]
  while routes[chain[chain.size - 1]].proxy is some(proxy) { chain.push(proxy) }
  chain
}
