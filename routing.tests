fn via(proxy: Str, seat: Size, steps: Size) -> Route { Route { proxy, seat, steps } }

test "someone who is active doesn't use their proxies" {
  routes = find_routes(Map.of_pairs([("Ann", ["Bo"])]), ["Bo", "Ann"])
  expect routes["Ann"] == Route { proxy: none, seat: 1, steps: 0 }
}

test "a proxy who is absent passes it on" {
  routes = find_routes(Map.of_pairs([("Ann", ["Bo"]), ("Bo", ["Cy"])]), ["Cy"])
  expect routes["Ann"] == via("Bo", seat: 0, steps: 2)
    and routes["Bo"] == via("Cy", seat: 0, steps: 1)
}

test "a shorter chain beats a better rank" {
  routes = find_routes(Map.of_pairs([("Ann", ["Bo", "Di"]), ("Bo", ["Cy"])]), ["Cy", "Di"])
  expect routes["Ann"] == via("Di", seat: 1, steps: 1)
}

test "rank breaks a tie, whichever proxy the search meets first" {
  proxies: Proxies = Map.of_pairs([("Ann", ["Bo", "Cy"]), ("Bo", ["Di"]), ("Cy", ["Ed"])])
  expect find_routes(proxies, ["Di", "Ed"])["Ann"] == via("Bo", seat: 0, steps: 2)
  expect find_routes(proxies, ["Ed", "Di"])["Ann"] == via("Bo", seat: 1, steps: 2)
}

test "a loop is left by its way out" {
  routes = find_routes(Map.of_pairs([("Ann", ["Ann", "Bo"]), ("Bo", ["Ann", "Cy"])]), ["Cy"])
  expect routes["Ann"] == via("Bo", seat: 0, steps: 2)
}

test "a closed loop and a dead end have no routes" {
  proxies: Proxies = Map.of_pairs([("Ann", ["Bo"]), ("Bo", ["Ann"]), ("Cy", ["Di"])])
  expect find_routes(proxies, ["Ed"]).keys() == ["Ed"]
  expect find_routes(proxies, []).is_empty()
}
