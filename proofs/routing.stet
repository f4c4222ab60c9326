// Lemmas about the chains that routes spell out.

part of routing

// There's only one way to follow the routes from a person.
pub proof fn trail_is_unique(routes: Routes, name: Text, one: [Text], other: [Text]) {
  require is_trail(routes, name, one), is_trail(routes, name, other)
  claim one == other
  decreases one.size

  if one.size > 1 {
    prove one[1] == other[1]
    tail_is_trail(routes, name, one)
    tail_is_trail(routes, name, other)
    trail_is_unique(routes, one[1], one[1..], other[1..])
  }
}

pub proof fn tail_is_trail(routes: Routes, name: Text, chain: [Text]) {
  require is_trail(routes, name, chain), chain.size > 1
  claim is_trail(routes, chain[1], chain[1..])
}
