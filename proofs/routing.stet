// A lemma about the chains that routes spell out.

part of routing

// There's only one way to follow the routes from a person.
pub proof fn routed_chain_is_unique(routes: Routes, name: Text, one: [Text], other: [Text]) {
  require is_routed_chain(routes, name, one), is_routed_chain(routes, name, other)
  claim one == other
  decreases one.size

  if one.size > 1 { routed_chain_is_unique(routes, one[1], one[1..], other[1..]) }
}
