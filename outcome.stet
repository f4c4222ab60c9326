// Where the members' weight ends up, and how it gets there.

import ./instructions { Member, Members, total_weight }
import ./routing { Routes, follow }

// Who wields the members' weight on one topic.
pub type Outcome {
  // The weight that each active person carries, including their own, in the order they were given.
  pub readonly wielded: Map<Text, Int>,
  // The weight that reaches nobody.
  pub readonly unused: Int,
  // The members whose weight that is, in the order they were given.
  pub readonly stranded: Set<Text>,
  // Chains share their tails, so only their first steps are kept. Written out, a line of n members
  // would take n² / 2 names. A route's wielder is a position in `wielded`.
  internal readonly routes: Routes,
}
  claim routing.is_linked(@routes)
  claim routing.numbers_wielders(@wielded.keys(), @routes)
  claim routing.is_shortest_first(@routes)

pub data UnknownMember { name: Text }

UnknownMember is Shown {
  fn text(self) -> Text { "{@name} isn't a member" }
}

// `Set.of`, with the two facts about it that the proofs of `resolve` need.
pub fn distinct(names: [Text]) -> Set<Text> {
  claim result.keys() == without_repeats(names)
  claim every name: Text { result.keys().has(name) == names.has(name) }

  Set.of(names)
}

pub fn tally(members: Members, wielders: Set<Text>, take routes: Routes) -> Outcome {
  proved require routing.is_linked(routes) and routing.keeps_active(wielders.keys(), routes)
  proved require routing.numbers_wielders(wielders.keys(), routes)
  proved require routing.is_shortest_first(routes)
  proved require every _, member in members { member.weight >= 0 }
  proved require total_weight(members) <= Int.max_value()
  claim identical(result.routes, old routes)
  claim result.wielded.values().sum() + result.unused == total_weight(members)
  claim every at, weight in result.wielded.values() {
    weight == weight_reaching(members.entry_list(), result.routes, at)
  }

  claim every name, member in members {
    if wielders.has(name) { result.wielded[name] >= member.weight }
  }

  claim result.unused == weight_reaching(members.entry_list(), result.routes, none)
  claim every name: Text {
    result.stranded.has(name) == (members.has(name) and not result.routes.has(name))
  }

  claim result.wielded.keys() == wielders.keys()
  claim result.stranded.keys() == members.keys().filter(name => not result.routes.has(name))

  var wielded = Map<Text, Int>()
  for at in 0..wielders.size {
    invariant wielded.keys() == wielders.keys()[..at]
    invariant every weight in wielded.values() { weight == 0 }

    wielded[wielders.key_at(at)] = 0
  }

  var unused = 0, stranded = Set<Text>()
  spec var done = 0
  for name, member in members {
    invariant 0 <= done <= members.size
      and identical(_rest.entry_list(), members.entry_list()[done..])
    invariant wielded.keys() == wielders.keys()
    invariant wielded.values().sum() + unused
      == members.entry_list()[..done].sum(entry => entry.value.weight)
    invariant every at, weight in wielded.values() {
      weight == weight_reaching(members.entry_list()[..done], routes, at)
    }

    invariant unused >= 0 and every weight in wielded.values() { weight >= 0 }
    invariant every each, own in members {
      if not _rest.has(each) and routes.get(each) is some(route) {
        wielded.values()[route.wielder] >= own.weight
      }
    }

    invariant unused == weight_reaching(members.entry_list()[..done], routes, none)
    invariant every each: Text {
      stranded.has(each) == (members.has(each) and not _rest.has(each) and not routes.has(each))
    }

    invariant stranded.keys() == members.keys()[..done].filter(each => not routes.has(each))

    spec done += 1
    if routes.get(name) is some(route) {
      wielded.value_at(route.wielder) += member.weight
    } else {
      unused += member.weight
      stranded.add(name)
    }
  }

  Outcome { wielded, unused, stranded, routes }
}

// The active person who carries this member's weight, or none if it's unused.
pub fn Outcome.wielder(self, name: Str) -> Text? fails UnknownMember {
  claim terminates
  claim never panics
  claim fails == (not @routes.has(name) and not @stranded.has(name))
  claim if fails UnknownMember { name: unknown } { unknown == name }
  claim if succeeds { result == wielder_of(self, name) }

  @check_member(name)
  route = try @routes.get(name)
  @wielded.key_at(route.wielder)
}

// Everyone from this member to their wielder, or none if their weight is unused. The chain of
// someone who acts directly is just their own name.
pub fn Outcome.chain(self, name: Str) -> List<Text>? fails UnknownMember {
  claim terminates
  claim never panics
  claim fails == (not @routes.has(name) and not @stranded.has(name))
  claim if fails UnknownMember { name: unknown } { unknown == name }
  claim if succeeds { (result is not none) == @routes.has(name) }
  claim if succeeds and result is some(chain) {
    routing.is_trail(@routes, name, chain) and chain.last() == wielder_of(self, name)
  }

  @check_member(name)
  if @routes.has(name) { follow(@routes, name) } else { none }
}

// The chain of every member who has one, shortest first.
pub fn Outcome.chains(self) -> Map<Text, List<Text>> {
  claim terminates
  claim never panics
  claim every name, _ in @routes { result.has(name) }
  claim every name, chain in result { routing.is_trail(@routes, name, chain) }
  claim every at in 1..result.size { result.value_at(at - 1).size <= result.value_at(at).size }

  var chains = Map<Text, List<Text>>()
  for name, _ in @routes {
    invariant chains.size <= @routes.size
      and identical(_rest.entry_list(), @routes.entry_list()[chains.size..])
    invariant every each, _ in chains { not _rest.has(each) }
    invariant every at, entry in chains.entry_list() {
      entry.value.size == @routes.entry_list()[at].value.steps + 1
    }

    chains[name] = follow(@routes, name)
  }

  chains
}

// A misspelled name mustn't pass for a member whose weight is unused.
fn Outcome.check_member(self, name: Str) fails UnknownMember {
  if not @routes.has(name) and not @stranded.has(name) { fail UnknownMember { name } }
}

// The name of the wielder on this member's route.
pub spec fn wielder_of(vote: Outcome, name: Str) -> Text? {
  route = try vote.routes.get(name)
  vote.wielded.keys().get(route.wielder)
}

// The weight of the members whose routes have this wielder, or for none, who have no route.
pub spec fn weight_reaching(
  members: [MapEntry<Text, Member>],
  routes: Routes,
  wielder: Int?,
) -> Int {
  members.sum(entry => if routes.get(entry.key)?.wielder == wielder {
    entry.value.weight
  } else {
    0
  })
}

// Each of these names once, in the place where it first appears.
pub spec fn without_repeats(names: [Text]) -> [Text] {
  last = names.last() else return []
  earlier = names[..names.size - 1]
  if earlier.has(last) { without_repeats(earlier) } else { without_repeats(earlier) + [last] }
}
