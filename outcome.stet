// Where the members' weight ends up, and how it gets there.

import ./routing { Routes, follow }

// Who wields the members' weight on one topic.
pub type Outcome {
  // The weight that each active person carries, including their own, in the order they were given.
  pub readonly wielded: Map<Text, Int>,
  // The weight that reaches nobody.
  pub readonly unused: Int,
  // The members whose weight that is, in the order they were given.
  pub readonly stranded: Set<Text>,
  // Chains share their tails, so only their first steps are kept. Written out, a line of n members
  // would take n² / 2 names.
  routes: Routes,
}
  claim routing.is_linked(@routes)

pub data UnknownMember { name: Text }

UnknownMember is Shown {
  fn text(self) -> Text { "{@name} isn't a member" }
}

pub fn tally(weights: Map<Text, Int>, active: [Text], take routes: Routes) -> Outcome {
  proved require routing.is_linked(routes)

  var wielded = Map.of(active, name => (name, 0)), unused = 0, stranded = Set<Text>()
  for name, weight in weights {
    if routes.get(name) is some(route) {
      wielded[route.wielder] += weight
    } else {
      unused += weight
      stranded.add(name)
    }
  }

  Outcome { wielded, unused, stranded, routes }
}

// The active person who carries this member's weight, or none if it's unused.
pub fn Outcome.wielder(self, name: Str) -> Text? fails UnknownMember {
  @check_member(name)
  @routes.get(name)?.wielder
}

// Everyone from this member to their wielder, or none if their weight is unused. The chain of
// someone who acts directly is just their own name.
pub fn Outcome.chain(self, name: Str) -> List<Text>? fails UnknownMember {
  @check_member(name)
  if @routes.has(name) { follow(@routes, name) } else { none }
}

// The chain of every member who has one, shortest first.
pub fn Outcome.chains(self) -> Map<Text, List<Text>> {
  var chains = Map<Text, List<Text>>()
  for name, _ in @routes { chains[name] = follow(@routes, name) }
  chains
}

// A misspelled name mustn't pass for a member whose weight is unused.
fn Outcome.check_member(self, name: Str) fails UnknownMember {
  if not @routes.has(name) and not @stranded.has(name) { fail UnknownMember { name } }
}
