// Adds up where the members' weight ends up.

import ./routing { Routes }

// Who wields the members' weight on one topic.
pub type Outcome {
  // The weight that each active person carries, including their own, in the order they were given.
  pub readonly wielded: Map<Text, Int>,
  // The weight that reaches nobody.
  pub readonly unused: Int,
  // The members whose weight that is, in the order they were given.
  pub readonly stranded: List<Text>,
}

pub fn tally(weights: Map<Text, Int>, active: [Text], routes: Routes) -> Outcome {
  var wielded = Map.of(active, name => (name, 0)), unused = 0, stranded = List<Text>()
  for name, weight in weights {
    if routes.get(name) is some(route) {
      wielded[route.wielder] += weight
    } else {
      unused += weight
      stranded.push(name)
    }
  }

  Outcome { wielded, unused, stranded }
}
