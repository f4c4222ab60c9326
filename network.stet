// Finds one member's chain when only some of the active people can be used. The rules are those of
// `resolve`, but this runs once for each displaced member, so it never touches a name. Everyone is
// known by their position among the members.

must not panic

import ./instructions { Members, all_choices, first_choices }

// A member's first choices, and the proxies that apply if they fall back. Both are best first.
pub data Choices { first: List<Size> = [], all: List<Size> = [] }

// Who can pass weight to whom, on one topic.
pub type Network {
  // Someone who is active has none, since they never pass anything on.
  pub readonly choices: List<Choices>,
  // For each member, those who have them as a first choice.
  delegators: List<List<Size>>,
}

// A member whom the search has met, and the earlier visit from which it came to them.
data Visit { member: Size, from: Size }

pub fn Network.new(members: Members, topic: Str, active: Set<Text>) -> Network {
  var choices = List<Choices>()
  for at in 0..members.size {
    if active.has(members.key_at(at)) {
      choices.push(Choices {})
    } else {
      member = members.value_at(at)
      first = positions(members, first_choices(member, topic))
      choices.push(Choices { first, all: positions(members, all_choices(member, topic)) })
    }
  }

  delegators = delegators_by_first_choice(choices)
  Network { choices, delegators }
}

fn positions(members: Members, names: [Text]) -> List<Size> {
  var found = List<Size>()
  for name in names {
    if members.position(name) is some(position) { found.push(position) }
  }

  found
}

fn delegators_by_first_choice(choices: [Choices]) -> List<List<Size>> {
  var delegators = List.filled(choices.size, List<Size>())
  for member, own in choices {
    for proxy in own.first { delegators[proxy].push(member) }
  }

  delegators
}

// The chain that this member would have if only the people in `open` were active.
pub fn Network.find_chain(self, start: Size, open: [Size]) -> List<Size>? {
  steps = @steps_by_first_choices(open)

  // The search is breadth first, and takes each list in order of rank. So it meets everyone by
  // their shortest chain from the start, and of those by the best ranked.
  var visits: List<Visit> = [Visit { member: start, from: 0 }], next: Size = 0
  var is_met = List.filled(@choices.size, false)
  is_met[start] = true
  while next < visits.size {
    member = visits[next].member
    if steps[member] == 0 { return retrace(visits, next) }

    ranked = if steps[member] is none { @choices[member].all } else { @choices[member].first }
    for proxy in ranked {
      if is_met[proxy] { continue }
      is_met[proxy] = true
      visits.push(Visit { member: proxy, from: next })
    }

    next += 1
  }

  none
}

// How far each member is from someone in `open` by first choices, or none if they fall back.
fn Network.steps_by_first_choices(self, open: [Size]) -> List<Size?> {
  var steps: List<Size?> = List.filled(@choices.size, none)
  for member in open { steps[member] = 0 }

  var reached: List<Size> = copy open, next: Size = 0
  while next < reached.size {
    proxy = reached[next]
    onward = steps[proxy] else never
    for member in @delegators[proxy] {
      if steps[member] is not none { continue }
      steps[member] = onward + 1
      reached.push(member)
    }

    next += 1
  }

  steps
}

// Everyone from the start of the search to this visit.
fn retrace(visits: [Visit], last: Size) -> List<Size> {
  var backward: List<Size> = [visits[last].member], at = last
  while at > 0 {
    at = visits[at].from
    backward.push(visits[at].member)
  }

  backward.reversed()
}
