// The definitions that the network's claims are written in.

part of network

// Any list of members, however long.
pub spec data Path { members: List<Size> }

// Each member on it can pass weight to the next.
pub spec fn is_path(choices: [Choices], path: [Size]) -> Bool {
  path.size > 0
    and (every member in path { member < choices.size })
    and every at in 1..path.size { choices[path[at - 1]].all.has(path[at]) }
}

pub spec fn has_no_repeats(path: [Size]) -> Bool {
  every at in 0..path.size {
    every earlier in 0..at { path[earlier] != path[at] }
  }
}

pub spec fn reaches(choices: [Choices], start: Int, end: Int) -> Bool {
  opaque

  any path: Path {
    is_path(choices, path.members)
      and path.members[0] == start
      and path.members[path.members.size - 1] == end
  }
}

// A member can pass weight to just the members whom they named, unless they're active.
pub spec fn are_choices_of(
  members: Members,
  topic: Str,
  active: Set<Text>,
  choices: [Choices],
) -> Bool {
  choices.size == members.size
    and every at, own in choices { is_choice_of(members, topic, active, at, own) }
}

spec fn is_choice_of(
  members: Members,
  topic: Str,
  active: Set<Text>,
  at: Int,
  own: Choices,
) -> Bool {
  entry = members.entry_list().get(at) else return false
  if active.has(entry.key) { return own.all.size == 0 }
  are_positions(members, topic_proxies(entry.value, topic) + entry.value.general, own.all)
}

spec fn are_positions(members: Members, names: [Text], found: [Size]) -> Bool {
  (every at in found { at < members.size and names.has(members.key_at(at)) })
    and every at in 0..members.size {
      if names.has(members.key_at(at)) { found.has(at) }
    }
}

pub spec fn are_in_range(choices: [Choices]) -> Bool {
  every own in choices { is_in_range(own, choices.size) }
}

spec fn is_in_range(own: Choices, size: Int) -> Bool {
  (every proxy in own.all { proxy < size }) and every proxy in own.first { own.all.has(proxy) }
}

spec fn are_delegators(choices: [Choices], delegators: [List<Size>]) -> Bool {
  delegators.size == choices.size and every proxy, listed in delegators {
    every member in listed { member < choices.size and choices[member].first.has(proxy) }
  }
}

// The rest describe a search that's under way.

// Whoever has a number of steps is open, or has a first choice who is a step nearer.
spec fn lead_to_open(choices: [Choices], open: [Size], steps: [Size?]) -> Bool {
  steps.size == choices.size and every member in 0..steps.size {
    if steps[member] is some(count) {
      if count == 0 {
        open.has(member)
      } else {
        any proxy in choices[member].first {
          proxy < steps.size and steps[proxy] is some(onward) and onward < count
        }
      }
    }
  }
}

spec fn have_steps(reached: [Size], steps: [Size?]) -> Bool {
  every at, member in reached {
    member < steps.size and steps[member] is some(count) and count <= at
  }
}

// Nobody is visited twice, and each visit but the first comes from an earlier one.
spec fn are_ordered(visits: [Visit]) -> Bool {
  every at in 1..visits.size {
    visits[at].from < at and every earlier in 0..at { visits[earlier].member != visits[at].member }
  }
}

spec fn is_tree(choices: [Choices], visits: [Visit]) -> Bool {
  visits.size > 0
    and are_ordered(visits)
    and (every visit in visits { visit.member < choices.size })
    and every at in 1..visits.size {
      choices[visits[visits[at].from].member].all.has(visits[at].member)
    }
}

spec fn is_step(visits: [Visit], member: Size, proxy: Size) -> Bool {
  any at in 1..visits.size {
    visits[at].member == proxy and visits.get(visits[at].from)?.member == member
  }
}

spec fn marks_visits(visits: [Visit], is_met: [Bool]) -> Bool {
  (every visit in visits { visit.member < is_met.size and is_met[visit.member] })
    and every member in 0..is_met.size {
      if is_met[member] {
        any visit in visits { visit.member == member }
      }
    }
}

// This member isn't open, and the search has met all of the proxies that apply to them.
spec fn is_passed(choices: [Choices], steps: [Size?], is_met: [Bool], member: Int) -> Bool {
  0 <= member < choices.size
    and member < steps.size
    and steps[member] != 0
    and if steps[member] is none {
      every proxy in choices[member].all { proxy < is_met.size and is_met[proxy] }
    } else {
      every proxy in choices[member].first { proxy < is_met.size and is_met[proxy] }
    }
}
