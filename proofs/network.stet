// A search only follows the proxies that apply. These lemmas show that if it finds nobody, no other
// proxies would have.

part of network

proof fn misses_nobody(
  choices: [Choices],
  open: [Size],
  steps: [Size?],
  is_met: [Bool],
  start: Size,
) {
  require lead_to_open(choices, open, steps) and is_met.size == choices.size
  require every member in open { member < steps.size and steps[member] == 0 }
  require is_exhausted(choices, steps, is_met) and start < is_met.size and is_met[start]
  claim every member in open { not reaches(choices, start, member) }

  prove every member in 0..is_met.size {
    if is_met[member] { steps[member] is none }
  } by {
    has_fallen_back(choices, open, steps, is_met, member)
  }

  // Everyone who was met has fallen back, so the search took every path from the start.
  prove every path: Path {
    if is_path(choices, path.members) and path.members[0] == start {
      is_met[path.members[path.members.size - 1]]
    }
  } by {
    path_is_met(choices, is_met, path.members, path.members.size - 1)
  }
}

// Otherwise the search would have followed their first choices to someone who is open.
proof fn has_fallen_back(
  choices: [Choices],
  open: [Size],
  steps: [Size?],
  is_met: [Bool],
  member: Int,
) {
  require lead_to_open(choices, open, steps) and is_met.size == choices.size
  require is_exhausted(choices, steps, is_met) and 0 <= member < is_met.size and is_met[member]
  claim steps[member] is none
  decreases steps[member] else 0

  if steps[member] is some(count) {
    prove every proxy in choices[member].first {
      if proxy < steps.size and steps[proxy] is some(onward) and onward < count { false }
    } by {
      has_fallen_back(choices, open, steps, is_met, proxy)
    }
  }
}

proof fn path_is_met(choices: [Choices], is_met: [Bool], path: [Size], at: Int) {
  require is_met.size == choices.size and every member in 0..is_met.size {
    if is_met[member] {
      every proxy in choices[member].all { proxy < is_met.size and is_met[proxy] }
    }
  }

  require is_path(choices, path) and is_met[path[0]] and 0 <= at < path.size
  claim is_met[path[at]]
  decreases at

  if at > 0 { path_is_met(choices, is_met, path, at - 1) }
}

spec fn is_exhausted(choices: [Choices], steps: [Size?], is_met: [Bool]) -> Bool {
  every member in 0..is_met.size {
    if is_met[member] { is_passed(choices, steps, is_met, member) }
  }
}

pub proof fn show_path(choices: [Choices], path: Path) {
  require is_path(choices, path.members)
  claim reaches(choices, path.members[0], path.members[path.members.size - 1])
}
