// The definitions that the network's claims are written in.

part of network

// Any list of members, however long.
pub spec data Path { members: List<Size> }

// Each member on it can pass weight to the next.
pub spec fn is_path(choices: [Choices], path: [Size]) -> Bool {
  path.size > 0
    and (every member in path { member < choices.size })
    and every at in 1..path.size { choices[path[at - 1]].all.has(path[at]) }
}

pub spec fn has_no_repeats(path: [Size]) -> Bool {
  every at in 0..path.size {
    every earlier in 0..at { path[earlier] != path[at] }
  }
}

pub spec fn reaches(choices: [Choices], start: Int, end: Int) -> Bool {
  opaque

  any path: Path {
    is_path(choices, path.members)
      and path.members[0] == start
      and path.members[path.members.size - 1] == end
  }
}

// A member can pass weight to just the members whom they named, unless they're active.
pub spec fn are_choices_of(
  members: Members,
  topic: Str,
  active: Set<Text>,
  choices: [Choices],
) -> Bool {
  choices.size == members.size
    and every at, own in choices { is_choice_of(members, topic, active, at, own) }
}

spec fn is_choice_of(
  members: Members,
  topic: Str,
  active: Set<Text>,
  at: Int,
  own: Choices,
) -> Bool {
  entry = members.entry_list().get(at) else return false
  if active.has(entry.key) { return own.all.size == 0 }
  are_positions(members, topic_proxies(entry.value, topic) + entry.value.general, own.all)
}

spec fn are_positions(members: Members, names: [Text], found: [Size]) -> Bool {
  (every at in found { at < members.size and names.has(members.key_at(at)) })
    and every at in 0..members.size {
      if names.has(members.key_at(at)) { found.has(at) }
    }
}

pub spec fn are_in_range(choices: [Choices]) -> Bool {
  every own in choices { is_in_range(own, choices.size) }
}

spec fn is_in_range(own: Choices, size: Int) -> Bool {
  (every proxy in own.all { proxy < size }) and every proxy in own.first { own.all.has(proxy) }
}
