// Who can pass weight to whom, on one topic. This is searched once for each displaced member, so it
// holds no names. Everyone is known by their position among the members.

must not panic

import ./instructions { Members, all_choices, first_choices, topic_proxies }

part terms/network, proofs/network

// There are fewer members than this, since they're kept in a Map, which holds at most 2³² - 1
// entries. That lets the ChainStore keep a position, or a count of displaced members, in a u32.
pub const member_limit = 1 << 32

// A member's first choices, and the proxies that apply if they fall back. Both are best first.
pub data Choices { first: List<Size> = [], all: List<Size> = [] }

// Each member's choices. Someone who is active has none, since they never pass anything on.
pub fn list_choices(members: Members, topic: Str, active: Set<Text>) -> List<Choices> {
  claim are_choices_of(members, topic, active, result) and are_in_range(result)

  var choices = List<Choices>()
  for at in 0..members.size {
    invariant choices.size == at
    invariant every own in choices { is_in_range(own, members.size) }
    invariant every done, own in choices { is_choice_of(members, topic, active, done, own) }

    if active.has(members.key_at(at)) {
      choices.push(Choices {})
    } else {
      member = members.value_at(at)
      first = positions(members, first_choices(member, topic))
      choices.push(Choices { first, all: positions(members, all_choices(member, topic)) })
    }
  }

  choices
}

fn positions(members: Members, names: [Text]) -> List<Size> {
  claim are_positions(members, names, result)

  var found = List<Size>()
  for name in names {
    if members.position(name) is some(position) { found.push(position) }
  }

  found
}
