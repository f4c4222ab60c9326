// The definitions that the search's claims are written in.

part of search

// No search is under way.
pub spec fn Search.is_idle(self) -> Bool {
  every is_met in @is_met { not is_met }
}

// Nobody's ceiling is below their own room, or below the ceiling of someone whom they name.
spec fn are_ceilings(choices: [Choices], rooms: [Int], ceilings: [Int]) -> Bool {
  rooms.size == choices.size and ceilings.size == choices.size and every member, own in choices {
    rooms[member] <= ceilings[member] and every proxy in own.all {
      proxy < ceilings.size and ceilings[proxy] <= ceilings[member]
    }
  }
}

// The rest describe a search that's under way.

// Nobody is visited twice, and each visit but the first comes from an earlier one.
spec fn are_ordered(visits: [Visit]) -> Bool {
  every at in 1..visits.size {
    visits[at].from < at and every earlier in 0..at { visits[earlier].member != visits[at].member }
  }
}

spec fn is_tree(choices: [Choices], visits: [Visit]) -> Bool {
  visits.size > 0
    and are_ordered(visits)
    and (every visit in visits { visit.member < choices.size })
    and every at in 1..visits.size {
      choices[visits[visits[at].from].member].all.has(visits[at].member)
    }
}

spec fn is_step(visits: [Visit], member: Size, proxy: Size) -> Bool {
  any at in 1..visits.size {
    visits[at].member == proxy and visits.get(visits[at].from)?.member == member
  }
}

spec fn extends(before: [Visit], after: [Visit]) -> Bool {
  before.size <= after.size and every at, visit in before { after[at] == visit }
}

spec fn is_visited(visits: [Visit], member: Int) -> Bool {
  any visit in visits { visit.member == member }
}

spec fn marks_visits(visits: [Visit], is_met: [Bool]) -> Bool {
  (every visit in visits { visit.member < is_met.size and is_met[visit.member] })
    and every member in 0..is_met.size {
      if is_met[member] { is_visited(visits, member) }
    }
}

spec fn marks_more(before: [Bool], after: [Bool]) -> Bool {
  before.size == after.size and every member, was_met in before {
    if was_met { after[member] }
  }
}

// The last visit has room just if one has been found, and no earlier one has.
spec fn ends_at_room(rooms: [Int], visits: [Visit], weight: Int, found: Bool) -> Bool {
  every at, visit in visits {
    visit.member < rooms.size
      and (rooms[visit.member] >= weight) == (found and at == visits.size - 1)
  }
}

// Each of these proxies has been met, or is known to lead to no room.
spec fn are_covered(ceilings: [Int], is_met: [Bool], ranked: [Size], weight: Int) -> Bool {
  every proxy in ranked {
    proxy < is_met.size and proxy < ceilings.size and (is_met[proxy] or ceilings[proxy] < weight)
  }
}

// The search has covered all of the proxies that apply to this member.
spec fn is_passed(
  choices: [Choices],
  rooms: [Int],
  ceilings: [Int],
  is_met: [Bool],
  member: Int,
  weight: Int,
) -> Bool {
  0 <= member < choices.size
    and are_covered(ceilings, is_met, choices[member].first, weight)
    and (are_covered(ceilings, is_met, choices[member].all, weight)
      or fallbacks.first_choices_reach_room(choices, rooms, member, weight))
}

// None of these members has room, and they name only each other or those who lead to none.
spec fn is_dead_end(
  choices: [Choices],
  rooms: [Int],
  ceilings: [Int],
  visits: [Visit],
  weight: Int,
) -> Bool {
  rooms.size == choices.size and ceilings.size == choices.size and every visit in visits {
    visit.member < choices.size
      and rooms[visit.member] < weight
      and every proxy in choices[visit.member].all {
        proxy < choices.size and (ceilings[proxy] < weight or is_visited(visits, proxy))
      }
  }
}

// The ceiling covers this member's room, and those of their proxies who were passed over.
spec fn is_below(
  choices: [Choices],
  rooms: [Int],
  ceilings: [Int],
  member: Int,
  weight: Int,
  ceiling: Int,
) -> Bool {
  0 <= member < choices.size
    and member < rooms.size
    and rooms[member] <= ceiling
    and every proxy in choices[member].all {
      proxy < ceilings.size and (ceilings[proxy] >= weight or ceilings[proxy] <= ceiling)
    }
}
