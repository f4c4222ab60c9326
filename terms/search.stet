// The definitions that the search's claims are written in.

part of search

// Nobody's ceiling is below their own room, or below the ceiling of someone whom they name.
spec fn are_ceilings(choices: [Choices], rooms: [Int], ceilings: [Int]) -> Bool {
  rooms.size == choices.size and ceilings.size == choices.size and every member, own in choices {
    rooms[member] <= ceilings[member] and every proxy in own.all {
      proxy < ceilings.size and ceilings[proxy] <= ceilings[member]
    }
  }
}

// The rest describe a search that's under way.

// Nobody is visited twice, and each visit but the first comes from an earlier one.
spec fn are_ordered(visits: [Visit]) -> Bool {
  every at in 1..visits.size {
    visits[at].from < at and every earlier in 0..at { visits[earlier].member != visits[at].member }
  }
}

spec fn is_tree(choices: [Choices], visits: [Visit]) -> Bool {
  visits.size > 0
    and are_ordered(visits)
    and (every visit in visits { visit.member < choices.size })
    and every at in 1..visits.size {
      choices[visits[visits[at].from].member].all.has(visits[at].member)
    }
}

spec fn is_step(visits: [Visit], member: Size, proxy: Size) -> Bool {
  any at in 1..visits.size {
    visits[at].member == proxy and visits.get(visits[at].from)?.member == member
  }
}
