// A search only follows the proxies that apply. These lemmas show that if it finds nobody, no other
// proxies would have.

part of search

// Everyone who was met has fallen back, or their first choices would have led the search to room.
proof fn nobody_is_missed(
  choices: [Choices],
  rooms: [Int],
  ceilings: [Int],
  is_met: [Bool],
  visits: [Visit],
  weight: Int,
) {
  require are_in_range(choices), are_ceilings(choices, rooms, ceilings), is_met.size == choices.size
  require marks_visits(visits, is_met), ends_at_room(rooms, visits, weight, false)
  require every visit in visits {
    is_passed(choices, rooms, ceilings, is_met, visit.member, weight)
  }

  claim is_dead_end(choices, rooms, ceilings, visits, weight)

  covered = Group {
    includes: range_list(0, choices.size)
      .map(member => is_covered(ceilings, is_met, member, weight)),
  }

  prove every member in 0..choices.size {
    covered.includes[member] == (is_met[member] or ceilings[member] < weight)
  }

  prove fallbacks.is_closed(choices, covered)
  prove every visit in visits {
    not fallbacks.first_choices_reach_room(choices, rooms, visit.member, weight)
  } by {
    prove every end, room in rooms {
      if fallbacks.leads_to(choices, visit.member, end) { room < weight }
    } by {
      fallbacks.stays_in(choices, covered, visit.member, end)
    }
  }
}

spec fn is_covered(ceilings: [Int], is_met: [Bool], member: Int, weight: Int) -> Bool {
  is_met.get(member) == true or (ceilings.get(member) is some(ceiling) and ceiling < weight)
}

proof fn ceiling_covers_paths(choices: [Choices], rooms: [Int], ceilings: [Int], start: Size) {
  require are_ceilings(choices, rooms, ceilings) and start < choices.size
  claim every member, room in rooms {
    room <= ceilings[start] or not reaches(choices, start, member)
  }

  prove every path: Path {
    if is_path(choices, path.members) {
      ceilings[path.members[path.members.size - 1]] <= ceilings[path.members[0]]
    }
  }
}
