// The definitions that the claims about falling back are written in.

part of fallbacks

// Any group of members.
pub spec data Group { includes: List<Bool> }

// The group includes all of its members' first choices.
pub spec fn is_closed(choices: [Choices], group: Group) -> Bool {
  group.includes.size == choices.size and every member, own in choices {
    if group.includes[member] {
      every proxy in own.first { group.includes.get(proxy) == true }
    }
  }
}

// A chain of first choices leads from the start to the end, so no closed group can part them.
pub spec fn leads_to(choices: [Choices], start: Int, end: Int) -> Bool {
  opaque

  every group: Group {
    if is_closed(choices, group) and group.includes.get(start) == true {
      group.includes.get(end) == true
    }
  }
}

pub spec fn first_choices_reach_room(
  choices: [Choices],
  rooms: [Int],
  start: Int,
  weight: Int,
) -> Bool {
  any end, room in rooms { room >= weight and leads_to(choices, start, end) }
}

spec fn are_leads(choices: [Choices], leads: [Size]) -> Bool {
  leads.size == choices.size
    and every member, lead in leads { lead < choices.size and leads_to(choices, member, lead) }
}

// The rest describe a search that's under way.

spec fn are_in_order(choices: [Choices], trials: [Trial]) -> Bool {
  every at, trial in trials {
    trial.member < choices.size and trial.earliest <= at and (at == 0 or trial.from < at)
  }
}

// Each trial leads to its earliest, and all those before it lead to the one that came to it.
spec fn are_linked(choices: [Choices], trials: [Trial]) -> Bool {
  opaque

  are_in_order(choices, trials) and every at, trial in trials {
    leads_to(choices, trial.member, trials[trial.earliest].member) and every earlier in 0..at {
      leads_to(choices, trials[earlier].member, trials[trial.from].member)
    }
  }
}

// Every trial leads to the one at this position.
spec fn are_at(choices: [Choices], trials: [Trial], at: Int) -> Bool {
  opaque

  are_linked(choices, trials)
    and 0 <= at < trials.size
    and every trial in trials { leads_to(choices, trial.member, trials[at].member) }
}

// Each of these members is here once, and isn't yet known to lead to no room.
spec fn are_unsettled(trials: [Trial], places: [Size], ceilings: [Int], weight: Int) -> Bool {
  every at, trial in trials {
    places.get(trial.member) == at
      and trial.member < ceilings.size
      and ceilings[trial.member] >= weight
  }
}
