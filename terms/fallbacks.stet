// The definitions that the claims about falling back are written in.

part of fallbacks

// Any group of members.
pub spec data Group { includes: List<Bool> }

// The group includes all of its members' first choices.
pub spec fn is_closed(choices: [Choices], group: Group) -> Bool {
  group.includes.size == choices.size and every member, own in choices {
    if group.includes[member] {
      every proxy in own.first { group.includes.get(proxy) == true }
    }
  }
}

// A chain of first choices leads from the start to the end, so no closed group can part them.
pub spec fn leads_to(choices: [Choices], start: Int, end: Int) -> Bool {
  opaque

  every group: Group {
    if is_closed(choices, group) and group.includes.get(start) == true {
      group.includes.get(end) == true
    }
  }
}

pub spec fn first_choices_reach_room(
  choices: [Choices],
  rooms: [Int],
  start: Int,
  weight: Int,
) -> Bool {
  any end, room in rooms { room >= weight and leads_to(choices, start, end) }
}

spec fn are_leads(choices: [Choices], leads: [Size]) -> Bool {
  leads.size == choices.size
    and every member, lead in leads { lead < choices.size and leads_to(choices, member, lead) }
}

// The rest describe a search that's under way.

// The walk has got to the trial with this number.
spec fn Fallbacks.is_under_way(self, walk: Walk, at: Int) -> Bool {
  0 <= at < walk.trials.size
    and walk.ceiling < walk.weight
    and are_in_order(@choices, walk.trials)
    and are_at(@choices, walk.trials, at)
    and are_unsettled(walk.trials, @trial_numbers, @first_choice_ceilings, walk.weight)
}

// This member is known to lead to no room, or is on trial.
spec fn Fallbacks.has_met(self, walk: Walk, member: Int) -> Bool {
  0 <= member < @choices.size
    and (@first_choice_ceilings[member] < walk.weight
      or walk.trials.get(@trial_numbers[member])?.member == member)
}

// The trial with this number leads to the proxy, who has no room and hasn't been met.
spec fn Fallbacks.needs_trial(self, rooms: [Int], walk: Walk, at: Int, proxy: Size) -> Bool {
  0 <= at < walk.trials.size
    and proxy < @choices.size
    and proxy < rooms.size
    and rooms[proxy] < walk.weight
    and not @has_met(walk, proxy)
    and leads_to(@choices, walk.trials[at].member, proxy)
}

spec fn tries_same_members(before: Walk, after: Walk) -> Bool {
  after.weight == before.weight
    and after.trials.size == before.trials.size
    and every at, trial in after.trials { trial.member == before.trials[at].member }
}

// The walk has the same weight and start, and whoever had been met still has.
spec fn goes_on_from(knew: Fallbacks, before: Walk, knows: Fallbacks, after: Walk) -> Bool {
  after.weight == before.weight
    and after.trials.first()?.member == before.trials.first()?.member
    and every member in 0..knew.choices.size {
      if knew.has_met(before, member) { knows.has_met(after, member) }
    }
}

spec fn are_in_order(choices: [Choices], trials: [Trial]) -> Bool {
  every at, trial in trials {
    trial.member < choices.size and trial.earliest <= at and (at == 0 or trial.from < at)
  }
}

// Each trial leads to its earliest, and all those before it lead to the one that came to it.
spec fn are_linked(choices: [Choices], trials: [Trial]) -> Bool {
  opaque

  are_in_order(choices, trials) and every at, trial in trials {
    leads_to(choices, trial.member, trials[trial.earliest].member) and every earlier in 0..at {
      leads_to(choices, trials[earlier].member, trials[trial.from].member)
    }
  }
}

// Every trial leads to the one at this position.
spec fn are_at(choices: [Choices], trials: [Trial], at: Int) -> Bool {
  opaque

  are_linked(choices, trials)
    and 0 <= at < trials.size
    and every trial in trials { leads_to(choices, trial.member, trials[at].member) }
}

// Each of these members is here once, and isn't yet known to lead to no room.
spec fn are_unsettled(trials: [Trial], numbers: [Size], ceilings: [Int], weight: Int) -> Bool {
  every at, trial in trials {
    numbers.get(trial.member) == at
      and trial.member < ceilings.size
      and ceilings[trial.member] >= weight
  }
}
