// Works out who falls back to their general proxies, while the active people fill up.
//
// `rooms` has the heaviest weight that each member could take on. A room may shrink between calls,
// but mustn't grow, since what one call finds out is kept for the next.

must not panic

import ./network { Choices, are_in_range }

part terms/fallbacks, proofs/fallbacks

pub type Fallbacks {
  pub readonly choices: [Choices],
  // For each member, someone whom their first choices lead to, and who had room when last asked.
  leads: List<Size>,
  // For each member, a weight above which their first choices lead to no room.
  first_choice_ceilings: List<Int>,
  // Where each member is among the trials, if they're there at all. It's never cleared, so an entry
  // counts only if the trial that it points to is that member's.
  trial_numbers: List<Size>,
}
  claim are_in_range(@choices) and are_leads(@choices, @leads)
  claim @first_choice_ceilings.size == @choices.size and @trial_numbers.size == @choices.size

// A member whose first choices are being tried, or who is in a loop with one.
data Trial {
  member: Size,
  // The trial that came to them.
  from: Size,
  // How many of their first choices have been tried.
  tried: Size = 0,
  // The earliest trial that they're known to lead to.
  earliest: Size,
}

// The search for one answer.
data Walk {
  weight: Int,
  trials: List<Trial>,
  // The most room that anyone who was met may still lead to. It's less than the weight.
  ceiling: Int,
}

// Where a trial's first choices have got to: someone with room, someone who needs a trial of their
// own, or the end of the list.
type Finding = room(Size) | untried(Size) | exhausted

pub fn Fallbacks.new(choices: [Choices]) -> Fallbacks {
  proved require are_in_range(choices)
  claim result.choices == choices

  Fallbacks {
    choices,
    leads: List.filled_by(choices.size, member => member),
    first_choice_ceilings: List.filled(choices.size, Int.max_value()),
    trial_numbers: List.filled(choices.size, 0),
  }
}

// Whether no chain of first choices leads from this member to someone with room for the weight.
//
// This is Tarjan's depth-first search for loops. Unlike a plainer one, it ends with the answer for
// everyone whom it met, so that nobody is tried twice for one displaced member.
pub fn Fallbacks.falls_back(edit self, rooms: [Int], start: Size, weight: Int) -> Bool {
  proved require rooms.size == @choices.size and start < @choices.size and weight > 0
  claim @choices == old @choices
  claim result or first_choices_reach_room(@choices, rooms, start, weight)
  claim terminates

  if @known_lead(rooms, start, weight) is not none { return false }
  if @first_choice_ceilings[start] < weight { return true }

  first = Trial { member: start, from: 0, earliest: 0 }
  var walk = Walk { weight, trials: [first], ceiling: rooms[start] }, at: Size = 0
  @trial_numbers[start] = 0

  // The loop counts its trials, for importers (CONTRIBUTING.md).
  var untried: Size = @choices.size - 1
  spec var is_tried = List.filled(@choices.size, false).with_item_at(start, true)
  loop {
    // Every trial leads to the one at `at`, so any room that it finds is theirs too.
    invariant @choices == old @choices and @is_under_way(walk, at)
    invariant walk.weight == weight and walk.trials[0].member == start
    invariant is_tried.size == @choices.size and untried == is_tried.count(each => not each)
    invariant every member, was_tried in is_tried {
      if was_tried { @has_met(walk, member) }
    }

    decreases (untried, at)

    match @try_choices(rooms, at, edit walk) {
      :room(lead) => {
        for trial in walk.trials { @leads[trial.member] = lead }
        return false
      }
      :untried(proxy) => {
        at = @start_trial(rooms, at, proxy, edit walk)
        untried -= 1
        spec is_tried = is_tried.with_item_at(proxy, true)
      }
      :exhausted => {
        from = walk.trials[at].from
        @back_out(at, edit walk)
        if from >= at { return true }  // Only the start came from no earlier trial.
        at = from
      }
    }
  }
}

// The three steps of a walk are inline, since a search can take millions of them.

// Goes on through this trial's first choices, past those who are known to lead to no room and those
// who are already on trial.
inline fn Fallbacks.try_choices(self, rooms: [Int], at: Size, edit walk: Walk) -> Finding {
  proved require rooms.size == @choices.size and @is_under_way(walk, at)
  claim @is_under_way(walk, at) and tries_same_members(old walk, walk)
  claim if result is :room(lead) {
    lead < rooms.size
      and rooms[lead] >= walk.weight
      and every trial in walk.trials { leads_to(@choices, trial.member, lead) }
  }

  claim if result is :untried(proxy) { @needs_trial(rooms, walk, at, proxy) }

  var trial = walk.trials[at], finding = Finding.exhausted
  ranked = @choices[trial.member].first
  for rank in trial.tried..ranked.size {
    proxy = ranked[rank]
    proof leads_to_choice(@choices, trial.member, proxy)
    trial.tried = rank + 1
    number = @trial_numbers[proxy]
    if @known_lead(rooms, proxy, walk.weight) is some(lead) {
      return :room(lead)
    } else if @first_choice_ceilings[proxy] < walk.weight {
      walk.ceiling = max(walk.ceiling, @first_choice_ceilings[proxy])
    } else if walk.trials.get(number)?.member == proxy {
      trial.earliest = min(trial.earliest, number)
    } else {
      finding = :untried(proxy)
      break
    }
  }

  proof stays_at(@choices, walk.trials, at, trial)
  walk.trials[at] = trial
  finding
}

// Goes deeper, from this trial to one of its first choices. Returns the new trial's number.
inline fn Fallbacks.start_trial(
  edit self,
  rooms: [Int],
  at: Size,
  proxy: Size,
  edit walk: Walk,
) -> Size {
  proved require @is_under_way(walk, at) and @needs_trial(rooms, walk, at, proxy)
  claim @choices == old @choices and @is_under_way(walk, result) and @has_met(walk, proxy)
  claim goes_on_from(old self, old walk, self, walk)

  number = walk.trials.size
  started = Trial { member: proxy, from: at, earliest: number }
  walk.trials.push(started)
  walk.ceiling = max(walk.ceiling, rooms[proxy])
  @trial_numbers[proxy] = number
  number
}

// Leaves a trial whose first choices have run out.
inline fn Fallbacks.back_out(edit self, at: Size, edit walk: Walk) {
  proved require @is_under_way(walk, at)
  claim @choices == old @choices
  claim if at > 0 {
    @is_under_way(walk, (old walk).trials[at].from) and goes_on_from(old self, old walk, self, walk)
  }

  trial = walk.trials[at]
  if trial.earliest < at {
    // They're in a loop with an earlier trial, and will get the same answer.
    spec before = walk.trials
    walk.trials[trial.from].earliest = min(walk.trials[trial.from].earliest, trial.earliest)
    proof stays_at(@choices, before, trial.from, walk.trials[trial.from])
  } else {
    // Neither they nor the later trials lead to room.
    settle(walk.trials[at..], walk.ceiling, edit @first_choice_ceilings)
    walk.trials.truncate(at)
  }
}

// Someone with room for the weight, who is this member or is known to be reached from them.
fn Fallbacks.known_lead(self, rooms: [Int], member: Size, weight: Int) -> Size? {
  proved require rooms.size == @choices.size and member < @choices.size

  if rooms[member] >= weight { return member }
  lead = @leads[member]
  if rooms[lead] >= weight { lead } else { none }
}

fn settle(trials: [Trial], ceiling: Int, edit ceilings: List<Int>) {
  proved require every trial in trials { trial.member < ceilings.size }
  claim ceilings.size == (old ceilings).size and every member, was in old ceilings {
    ceilings[member] == if trials.any(trial => trial.member == member) { ceiling } else { was }
  }

  for trial in trials { ceilings[trial.member] = ceiling }
}
