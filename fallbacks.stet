// Works out who falls back to their general proxies, while the active people fill up.
//
// `rooms` has the heaviest weight that each member could take on. A room may shrink between calls,
// but mustn't grow, since what one call finds out is kept for the next.

must not panic

import ./network { Choices, are_in_range }

part terms/fallbacks, proofs/fallbacks

pub type Fallbacks {
  pub readonly choices: [Choices],
  // For each member, someone whom their first choices lead to, and who had room when last asked.
  leads: List<Size>,
  // For each member, a weight above which their first choices lead to no room.
  ceilings: List<Int>,
  // Where each member is among the trials, if they're there at all. It's never cleared.
  places: List<Size>,
}
  claim are_in_range(@choices) and @ceilings.size == @choices.size and @places.size == @choices.size
  claim are_leads(@choices, @leads)

// A member whose first choices are being tried, or who is in a loop with one.
data Trial {
  member: Size,
  // The trial that came to them.
  from: Size,
  // How many of their first choices have been tried.
  tried: Size = 0,
  // The earliest trial that they're known to lead to.
  earliest: Size,
}

pub fn Fallbacks.new(choices: [Choices]) -> Fallbacks {
  proved require are_in_range(choices)
  claim result.choices == choices

  Fallbacks {
    choices,
    leads: List.filled_by(choices.size, member => member),
    ceilings: List.filled(choices.size, Int.max_value()),
    places: List.filled(choices.size, 0),
  }
}

// Whether no chain of first choices leads from this member to someone with room for the weight.
//
// This is Tarjan's depth-first search for loops. Unlike a plainer one, it ends with the answer for
// everyone whom it met, so that nobody is tried twice for one displaced member.
pub fn Fallbacks.falls_back(edit self, rooms: [Int], start: Size, weight: Int) -> Bool {
  proved require rooms.size == @choices.size and start < @choices.size and weight > 0
  claim @choices == old @choices
  claim result or first_choices_reach_room(@choices, rooms, start, weight)
  claim terminates

  if @known_lead(rooms, start, weight) is not none { return false }
  if @ceilings[start] < weight { return true }

  var trials: List<Trial> = [Trial { member: start, from: 0, earliest: 0 }], at: Size = 0
  @places[start] = 0
  proof starts_alone(@choices, trials)

  // The most room that anyone who was met may still lead to. It's less than the weight.
  var ceiling = rooms[start]

  // The loop counts its trials, so that an importer's `must terminate` can see that it ends.
  var untried: Size = @choices.size - 1
  spec var is_tried = List.filled(@choices.size, false).with_item_at(start, true)
  loop {
    invariant @choices == old @choices and @leads == old @leads
    invariant @ceilings.size == @choices.size and @places.size == @choices.size
    invariant at < trials.size and trials[0].member == start and are_in_order(@choices, trials)
    invariant are_at(@choices, trials, at)
    invariant ceiling < weight and are_unsettled(trials, @places, @ceilings, weight)
    invariant is_tried.size == @choices.size and untried == is_tried.count(each => not each)
    invariant every member, was_tried in is_tried {
      if was_tried {
        @ceilings[member] < weight or trials.get(@places[member])?.member == member
      }
    }

    decreases (untried, at)

    // This member's first choices are tried, up to the next one who needs a trial of their own.
    var trial = trials[at], next: Size? = none
    ranked = @choices[trial.member].first
    proof all_lead_here(@choices, trials, at)
    for rank in trial.tried..ranked.size {
      invariant ceiling < weight and next is none and @leads == old @leads
      invariant trial.member == trials[at].member and trial.from == trials[at].from
      invariant leads_to(@choices, trial.member, trials[trial.earliest].member)

      proxy = ranked[rank]
      proof leads_to_choice(@choices, trial.member, proxy)
      trial.tried = rank + 1
      place = @places[proxy]
      if @known_lead(rooms, proxy, weight) is some(lead) {
        for each in trials { @leads[each.member] = lead }
        return false
      } else if @ceilings[proxy] < weight {
        ceiling = max(ceiling, @ceilings[proxy])
      } else if trials.get(place)?.member == proxy {
        trial.earliest = min(trial.earliest, place)
      } else {
        next = proxy
        break
      }
    }

    proof stays_at(@choices, trials, at, trial)
    trials[at] = trial
    if next is some(proxy) {
      started = Trial { member: proxy, from: at, earliest: trials.size }
      proof goes_on(@choices, trials, at, started)
      trials.push(started)
      ceiling = max(ceiling, rooms[proxy])
      at = trials.size - 1
      @places[proxy] = at
      untried -= 1
      spec is_tried = is_tried.with_item_at(proxy, true)
      continue
    }

    proof backs_out(@choices, trials, at)
    if trial.earliest < at {
      // They're in a loop with an earlier trial, and will get the same answer.
      spec before = trials
      trials[trial.from].earliest = min(trials[trial.from].earliest, trial.earliest)
      proof stays_at(@choices, before, trial.from, trials[trial.from])
    } else {
      // They and the later trials have run out of first choices.
      settle(trials[at..], ceiling, edit @ceilings)
      trials.truncate(at)
    }

    if trial.from >= at { return true }  // Only the start came from no earlier trial.
    at = trial.from
  }
}

// Someone with room for the weight, who is this member or is known to be reached from them.
fn Fallbacks.known_lead(self, rooms: [Int], member: Size, weight: Int) -> Size? {
  proved require rooms.size == @choices.size and member < @choices.size

  if rooms[member] >= weight { return member }
  lead = @leads[member]
  if rooms[lead] >= weight { lead } else { none }
}

fn settle(trials: [Trial], ceiling: Int, edit ceilings: List<Int>) {
  proved require every trial in trials { trial.member < ceilings.size }
  claim ceilings.size == (old ceilings).size and every member, was in old ceilings {
    ceilings[member] == if trials.any(trial => trial.member == member) { ceiling } else { was }
  }

  for trial in trials { ceilings[trial.member] = ceiling }
}
