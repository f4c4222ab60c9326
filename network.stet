// Finds one member's chain when only some of the active people can be used. The rules are those of
// `resolve`, but this runs once for each displaced member, so it never touches a name. Everyone is
// known by their position among the members.

must not panic

import ./instructions { Members, all_choices, first_choices, topic_proxies }

part terms/network, proofs/network

// A member's first choices, and the proxies that apply if they fall back. Both are best first.
pub data Choices { first: List<Size> = [], all: List<Size> = [] }

// Who can pass weight to whom, on one topic.
pub type Network {
  // Someone who is active has none, since they never pass anything on.
  pub readonly choices: List<Choices>,
  // For each member, those who have them as a first choice.
  delegators: List<List<Size>>,
}
  claim are_in_range(@choices) and are_delegators(@choices, @delegators)

// A member whom the search has met, and the earlier visit from which it came to them.
data Visit { member: Size, from: Size }

pub fn Network.new(members: Members, topic: Str, active: Set<Text>) -> Network {
  claim are_choices_of(members, topic, active, result.choices)

  var choices = List<Choices>()
  for at in 0..members.size {
    invariant choices.size == at
    invariant every own in choices { is_in_range(own, members.size) }
    invariant every done, own in choices { is_choice_of(members, topic, active, done, own) }

    if active.has(members.key_at(at)) {
      choices.push(Choices {})
    } else {
      member = members.value_at(at)
      first = positions(members, first_choices(member, topic))
      choices.push(Choices { first, all: positions(members, all_choices(member, topic)) })
    }
  }

  delegators = delegators_by_first_choice(choices)
  Network { choices, delegators }
}

fn positions(members: Members, names: [Text]) -> List<Size> {
  claim are_positions(members, names, result)

  var found = List<Size>()
  for name in names {
    if members.position(name) is some(position) { found.push(position) }
  }

  found
}

fn delegators_by_first_choice(choices: [Choices]) -> List<List<Size>> {
  proved require are_in_range(choices)
  claim are_delegators(choices, result)

  var delegators = List.filled(choices.size, List<Size>())
  for member, own in choices {
    for proxy in own.first { delegators[proxy].push(member) }
  }

  delegators
}

// The chain that this member would have if only the people in `open` were active.
pub fn Network.find_chain(self, start: Size, open: [Size]) -> List<Size>? {
  proved require start < @choices.size and every member in open { member < @choices.size }
  claim if result is some(chain) {
    is_path(@choices, chain)
      and has_no_repeats(chain)
      and chain[0] == start
      and open.has(chain[chain.size - 1])
  }

  claim if result is none {
    every member in open { not reaches(@choices, start, member) }
  }

  claim terminates

  steps = @steps_by_first_choices(open)

  // The search is breadth first, and takes each list in order of rank. So it meets everyone by
  // their shortest chain from the start, and of those by the best ranked.
  var visits: List<Visit> = [Visit { member: start, from: 0 }], next: Size = 0
  var is_met = List.filled(@choices.size, false)
  is_met[start] = true
  while next < visits.size {
    // The visits form a tree, whose root is the start.
    invariant next <= visits.size and is_tree(@choices, visits) and visits[0].member == start
    invariant is_met.size == @choices.size and marks_visits(visits, is_met)
    invariant every at in 0..next { is_passed(@choices, steps, is_met, visits[at].member) }
    decreases (1 << 56) - next

    member = visits[next].member
    if steps[member] == 0 { return retrace(visits, next) }

    ranked = if steps[member] is none { @choices[member].all } else { @choices[member].first }
    spec was_met = is_met
    for rank, proxy in ranked {
      invariant is_tree(@choices, visits)
      invariant is_met.size == @choices.size and marks_visits(visits, is_met)
      invariant every at, was in was_met {
        if was { is_met[at] }
      }

      invariant every higher in 0..rank { is_met[ranked[higher]] }

      if is_met[proxy] { continue }
      is_met[proxy] = true
      visits.push(Visit { member: proxy, from: next })
    }

    next += 1
  }

  proof misses_nobody(@choices, open, steps, is_met, start)
  none
}

// How far each member is from someone in `open` by first choices, or none if they fall back.
fn Network.steps_by_first_choices(self, open: [Size]) -> List<Size?> {
  proved require every member in open { member < @choices.size }
  claim lead_to_open(@choices, open, result) and every member in open { result[member] == 0 }
  claim terminates

  var steps: List<Size?> = List.filled(@choices.size, none)
  for at, member in open {
    invariant steps.size == @choices.size
    invariant every each, count in steps { count is none or (count == 0 and open.has(each)) }
    invariant every done in 0..at { steps[open[done]] == 0 }

    steps[member] = 0
  }

  var reached: List<Size> = copy open, next: Size = 0
  while next < reached.size {
    invariant lead_to_open(@choices, open, steps) and every member in open { steps[member] == 0 }
    invariant have_steps(reached, steps)
    decreases (1 << 56) - next

    proxy = reached[next]
    onward = steps[proxy] else never
    for member in @delegators[proxy] {
      invariant lead_to_open(@choices, open, steps) and every each in open { steps[each] == 0 }
      invariant have_steps(reached, steps) and next < reached.size and steps[proxy] == onward

      if steps[member] is not none { continue }
      steps[member] = onward + 1
      reached.push(member)
    }

    next += 1
  }

  steps
}

// Everyone from the start of the search to this visit.
fn retrace(visits: [Visit], last: Size) -> List<Size> {
  proved require last < visits.size and are_ordered(visits)
  claim result.size > 0
    and result[0] == visits[0].member
    and result[result.size - 1] == visits[last].member
  claim has_no_repeats(result)
  claim every step in 1..result.size { is_step(visits, result[step - 1], result[step]) }

  // This passes every earlier visit, so that an importer's `must terminate` can see that it ends.
  var backward: List<Size> = [visits[last].member], at = last
  for next in reverse 0..last {
    invariant next <= at <= last and backward.size > 0
    invariant at == 0 or visits[at].from < next
    invariant backward[0] == visits[last].member
      and backward[backward.size - 1] == visits[at].member
    invariant has_no_repeats(backward)
      and every earlier in 0..at { not backward.has(visits[earlier].member) }
    invariant every step in 1..backward.size { is_step(visits, backward[step], backward[step - 1]) }

    if next != visits[at].from { continue }
    at = next
    backward.push(visits[at].member)
  }

  backward.reversed()
}
