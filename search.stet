// Finds the displaced members' chains, one after another, while the active people fill up.
//
// routing.stet chooses chains by the same rules, but for everyone at once. Here each member has
// different people to end at, so that would take a pass over everyone for each. This searches
// outward from the one member, and costs only as much as those whom it meets. So nothing here may
// be set up or cleared for everyone in each search.
//
// Only test/model.tests keeps the two in step: it compares both with one slow model, and in larger
// associations this one with `resolve`. So change the rules in both, and in the model.

must not panic

import ./fallbacks { Fallbacks, Group }
import ./network { Choices, Path, are_in_range, has_no_repeats, is_path, reaches }

part terms/search, proofs/search

pub type Search {
  pub readonly choices: [Choices],
  // The heaviest weight that each member could take on. It's 0 unless they're active.
  pub readonly rooms: List<Int>,
  // For each member, a weight above which none of their proxies lead to room.
  ceilings: List<Int>,
  // Whether the search that's under way has met each member.
  is_met: List<Bool>,
  fallbacks: Fallbacks,
}
  claim are_in_range(@choices) and @is_met.size == @choices.size and @fallbacks.choices == @choices
  claim are_ceilings(@choices, @rooms, @ceilings)

// A member whom the search has met, and the earlier visit from which it came to them.
data Visit { member: Size, from: Size }

pub fn Search.new(choices: [Choices], take rooms: List<Int>) -> Search {
  proved require are_in_range(choices) and rooms.size == choices.size
  claim result.choices == choices and result.rooms == old rooms and result.is_idle()

  Search {
    choices,
    rooms,
    ceilings: List.filled(choices.size, Int.max_value()),
    is_met: List.filled(choices.size, false),
    fallbacks: Fallbacks.new(choices),
  }
}

// A room can't grow, or what earlier searches found out would no longer hold.
pub fn Search.shrink_room(edit self, member: Size, room: Int) {
  proved require member < @rooms.size and room <= @rooms[member]
  claim @choices == old @choices and @rooms == (old @rooms).with_item_at(member, room)
  claim @is_idle() == (old self).is_idle()

  @rooms[member] = room
}

// The chain that this member would have if only the people with room for the weight were active.
pub fn Search.find_chain(edit self, start: Size, weight: Int) -> List<Size>? {
  proved require start < @choices.size and weight > 0 and @is_idle()
  claim @choices == old @choices and @rooms == old @rooms and @is_idle()
  claim if result is some(chain) {
    is_path(@choices, chain)
      and has_no_repeats(chain)
      and chain[0] == start
      and @rooms[chain[chain.size - 1]] >= weight
  }

  claim if result is none {
    every member, room in @rooms { room < weight or not reaches(@choices, start, member) }
  }

  claim terminates

  // The search is breadth first, and takes each list in order of rank. So it meets everyone by
  // their shortest chain from the start, and of those by the best ranked.
  var visits: List<Visit> = [Visit { member: start, from: 0 }], next: Size = 0
  @is_met[start] = true
  var found = @rooms[start] >= weight
  while not found and next < visits.size {
    // The visits form a tree, whose root is the start.
    invariant next <= visits.size and is_tree(@choices, visits) and visits[0].member == start
    invariant marks_visits(visits, @is_met) and ends_at_room(@rooms, visits, weight, found)
    invariant found or every at in 0..next {
      is_passed(@choices, @rooms, @ceilings, @is_met, visits[at].member, weight)
    }

    // The list grows as it's read, so the bound on `next` is the largest Size, and not its size.
    decreases Size.largest() - next

    member = visits[next].member
    own = @choices[member]
    found = @meet(own.first, next, weight, edit visits)
      or (own.all != own.first
        and @fallbacks.falls_back(@rooms, member, weight)
        and @meet(own.all, next, weight, edit visits))
    next += 1
  }

  spec is_met = @is_met
  for at, visit in visits {
    invariant marks_visits(visits[at..], @is_met)

    @is_met[visit.member] = false
  }

  if found { return retrace(visits, visits.size - 1) }
  proof nobody_is_missed(@choices, @rooms, @ceilings, is_met, visits, weight)
  @lower_ceilings(visits, weight)
  proof ceiling_covers_paths(@choices, @rooms, @ceilings, start)
  none
}

// Visits those of these proxies who are new and may lead to room. It stops at the first who has
// room, and returns whether there was one.
fn Search.meet(
  edit self,
  ranked: [Size],
  from: Size,
  weight: Int,
  edit visits: List<Visit>,
) -> Bool {
  proved require from < visits.size and is_tree(@choices, visits) and marks_visits(visits, @is_met)
  proved require every proxy in ranked { @choices[visits[from].member].all.has(proxy) }
  proved require ends_at_room(@rooms, visits, weight, false)
  claim @choices == old @choices and @rooms == old @rooms and @ceilings == old @ceilings
  claim is_tree(@choices, visits) and marks_visits(visits, @is_met) and extends(old visits, visits)
  claim ends_at_room(@rooms, visits, weight, result) and marks_more(old @is_met, @is_met)
  claim result or are_covered(@ceilings, @is_met, ranked, weight)

  for proxy in ranked {
    invariant is_tree(@choices, visits)
      and marks_visits(visits, @is_met)
      and extends(old visits, visits)

    if @is_met[proxy] or @ceilings[proxy] < weight { continue }
    @is_met[proxy] = true
    visits.push(Visit { member: proxy, from })
    if @rooms[proxy] >= weight { return true }
  }

  false
}

// Records that these visits lead to no room for the weight. Their ceiling is the most room that
// they might lead to, so that they aren't searched again for a member who is only a little lighter.
fn Search.lower_ceilings(edit self, visits: [Visit], weight: Int) {
  proved require weight > 0 and is_dead_end(@choices, @rooms, @ceilings, visits, weight)
  claim @choices == old @choices and @rooms == old @rooms and @is_met == old @is_met
  claim every visit in visits { @ceilings[visit.member] < weight }

  var ceiling = 0
  for at, visit in visits {
    invariant every done in 0..at {
      is_below(@choices, @rooms, @ceilings, visits[done].member, weight, ceiling)
    }

    ceiling = max(ceiling, @rooms[visit.member])
    spec before = ceiling
    for proxy in @choices[visit.member].all {
      invariant before <= ceiling < weight

      if @ceilings[proxy] < weight { ceiling = max(ceiling, @ceilings[proxy]) }
    }
  }

  for at, visit in visits {
    invariant @ceilings.size == (old @ceilings).size and every member, was in old @ceilings {
      @ceilings[member] == if is_visited(visits[..at], member) { min(was, ceiling) } else { was }
    }

    @ceilings[visit.member] = min(@ceilings[visit.member], ceiling)
  }
}

// Everyone from the start of the search to this visit.
fn retrace(visits: [Visit], last: Size) -> List<Size> {
  proved require last < visits.size and are_ordered(visits)
  claim result.size > 0
    and result[0] == visits[0].member
    and result[result.size - 1] == visits[last].member
  claim has_no_repeats(result)
  claim every step in 1..result.size { is_step(visits, result[step - 1], result[step]) }

  // This counts down past every earlier visit, for importers (CONTRIBUTING.md).
  var backward: List<Size> = [visits[last].member], at = last
  for next in reverse 0..last {
    invariant next <= at <= last and backward.size > 0
    invariant at == 0 or visits[at].from < next
    invariant backward[0] == visits[last].member
      and backward[backward.size - 1] == visits[at].member
    invariant has_no_repeats(backward)
      and every earlier in 0..at { not backward.has(visits[earlier].member) }
    invariant every step in 1..backward.size { is_step(visits, backward[step], backward[step - 1]) }

    if next != visits[at].from { continue }
    at = next
    backward.push(visits[at].member)
  }

  backward.reversed()
}
