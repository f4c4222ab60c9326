// Lemmas about where first choices lead.

part of fallbacks

proof fn leads_to_self(choices: [Choices], member: Int) {
  about leads_to(choices, member, member)
  claim leads_to(choices, member, member)
}

proof fn leads_to_choice(choices: [Choices], member: Int, proxy: Size) {
  require 0 <= member < choices.size and choices[member].first.has(proxy)
  claim leads_to(choices, member, proxy)
}

proof fn leads_on(choices: [Choices], start: Int, middle: Int, end: Int) {
  about leads_to(choices, start, middle), leads_to(choices, middle, end)

  require leads_to(choices, start, middle), leads_to(choices, middle, end)

  claim leads_to(choices, start, end)
}

pub proof fn stays_in(choices: [Choices], group: Group, start: Int, end: Int) {
  require is_closed(choices, group),
    group.includes.get(start) == true,
    leads_to(choices, start, end)
  claim group.includes.get(end) == true
}

proof fn fewer_are_unsettled(before: [Int], after: [Int], weight: Int, settled: Int) {
  require before.size == after.size
    and every member, was in before { after[member] < weight or was >= weight }
  claim count_unsettled(after, weight) <= count_unsettled(before, weight)
  claim if 0 <= settled < before.size and after[settled] < weight <= before[settled] {
    count_unsettled(after, weight) < count_unsettled(before, weight)
  }

  decreases before.size

  if before.size > 0 {
    fewer_are_unsettled(before[..before.size - 1], after[..after.size - 1], weight, settled)
  }
}
