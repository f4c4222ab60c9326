// Lemmas about where first choices lead.

part of fallbacks

proof fn leads_to_self(choices: [Choices], member: Int) {
  about leads_to(choices, member, member)
  claim leads_to(choices, member, member)
}

proof fn leads_to_choice(choices: [Choices], member: Int, proxy: Size) {
  require 0 <= member < choices.size and choices[member].first.has(proxy)
  claim leads_to(choices, member, proxy)
}

proof fn leads_on(choices: [Choices], start: Int, middle: Int, end: Int) {
  about leads_to(choices, start, middle), leads_to(choices, middle, end)

  require leads_to(choices, start, middle), leads_to(choices, middle, end)

  claim leads_to(choices, start, end)
}

pub proof fn stays_in(choices: [Choices], group: Group, start: Int, end: Int) {
  require is_closed(choices, group),
    group.includes.get(start) == true,
    leads_to(choices, start, end)
  claim group.includes.get(end) == true
}

// A trial can move on through its choices, or learn of an earlier trial that it leads to.
proof fn stays_at(choices: [Choices], trials: [Trial], at: Int, trial: Trial) {
  require 0 <= at < trials.size and are_at(choices, trials, at)
  require trial.member == trials[at].member and trial.from == trials[at].from
  require trial.earliest <= at and leads_to(choices, trial.member, trials[trial.earliest].member)
  claim are_at(choices, trials.with_item_at(at, trial), at)
}
