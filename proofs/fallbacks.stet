// Lemmas about where first choices lead.

part of fallbacks

proof fn leads_to_self(choices: [Choices], member: Int) {
  about leads_to(choices, member, member)
  claim leads_to(choices, member, member)
}

proof fn leads_to_choice(choices: [Choices], member: Int, proxy: Size) {
  require 0 <= member < choices.size and choices[member].first.has(proxy)
  claim leads_to(choices, member, proxy)
}

proof fn leads_on(choices: [Choices], start: Int, middle: Int, end: Int) {
  about leads_to(choices, start, middle), leads_to(choices, middle, end)

  require leads_to(choices, start, middle), leads_to(choices, middle, end)

  claim leads_to(choices, start, end)
}

pub proof fn stays_in(choices: [Choices], group: Group, start: Int, end: Int) {
  require is_closed(choices, group),
    group.includes.get(start) == true,
    leads_to(choices, start, end)
  claim group.includes.get(end) == true
}

// The rest take the search a step at a time, for importers (CONTRIBUTING.md).

proof fn starts_alone(choices: [Choices], trials: [Trial]) {
  require trials.size == 1 and are_in_order(choices, trials)
  claim are_at(choices, trials, 0)
}

proof fn all_lead_here(choices: [Choices], trials: [Trial], at: Int) {
  require 0 <= at < trials.size and are_in_order(choices, trials) and are_at(choices, trials, at)
  claim every trial in trials { leads_to(choices, trial.member, trials[at].member) }
  claim leads_to(choices, trials[at].member, trials[trials[at].earliest].member)
}

proof fn stays_at(choices: [Choices], trials: [Trial], at: Int, trial: Trial) {
  require 0 <= at < trials.size and are_at(choices, trials, at)
  require trial.member == trials[at].member and trial.from == trials[at].from
  require trial.earliest <= at and leads_to(choices, trial.member, trials[trial.earliest].member)
  claim are_at(choices, trials.with_item_at(at, trial), at)
}

proof fn goes_on(choices: [Choices], trials: [Trial], at: Int, trial: Trial) {
  require 0 <= at < trials.size and are_at(choices, trials, at)
  require trial.member < choices.size and trial.from == at and trial.earliest == trials.size
  require leads_to(choices, trials[at].member, trial.member)
  claim are_at(choices, trials + [trial], trials.size)
}

proof fn backs_out(choices: [Choices], trials: [Trial], at: Int) {
  require 0 <= at < trials.size and are_in_order(choices, trials) and are_at(choices, trials, at)

  spec trial = trials[at]
  claim if at > 0 { are_at(choices, trials[..at], trial.from) }
  claim if trial.earliest < at {
    from = trials[trial.from]
    are_at(choices, trials, trial.from)
      and leads_to(choices, from.member, trials[trial.earliest].member)
      and leads_to(choices, from.member, trials[from.earliest].member)
  }
}
