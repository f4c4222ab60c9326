// What the scripts share that limit the time and memory of large votes.

import delegation { Association, Limits, Outcome }
import tasks

pub fn name(number: Int) -> Text { "member {number}" }

pub fn check(holds: Bool, what: Str) {
  if not holds { panic("not true: {what}") }
}

// Does the work and prints how long it took. It panics if the work fails, or goes over the budget.
pub fn run_within<R: Copy + Owned, E: Copy + Shown>(
  what: Str,
  budget: tasks.Limits,
  work: concurrent fn() -> R fails E,
) -> R {
  started = Clock.monotonic()
  answer = tasks.isolated(limits: budget, work) catch e { panic("{what}: {e}") }
  Console.print("{what}: {Clock.monotonic() - started}")
  answer
}

// A vote under limits, in which the first few members are active.
pub fn vote_within(
  what: Str,
  budget: tasks.Limits,
  club: Association,
  active_count: Size,
  everyone: Limits,
  personal: Map<Text, Limits> = Map(),
) -> Outcome {
  active = List.filled_by(active_count, name)
  run_within(what, budget, () => club.resolve_within("budget", active, everyone, personal))
}
