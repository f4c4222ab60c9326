// Naming a chair should add little to the time, with 100,000 members of whom half are blank.

import delegation { Association, Limits, Member, Outcome }
import random
import ./sizing { name }

const size = 100_000
const active_count = size / 10

// The quickest of several runs, since the machine may be busy.
fn best_time<E>(listed: Int, resolve: fn() -> Outcome fails E) -> Duration fails E {
  var best = 1h
  for _ in 0..5 {
    started = Clock.monotonic()
    vote = resolve()
    best = min(best, Clock.monotonic() - started)

    given = vote.given_to_chair().size
    if given != listed { panic("the minutes list {given} members, and not {listed}") }
  }

  best
}

fn check_cost<E>(what: Str, listed: Int, resolve: fn(Text?) -> Outcome fails E) fails E {
  without = best_time(0, () => resolve(none))
  chaired = best_time(listed, () => resolve(name(0)))
  report = "{what}: {without} with no chair, and {chaired} with one"
  Console.print(report)

  // This leaves room for noise, but not for a search for each blank member.
  if chaired > without * 2 + 200ms { panic("{report}") }
}

fn main() {
  // The odd members are blank.
  var rng = random.new(1)
  club = Association.new(List.filled_by(size, at => {
    general = List.filled_by(if at % 2 == 0 { 3 } else { 0 }, _ => name(rng.below(size)))
    Member { name: name(at), weight: 1, general }
  }))

  active = List.filled_by(active_count, at => name(2 * at))
  check_cost("no limits", size / 2, chair => club.resolve("budget", active, chair))

  usual = club.resolve("budget", active).wielded[name(0)]
  for room in [0, size / 4, size / 2] {
    personal = Map.of_pairs([(name(0), Limits { weight: usual + room })])
    check_cost("room for {room}", room, chair => {
      club.resolve_within("budget", active, Limits {}, personal, chair)
    })
  }
}
