// Resolves long lines of members under limits, in little memory. Written out, their chains would
// take gigabytes.

import delegation { Association, Limits, Member, Outcome }
import tasks

const limits = tasks.Limits { cpu: :total(40s), memory: 200 << 20 }

fn name(number: Int) -> Text { "member {number}" }

fn check(holds: Bool, what: Str) {
  if not holds { panic("not true: {what}") }
}

// The first few members are active.
fn resolve(what: Str, members: [Member], present: Int, pair: Limits) -> Outcome {
  club = Association.new(members)
  active = List.filled_by(present, name)
  tasks.isolated(limits: limits, () => club.resolve_within("budget", active, pair)) catch e {
    panic("{what}: {e}")
  }
}

// The third member names the first two, and each later one names the member just before.
fn one_line() {
  members = List.filled_by(40_000, at => {
    general: List<Int> = if at < 2 { [] } else if at == 2 { [0, 1] } else { [at - 1] }
    Member { name: name(at), weight: 1, general: general.map(name) }
  })

  vote = resolve("one line", members, 2, Limits { others: 20_000 })
  check(vote.wielded.values() == [20_001, 19_999] and vote.unused == 0, "the two carry everything")
  check(vote.displaced().keys() == List.filled_by(19_998, at => name(20_002 + at)), "the last move")
  check(
    vote.chain(name(39_999)) == List.filled_by(39_998, at => name(39_999 - at)) + [name(1)],
    "the last member's chain runs down the line to the second",
  )
}

fn main() { one_line() }
