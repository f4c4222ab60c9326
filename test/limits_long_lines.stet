// Resolves long lines of members under limits, in little memory. Written out, their chains would
// take gigabytes.

import delegation { Association, Limits, Member, Outcome }
import random
import tasks
import ./sizing { check, name, vote_within }

// A vote may take memory only in proportion to its members.
const bytes_per_member = 3000

fn resolve(what: Str, members: [Member], present: Size, pair: Limits) -> Outcome {
  budget = tasks.Limits { memory: members.size * bytes_per_member }
  vote_within(what, budget, Association.new(members), present, pair)
}

// The third member names the first two, and each later one names the member just before.
fn one_line() {
  members = List.filled_by(40_000, at => {
    general: List<Int> = if at < 2 { [] } else if at == 2 { [0, 1] } else { [at - 1] }
    Member { name: name(at), weight: 1, general: general.map(name) }
  })

  vote = resolve("one line", members, 2, Limits { others: 20_000 })
  check(vote.wielded.values() == [20_001, 19_999] and vote.unused == 0, "the two carry everything")
  check(vote.displaced().keys() == List.filled_by(19_998, at => name(20_002 + at)), "the last move")
  check(
    vote.chain(name(39_999)) == List.filled_by(39_998, at => name(39_999 - at)) + [name(1)],
    "the last member's chain runs down the line to the second",
  )
}

// Each member names the one just before, or three of the last few. Or the line is of topic proxies,
// and everyone could fall back on the member two places before.
type Line = single | braided | by_topic

// The head of the line names all of the active people, or a different go-between for each.
type Head = direct | indirect

fn check_line(line: Line, head: Head, present: Int, heaviest: Int) {
  var rng = random.new(1)
  first = 2 * present
  members = List.filled_by(8000, at => {
    var member = Member { name: name(at), weight: 1 + rng.below(heaviest) }
    if at > first {
      match line {
        :single => member.general = [name(at - 1)]
        :braided => member.general = List.filled_by(3, _ => name(max(at - 1 - rng.below(3), first)))
        :by_topic => {
          member.by_topic["budget"] = [name(at - 1)]
          member.general = [name(max(at - 2, first))]
        }
      }
    } else if at == first {
      member.general =
        List.filled_by(present, rank => name(if head is :direct { rank } else { present + rank }))
    } else if at >= present {
      member.general = [name(at - present)]
    }

    member
  })

  what = "a {line.name} line, with {present} {head.name} proxies and weights up to {heaviest}"
  vote =
    resolve(what, members, present, Limits { weight: members.sum(each => each.weight) / present })
  moved = vote.displaced().count((each, _) => not vote.stranded.has(each))
  check(moved > 3000, "in {what}, thousands get new chains")
}

fn main() {
  one_line()
  for line in Line.all {
    for head in Head.all {
      for (present, heaviest) in [(2, 1), (200, 100)] { check_line(line, head, present, heaviest) }
    }
  }
}
