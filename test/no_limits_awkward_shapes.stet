// Resolves large associations in the shapes that would overflow a recursive search's stack, or take
// a careless one quadratic time.

import delegation { Association, Member }
import tasks
import ./sizing { check, name, run_within }

const size = 500_000

// Each shape takes about a second. This leaves room for a slow machine, but not for quadratic time.
const budget = tasks.Limits { cpu: :total(15s) }

// Everyone names the next member, and the last names the first.
fn one_long_loop() {
  club = Association.new(List.filled_by(size, at => {
    Member { name: name(at), weight: 1, general: [name((at + 1) % size)] }
  }))

  vote = club.resolve("budget", [name(0)])
  check(vote.wielded[name(0)] == size, "the one active member carries everything")
  check(vote.chain(name(1))?.size == size, "the longest chain has everyone on it")
  for at in 0..size {
    check(vote.wielder(name(at)) == name(0), "everyone has the same wielder")
  }

  check(club.resolve("budget", []).unused == size, "a closed loop's weight is unused")
}

// Everyone falls back from a loop to one member, who is listed as active again and again.
fn one_popular_fallback() {
  club = Association.new(List.filled_by(size, at => {
    by_topic: Map<Text, List<Text>> = Map.of_pairs([("budget", [name(max(at - 1, 1))])])
    Member { name: name(at), weight: 1, general: [name(0)], by_topic }
  }))

  vote = club.resolve("budget", List.filled(size, name(0)))
  check(vote.wielded[name(0)] == size, "the general proxy carries everything")
  check(vote.chains().size == size, "everyone has a chain")
}

// One member ranks everyone, and the worse-ranked half are active.
fn one_long_ranking() {
  everyone = List.filled_by(size, at => name(at))
  var members = everyone.map(each => Member { name: each, weight: 1 })
  members[0].general = everyone
  vote = Association.new(members).resolve("budget", everyone[size / 2..].reversed())
  check(vote.wielder(name(0)) == name(size / 2), "the best-ranked active proxy is chosen")
  check(vote.unused == size / 2 - 1, "the absentees' weight is unused")
}

// The members are in pairs, and each names both of the pair before. So the number of shortest
// chains doubles with every pair.
fn a_tie_at_every_step() {
  club = Association.new(List.filled_by(size, at => {
    pair = at - at % 2
    general: List<Text> = if pair == 0 { [] } else { [name(pair - 1), name(pair - 2)] }
    Member { name: name(at), weight: 1, general }
  }))

  vote = club.resolve("budget", [name(0), name(1)])
  check(vote.wielded.values() == [1, size - 1], "every tie goes to the better rank")
}

fn main() {
  run_within("one long loop", budget, one_long_loop)
  run_within("one popular fallback", budget, one_popular_fallback)
  run_within("one long ranking", budget, one_long_ranking)
  run_within("a tie at every step", budget, a_tie_at_every_step)
}
