// Resolves votes of up to 100,000 members, under ordinary limits that displace most of them.

import delegation { Association, Limits, Member, Outcome }
import random
import tasks
import ./sizing { check, name, vote_within }

const size = 100_000
const active_count = size / 10

// These leave room for a slow machine, but not for a pass over everyone for each displaced member.
const budget = tasks.Limits { cpu: :total(5s) }
const random_budget = tasks.Limits { cpu: :total(30s) }

fn pick_names(edit rng: random.Rng, count: Int) -> List<Text> {
  List.filled_by(count, _ => name(rng.below(size)))
}

fn random_proxies() {
  var rng = random.new(1)
  members = List.filled_by(size, at => {
    var member = Member { name: name(at), weight: 1 + rng.below(100) }
    member.general = pick_names(edit rng, 3)
    member.by_topic["budget"] = pick_names(edit rng, rng.below(4))
    member
  })

  club = Association.new(members)
  vote = vote_within("random proxies", random_budget, club, active_count, Limits { weight: 300 })
  check(45_000 <= vote.displaced().size <= 55_000, "about half are displaced")
}

fn everyone_is_full() {
  var rng = random.new(1)
  members = List.filled_by(size, at => {
    var general = pick_names(edit rng, 3)
    if active_count <= at < 3 * active_count { general[0] = name(at % active_count) }
    Member { name: name(at), weight: 1, general }
  })

  club = Association.new(members)
  vote = vote_within("everyone is full", budget, club, active_count, Limits { others: 2 })
  check(vote.wielded.values() == List.filled(active_count, 3), "each active person carries 3")
  check(vote.stranded.keys() == List.filled_by(70_000, at => name(30_000 + at)), "the last are out")
  check(vote.unused == 70_000, "their weight is unused")
}

fn rank_one_slate(member_count: Int, slate_size: Int, others: Int) -> Outcome {
  slate = List.filled_by(slate_size, name)
  members = List.filled_by(member_count, at => Member { name: name(at), weight: 1, general: slate })
  club = Association.new(members)
  vote_within("a slate of {slate_size}", budget, club, slate_size, Limits { others })
}

fn one_slate() {
  vote = rank_one_slate(size, 20, others: 5000)
  check(vote.wielded.values() == List.filled(19, 5001) + [4981], "the slate fills up in order")
  check(vote.displaced().size == 94_980 and vote.unused == 0, "the displaced all find room")

  long = rank_one_slate(10_000, 300, others: 33)
  check(
    long.wielded.values() == List.filled(293, 34) + [32] + List.filled(6, 1),
    "the long slate fills up in order",
  )
}

fn second_proxy(at: Int) -> Text { name(1 + at % (active_count - 1)) }

fn plain_forms() {
  members = List.filled_by(size, at => {
    general: List<Text> = if at < active_count { [] } else { [name(0), second_proxy(at)] }
    Member { name: name(at), weight: 1, general }
  })

  club = Association.new(members)
  vote = vote_within("plain forms", budget, club, active_count, Limits { others: 20 })
  displaced = vote.displaced()
  check(vote.wielded[name(0)] == 21 and vote.unused == 0, "the first member carries 21")
  check(displaced.size == 89_980, "the rest are displaced")
  for at in size - 89_980..size {
    check(displaced[name(at)] == name(0), "they're displaced from the first member")
    check(vote.chain(name(at)) == [name(at), second_proxy(at)], "they go to their second proxy")
  }
}

fn main() {
  random_proxies()
  everyone_is_full()
  one_slate()
  plain_forms()
}
