// Resolves 10,000 members under limits that displace about half of them. Weights are from 1 to 100,
// a list has up to three proxies, and a tenth of the members are active.

import delegation { Association, Limits, Member }
import random
import tasks
import ./sizing { check, name, vote_within }

const size = 10_000
const active_count = size / 10

// Each case takes under a second. This leaves room for a slow machine, but not for
// resolving the whole association again for each displaced member.
const budget = tasks.Limits { cpu: :total(10s) }

// Whom a member names: anyone at all, someone just before them in the list, which makes chains
// thousands long, or most often one of the first few.
type Shape = anyone | neighbors | popular

fn pick_member(edit rng: random.Rng, shape: Shape, at: Int) -> Member {
  var member = Member { name: name(at), weight: 1 + rng.below(100) }
  member.general = List.filled_by(3, _ => pick_proxy(edit rng, shape, at))
  member.by_topic["budget"] = List.filled_by(rng.below(4), _ => pick_proxy(edit rng, shape, at))
  member
}

fn pick_proxy(edit rng: random.Rng, shape: Shape, at: Int) -> Text {
  name(match shape {
    :anyone => rng.below(size)
    :neighbors => max(at - 1 - rng.below(6), 0)
    :popular => rng.below(1 + rng.below(1 + rng.below(size)))
  })
}

fn check_cost(shape: Shape, limits: Limits, personal: Map<Text, Limits> = Map()) {
  var rng = random.new(1)
  club = Association.new(List.filled_by(size, at => pick_member(edit rng, shape, at)))

  displaced = vote_within(shape.name, budget, club, active_count, limits, personal).displaced().size
  check(4500 <= displaced <= 5500, "with {shape.name}, {displaced} displaced is about half")
}

fn main() {
  check_cost(:anyone, Limits { weight: 300 })
  check_cost(:anyone, Limits { weight: 350, others: 6 })
  check_cost(:neighbors, Limits { weight: 200_000 })
  check_cost(:popular, Limits { others: 4 })

  // Half of the active people take nobody, so nearly all of the displaced find room.
  refusing = Map.of_pairs(List.filled_by(active_count / 2, at => (name(at), Limits { others: 0 })))
  check_cost(:anyone, Limits {}, refusing)
}
