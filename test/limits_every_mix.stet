// Whatever the proxies, the weights and the limits, a vote whose chains are short should take not
// much longer under limits than without. This tries every mix of a few kinds of each.

import delegation { Association, Limits, Member }
import random
import tasks
import ./sizing { check, name, vote_within }

const size = 40_000
const active_count = size / 10

// The slowest takes about a second. A pass over everyone for each displaced member takes five or
// more.
const budget = tasks.Limits { cpu: :total(4s) }

// Whom everyone names: anyone, the same slate, the first member and then any active person, or an
// absent hub who names the slate. Or else a full person, and then absentees who lead to nobody
// else.
type Shape = anyone | slate | forms | hub | dead_end

// Those proxies are general, or are for the topic with another active person to fall back on.
type Instructions = general | by_topic
type Weights = equal | mixed | falling
type Limit = weight | others

fn pick_proxies(edit rng: random.Rng, shape: Shape, at: Int) -> List<Int> {
  match shape {
    :anyone => List.filled_by(3, _ => rng.below(size))
    :slate => List.filled_by(10, rank => rank)
    :forms => [0, rng.below(active_count)]
    :hub => if at == active_count { List.filled_by(100, rank => rank) } else { [active_count] }
    :dead_end => [0] + List.filled_by(2, _ => active_count + rng.below(size - active_count))
  }
}

fn pick_club(shape: Shape, instructions: Instructions, weights: Weights) -> Association {
  var rng = random.new(1)
  Association.new(List.filled_by(size, at => {
    weight = match weights {
      :equal => 1
      :mixed => 1 + rng.below(100)
      :falling => 2 * size - at
    }

    var member = Member { name: name(at), weight }
    proxies = pick_proxies(edit rng, shape, at).map(name)
    match instructions {
      :general => member.general = proxies
      :by_topic => {
        member.by_topic["budget"] = proxies
        member.general = [name(rng.below(active_count))]
      }
    }

    member
  }))
}

fn check_cost(what: Str, club: Association, limit: Limit) {
  // There's room for about half of the members.
  pair = match limit {
    :weight => Limits { weight: club.total / active_count / 2 }
    :others => Limits { others: 4 }
  }

  displaced = vote_within(what, budget, club, active_count, pair).displaced().size
  check(displaced >= size / 4, "with {what}, {displaced} displaced is at least a quarter")
}

fn main() {
  for shape in Shape.all {
    for instructions in Instructions.all {
      for weights in Weights.all {
        club = pick_club(shape, instructions, weights)
        for limit in Limit.all {
          what = "{shape.name}, {instructions.name}, {weights.name} weights, limit on {limit.name}"
          check_cost(what, club, limit)
        }
      }
    }
  }
}
