// Compares the package with a slow model, which lists every chain and picks the best.

import delegation { Association, Member }
import random

// A chain, and the rank that each person on it gave the next.
data Candidate { names: List<Text>, ranks: List<Int> }

// Every way of going on from this start to an active person, without meeting anyone twice.
fn candidates(proxies: Map<Text, List<Text>>, active: [Text], start: Candidate) -> List<Candidate> {
  last = start.names[start.names.size - 1]
  if active.has(last) { return [start] }

  var found = List<Candidate>()
  for rank, proxy in proxies[last] {
    if start.names.has(proxy) { continue }
    longer = Candidate { names: start.names + [proxy], ranks: start.ranks + [rank] }
    found.append(candidates(proxies, active, longer))
  }

  found
}

fn best_chain(proxies: Map<Text, List<Text>>, active: [Text], name: Str) -> List<Text>? {
  all = candidates(proxies, active, Candidate { names: [name], ranks: [] })
  all.min_by(candidate => (candidate.ranks.size, candidate.ranks[..]))?.names
}

fn applicable(members: [Member], topic: Str, active: [Text]) -> Map<Text, List<Text>> {
  var first = Map<Text, List<Text>>(), both = Map<Text, List<Text>>()
  for member in members {
    specific: List<Text> = member.by_topic.get(topic) else []
    first[member.name] = if specific.is_empty() { member.general } else { specific }
    both[member.name] = specific + member.general
  }

  Map.of(members, member => {
    falls_back = best_chain(first, active, member.name) is none
    (member.name, if falls_back { both[member.name] } else { first[member.name] })
  })
}

fn check_against_model(members: [Member], topic: Str, active: [Text]) {
  vote = Association.new(members).resolve(topic, active)
  proxies = applicable(members, topic, active)
  var wielded = Map<Text, Int>(), chains = Map<Text, List<Text>>(), stranded = List<Member>()
  for member in members {
    best = best_chain(proxies, active, member.name)
    expect vote.chain(member.name) == best
    if best is some(chain) {
      wielder = chain[chain.size - 1]
      expect vote.wielder(member.name) == wielder
      wielded.get_or_insert(wielder, 0) += member.weight
      chains[member.name] = chain
    } else {
      expect vote.wielder(member.name) is none
      stranded.push(member)
    }
  }

  expect vote.wielded == wielded and vote.chains() == chains
  expect vote.stranded.keys() == stranded.map(member => member.name)
  expect vote.unused == stranded.sum(member => member.weight)

  // `==` ignores a Map's order, so that's checked separately.
  var listed = List<Text>()
  for name in active { listed.push_unique(name) }
  expect vote.wielded.keys() == listed
  expect vote.chains().values().map(chain => chain.size).is_sorted()
}

// Up to three names, which may repeat.
fn pick_names(edit rng: random.Rng, member_count: Size) -> List<Text> {
  List.filled_by(rng.below(4), _ => "m{rng.below(member_count)}")
}

// For each topic, a member may have no entry, an empty one, or one with proxies.
fn pick_member(edit rng: random.Rng, number: Int, member_count: Size) -> Member {
  // A weight is 0 or a bit of its own, so a sum shows exactly whose weights are in it.
  weight = if rng.below(4) == 0 { 0 } else { 1 << number }
  var member = Member { name: "m{number}", weight, general: pick_names(edit rng, member_count) }
  for topic in ["budget", "garden"] {
    if rng.below(3) > 0 { member.by_topic[topic] = pick_names(edit rng, member_count) }
  }

  member
}

fn check_random_association(edit rng: random.Rng) {
  size = 1 + rng.below(9)
  var members = List.filled_by(size, number => pick_member(edit rng, number, size))
  active = pick_names(edit rng, size)
  for topic in ["budget", "garden", "other"] {
    rng.shuffle(edit members)
    check_against_model(members, topic, active)
  }
}

test "random associations match the model, in any order" {
  var rng = random.new(1)
  for _ in 0..3000 { check_random_association(edit rng) }
}

// This lets `stet test --for 5m` try associations that the fixed seed never draws.
test "an association from any seed matches the model" (seed: u64) {
  var rng = random.new(seed)
  check_random_association(edit rng)
}
