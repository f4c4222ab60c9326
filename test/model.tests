// Compares the package with a slow model, which lists every chain and picks the best.

import delegation { Association, Limits, Member, Outcome }
import random

// A chain, and the rank that each person on it gave the next.
data Candidate { names: List<Text>, ranks: List<Int> }

// Every way of going on from this start to an active person, without meeting anyone twice.
fn candidates(proxies: Map<Text, List<Text>>, active: [Text], start: Candidate) -> List<Candidate> {
  last = start.names[start.names.size - 1]
  if active.has(last) { return [start] }

  var found = List<Candidate>()
  for rank, proxy in proxies[last] {
    if start.names.has(proxy) { continue }
    longer = Candidate { names: start.names + [proxy], ranks: start.ranks + [rank] }
    found.append(candidates(proxies, active, longer))
  }

  found
}

fn best_chain(proxies: Map<Text, List<Text>>, active: [Text], name: Str) -> List<Text>? {
  all = candidates(proxies, active, Candidate { names: [name], ranks: [] })
  all.min_by(candidate => (candidate.ranks.size, candidate.ranks[..]))?.names
}

fn applicable(members: [Member], topic: Str, active: [Text]) -> Map<Text, List<Text>> {
  var first = Map<Text, List<Text>>(), both = Map<Text, List<Text>>()
  for member in members {
    specific: List<Text> = member.by_topic.get(topic) else []
    first[member.name] = if specific.is_empty() { member.general } else { specific }
    both[member.name] = specific + member.general
  }

  Map.of(members, member => {
    falls_back = best_chain(first, active, member.name) is none
    (member.name, if falls_back { both[member.name] } else { first[member.name] })
  })
}

type Chains = Map<Text, List<Text>>

fn usual_chains(members: [Member], topic: Str, active: [Text]) -> Chains {
  proxies = applicable(members, topic, active)
  var chains = Chains()
  for member in members {
    if best_chain(proxies, active, member.name) is some(chain) { chains[member.name] = chain }
  }

  chains
}

// The blank members, if there's an active chair for them to appoint, each with their chain.
fn chains_to_chair(members: [Member], topic: Str, active: [Text], chair: Text?) -> Chains {
  var chains = Chains()
  for member in members {
    named = member.general.size + (member.by_topic.get(topic)?.size else 0)
    if named == 0 and not active.has(member.name) and chair is some(name) and active.has(name) {
      chains[member.name] = [member.name, name]
    }
  }

  chains
}

// Whether the wielder would be within both limits, if the newcomer joined those who have chains.
fn has_room(
  members: [Member],
  chains: Chains,
  wielder: Text,
  pair: Limits,
  newcomer: Member,
) -> Bool {
  carried = members.filter(member => chains.get(member.name)?.last() == wielder) + [newcomer]
  weight = carried.sum(member => member.weight)
  others = carried.count(member => member.name != wielder and member.weight > 0)
  newcomer.weight == 0
    or (weight <= (pair.weight else weight) and others <= (pair.others else others))
}

fn check_with_limits(
  members: [Member],
  topic: Str,
  active: [Text],
  everyone: Limits,
  personal: Map<Text, Limits>,
  chair: Text? = none,
) {
  pairs: Map<Text, Limits> = Map.of(active, name => (name, personal.get(name) else everyone))
  var usual = usual_chains(members, topic, active)
  delegators = members.filter(member => usual.has(member.name) and not active.has(member.name))

  var chains = usual.filter((name, _) => active.has(name)), displaced = List<Member>()
  for member in delegators.sorted_by(member => usual[member.name].size) {
    chain = usual[member.name]
    wielder = chain[chain.size - 1]
    if has_room(members, chains, wielder, pairs[wielder], member) {
      chains[member.name] = chain
    } else {
      displaced.push(member)
    }
  }

  for member in displaced {
    full = active.filter(name => not has_room(members, chains, name, pairs[name], member))
    supposed = members.map(each => if full.has(each.name) {
      Member { name: each.name, weight: each.weight }
    } else {
      each
    })

    left = active.filter(name => not full.has(name))
    if best_chain(applicable(supposed, topic, left), left, member.name) is some(chain) {
      chains[member.name] = chain
    }
  }

  // Nobody else's chain may depend on the chair, so the blank members get what room is left.
  blanks = chains_to_chair(members, topic, active, chair)
  for member in members {
    chain = blanks.get(member.name) else continue
    usual[member.name] = chain
    if has_room(members, chains, chain[1], pairs[chain[1]], member) {
      chains[member.name] = chain
    } else {
      displaced.push(member)
    }
  }

  vote = Association.new(members).resolve_within(topic, active, everyone, personal, chair)
  check_answers(vote, members, active, chains)
  expect vote.given_to_chair() == blanks.keys().filter(name => chains.has(name))

  listed =
    members.map(member => member.name).filter(name => displaced.any(each => each.name == name))
  expect vote.displaced().keys() == listed
  expect vote.displaced().all((name, wielder) => usual[name].last() == wielder)
  expect vote.displaced_unused
    == displaced.filter(member => not chains.has(member.name)).sum(member => member.weight)
}

fn check_against_model(members: [Member], topic: Str, active: [Text], chair: Text? = none) {
  var chains = usual_chains(members, topic, active)
  blanks = chains_to_chair(members, topic, active, chair)
  for name, chain in blanks { chains[name] = chain }

  vote = Association.new(members).resolve(topic, active, chair)
  check_answers(vote, members, active, chains)
  expect vote.given_to_chair() == blanks.keys()
  expect vote.displaced().is_empty() and vote.displaced_unused == 0
}

fn check_answers(vote: Outcome, members: [Member], active: [Text], chains: Chains) {
  var wielded = Map<Text, Int>(), stranded = List<Member>()
  for member in members {
    best = chains.get(member.name)
    expect vote.chain(member.name) == best
    if best is some(chain) {
      wielder = chain[chain.size - 1]
      expect vote.wielder(member.name) == wielder
      wielded.get_or_insert(wielder, 0) += member.weight
    } else {
      expect vote.wielder(member.name) is none
      stranded.push(member)
    }
  }

  expect vote.wielded == wielded and vote.chains() == chains
  expect vote.stranded.keys() == stranded.map(member => member.name)
  expect vote.unused == stranded.sum(member => member.weight)

  // `==` ignores a Map's order, so that's checked separately.
  var listed = List<Text>()
  for name in active { listed.push_unique(name) }
  expect vote.wielded.keys() == listed
  expect vote.chains().values().map(chain => chain.size).is_sorted()
}

// Up to three names, which may repeat.
fn pick_names(edit rng: random.Rng, member_count: Size) -> List<Text> {
  List.filled_by(rng.below(4), _ => "m{rng.below(member_count)}")
}

// For each topic, a member may have no entry, an empty one, or one with proxies.
fn pick_member(edit rng: random.Rng, number: Int, member_count: Size) -> Member {
  // A weight is 0 or a bit of its own, so a sum shows exactly whose weights are in it.
  weight = if rng.below(4) == 0 { 0 } else { 1 << number }
  var member = Member { name: "m{number}", weight, general: pick_names(edit rng, member_count) }
  for topic in ["budget", "garden"] {
    if rng.below(3) > 0 { member.by_topic[topic] = pick_names(edit rng, member_count) }
  }

  member
}

fn check_random_association(edit rng: random.Rng) {
  size = 1 + rng.below(9)
  var members = List.filled_by(size, number => pick_member(edit rng, number, size))
  active = pick_names(edit rng, size)
  for topic in ["budget", "garden", "other"] {
    rng.shuffle(edit members)
    check_against_model(members, topic, active)
  }
}

test "random associations match the model, in any order" {
  var rng = random.new(1)
  for _ in 0..3000 { check_random_association(edit rng) }
}

// This lets `stet test --for 5m` try associations that the fixed seed never draws.
test "an association from any seed matches the model" (seed: u64) {
  var rng = random.new(seed)
  check_random_association(edit rng)
}

fn pick_limits(edit rng: random.Rng) -> Limits {
  var pair = Limits {}
  if rng.below(3) > 0 { pair.weight = rng.below(9) }
  if rng.below(3) > 0 { pair.others = rng.below(3) }
  pair
}

// The weights are small, so that a member often just fits or just doesn't.
fn check_random_limits(edit rng: random.Rng) {
  size = 1 + rng.below(12)
  var members = List.filled_by(size, number => pick_member(edit rng, number, size))
  for edit member in members { member.weight = rng.below(4) }

  active = pick_names(edit rng, size) + pick_names(edit rng, size)
  for topic in ["budget", "garden", "other"] {
    rng.shuffle(edit members)
    var personal = Map<Text, Limits>()
    for name in pick_names(edit rng, size) { personal[name] = pick_limits(edit rng) }
    check_with_limits(members, topic, active, pick_limits(edit rng), personal)
  }
}

test "random associations match the model under random limits" {
  var rng = random.new(2)
  for _ in 0..3000 { check_random_limits(edit rng) }
}

test "limits from any seed match the model" (seed: u64) {
  var rng = random.new(seed)
  check_random_limits(edit rng)
}

// About a third of the members name nobody for the budget, and the chair is usually active.
fn check_random_chair(edit rng: random.Rng) {
  size = 1 + rng.below(12)
  var members = List.filled_by(size, number => pick_member(edit rng, number, size))
  for edit member in members {
    if rng.below(2) == 0 { member.general = [] }
  }

  rng.shuffle(edit members)
  chair = "m{rng.below(size)}"
  var active = pick_names(edit rng, size)
  if rng.below(4) > 0 { active.insert(rng.below(active.size + 1), chair) }
  check_against_model(members, "budget", active, chair)

  for edit member in members { member.weight = rng.below(4) }
  var personal = Map<Text, Limits>()
  for name in pick_names(edit rng, size) { personal[name] = pick_limits(edit rng) }
  check_with_limits(members, "budget", active, pick_limits(edit rng), personal, chair)
}

test "random associations match the model with a chair, with and without limits" {
  var rng = random.new(3)
  for _ in 0..5000 { check_random_chair(edit rng) }
}

test "a chair from any seed matches the model" (seed: u64) {
  var rng = random.new(seed)
  check_random_chair(edit rng)
}

// The model can't list every chain of a larger association. So this asks `resolve`, whose chains
// are proved, for a member's chain if the people who lack room were absent and had named no
// proxies.
fn chain_avoiding(members: [Member], active: [Text], full: [Text], name: Str) -> List<Text>? {
  supposed = members.map(each => if full.has(each.name) {
    Member { name: each.name, weight: each.weight }
  } else {
    each
  })

  Association.new(supposed).resolve("budget", active.filter(each => not full.has(each))).chain(name)
}

// Many are displaced in turn, so what one search finds out may be out of date for the next. Proxies
// are often neighbors, which makes long chains and loops within loops.
fn check_random_crowd(edit rng: random.Rng) {
  size = 15 + rng.below(30)
  reach = [2, 4, size][rng.below(3)]
  heaviest = [1, 3, 20][rng.below(3)]
  members = List.filled_by(size, at => {
    lists = List.filled_by(2, _ => List.filled_by(rng.below(4), _ => {
      "m{(at + size - reach + rng.below(2 * reach + 1)) % size}"
    }))

    var member = Member { name: "m{at}", weight: 1 + rng.below(heaviest), general: lists[0] }
    member.by_topic["budget"] = lists[1]
    member
  })

  var pairs = Map<Text, Limits>()
  for _ in 0..2 + rng.below(size / 4) {
    pairs["m{rng.below(size)}"] = Limits {
      weight: rng.below(6 * heaviest),
      others: rng.below(size / 2),
    }
  }

  active = pairs.keys()
  club = Association.new(members)
  usual = club.resolve("budget", active).chains()
  vote = club.resolve_within("budget", active, Limits {}, pairs)
  displaced = vote.displaced()

  var chains = usual.filter((name, _) => not displaced.has(name))
  for name in displaced.keys().sorted_by(name => usual[name].size) {
    full =
      active.filter(each => not has_room(members, chains, each, pairs[each], club.members[name]))
    if chain_avoiding(members, active, full, name) is some(chain) { chains[name] = chain }
  }

  check_answers(vote, members, active, chains)
}

test "in a crowd, each displaced member gets the chain that they'd have at their turn" {
  var rng = random.new(4)
  for _ in 0..500 { check_random_crowd(edit rng) }
}

test "a crowd from any seed gets those chains" (seed: u64) {
  var rng = random.new(seed)
  check_random_crowd(edit rng)
}
