// Where the members' weight ends up, and how it gets there.

import ./allocation {
  Allocation, is_sound, seat_of, usual_seat, weight_reaching, weight_without_room,
}
import ./displacements { spells }
import ./instructions { Members, UnknownMember, total_weight }
import ./routing { follow }

part tally, terms/outcome

// Who wields the members' weight on one topic.
pub type Outcome {
  // The weight that each active person carries, including their own, in the order they were given.
  pub readonly wielded: Map<Text, Int>,
  // The weight that reaches no active person, or under limits, none who has room for it.
  pub readonly unused: Int,
  // The members whose weight that is, in the order they were given.
  pub readonly stranded: Set<Text>,
  // The part of the unused weight that belongs to displaced members.
  pub readonly displaced_unused: Int,
  // Its seats are positions in `wielded`.
  internal readonly allocation: Allocation,
}
  claim is_sound(@wielded.keys(), @allocation)

// The active person who carries this member's weight, or none if it's unused.
pub fn Outcome.wielder(self, name: Str) -> Text? fails UnknownMember {
  claim terminates
  claim never panics
  claim fails == not is_member(self, name)
  claim if fails UnknownMember { name: unknown } { unknown == name }
  claim if succeeds { result == wielder_of(self, name) }

  @check_member(name)
  @wielded.key_at(try @allocation.find_seat(name))
}

// Everyone from this member to their wielder, or none if their weight is unused. The chain of
// someone who acts directly is just their own name.
pub fn Outcome.chain(self, name: Str) -> List<Text>? fails UnknownMember {
  claim terminates
  claim never panics
  claim fails == not is_member(self, name)
  claim if fails UnknownMember { name: unknown } { unknown == name }
  claim if succeeds { (result is not none) == (wielder_of(self, name) is not none) }
  claim if succeeds and result is some(chain) {
    is_chain_of(self, name, chain) and chain.last() == wielder_of(self, name)
  }

  chain = @write_chain(name)
  if chain is none { @check_member(name) }
  chain
}

// The chain of every member who has one, shortest first.
pub fn Outcome.chains(self) -> Map<Text, List<Text>> {
  claim terminates
  claim never panics
  claim every name: Text { result.has(name) == (wielder_of(self, name) is not none) }
  claim every name, chain in result { is_chain_of(self, name, chain) }
  claim every at in 1..result.size { result.value_at(at - 1).size <= result.value_at(at).size }

  // The routes are shortest first, but a detour can have any length, and the blanks come last.
  is_in_order = @allocation.displaced.by_member.is_empty() and @allocation.blanks.is_empty()

  var chains = Map<Text, List<Text>>()
  for at in 0..@allocation.usual_count() {
    // Each chain so far is the right one.
    invariant every each, chain in chains { is_chain_of(self, each, chain) }
    invariant every each: Text {
      chains.has(each) == (@allocation.is_before(each, at) and wielder_of(self, each) is not none)
    }

    invariant if is_in_order {
      chains.size == at and every done, entry in chains.entry_list() {
        entry.value.size == @allocation.routes.entry_list()[done].value.steps + 1
      }
    }

    name = @allocation.usual_name(at)
    if @write_chain(name) is some(chain) { chains[name] = chain }
  }

  if is_in_order { chains } else { shortest_first(chains) }
}

// The members who were displaced by limits, in the order they were given, each with their usual
// wielder.
pub fn Outcome.displaced(self) -> Map<Text, Text> {
  claim terminates
  claim never panics
  claim result.keys() == @allocation.displaced.by_member.keys()
  claim every name, wielder in result {
    usual_seat(@allocation, name) is some(seat) and @wielded.keys().get(seat) == wielder
  }

  var displaced = Map<Text, Text>()
  for name, displacement in @allocation.displaced.by_member {
    invariant displaced.keys() + _rest.keys() == @allocation.displaced.by_member.keys()

    displaced[name] = @wielded.key_at(displacement.usual_seat)
  }

  displaced
}

// For the minutes, the blank members whose weight the chair carries, in the order they were given.
pub fn Outcome.given_to_chair(self) -> List<Text> {
  claim terminates
  claim never panics
  claim result
    == @allocation.blanks.keys().filter(name => not @allocation.displaced.by_member.has(name))

  @allocation.blanks.keys().filter(name => not @allocation.displaced.by_member.has(name))
}

fn Outcome.write_chain(self, name: Str) -> List<Text>? {
  claim (result is not none) == (wielder_of(self, name) is not none)
  claim if result is some(chain) {
    is_chain_of(self, name, chain) and chain.last() == wielder_of(self, name)
  }

  if @allocation.displaced.by_member.get(name) is some(displacement) {
    return @allocation.displaced.write_out(try displacement.detour)
  }

  if @allocation.blanks.get(name) is some(chair) { return [name, @wielded.key_at(chair)] }
  follow(@allocation.routes, name)
}

fn shortest_first(take chains: Map<Text, List<Text>>) -> Map<Text, List<Text>> {
  claim every name, _ in old chains { result.has(name) }
  claim every name, chain in result { (old chains).get(name) == chain }
  claim every at in 1..result.size { result.value_at(at - 1).size <= result.value_at(at).size }

  var pairs = chains.into_list()
  pairs.sort_by_int(pair => pair.1.size)
  prove every at in 0..pairs.size {
    every earlier in 0..at { pairs[earlier].0 != pairs[at].0 }
  }

  // `Map.of_pairs` doesn't claim to keep the order.
  spec in_order = pairs
  var sorted = Map<Text, List<Text>>()
  for at, (name, chain) in take pairs {
    invariant sorted.size == at and every done in 0..at {
      sorted.key_at(done) == in_order[done].0 and sorted.value_at(done) == in_order[done].1
    }

    sorted.put(name, chain)
  }

  sorted
}

// A misspelled name mustn't pass for a member whose weight is unused.
fn Outcome.check_member(self, name: Str) fails UnknownMember {
  claim succeeds == is_member(self, name)
  claim if fails UnknownMember { name: unknown } { unknown == name }

  if not @allocation.has_usual_chain(name) and not @stranded.has(name) {
    fail UnknownMember { name }
  }
}
