// Where the members' weight ends up, and how it gets there.

import ./allocation {
  Allocation, is_sound, seat_of, usual_seat, weight_reaching, weight_without_room,
}
import ./displacements { spells }
import ./instructions { Members, UnknownMember, total_weight }
import ./routing { follow }

part tally, terms/outcome, proofs/outcome

// Who wields the members' weight on one topic.
pub type Outcome {
  // The weight that each active person carries, including their own, in the order they were given.
  pub readonly wielded: Map<Text, Int>,
  // The weight that reaches no active person, or under limits, none who has room for it.
  pub readonly unused: Int,
  // The members whose weight that is, in the order they were given.
  pub readonly stranded: Set<Text>,
  // The part of the unused weight that belongs to displaced members.
  pub readonly displaced_unused: Int,
  // Its seats are positions in `wielded`.
  internal readonly allocation: Allocation,
}
  claim is_sound(@wielded.keys(), @allocation)

// The active person who carries this member's weight, or none if it's unused.
pub fn Outcome.wielder(self, name: Str) -> Text? fails UnknownMember {
  claim terminates
  claim never panics
  claim fails
    == (not @allocation.routes.has(name)
      and not @allocation.blanks.has(name)
      and not @stranded.has(name))
  claim if fails UnknownMember { name: unknown } { unknown == name }
  claim if succeeds { result == wielder_of(self, name) }

  @check_member(name)
  @wielded.key_at(try @allocation.find_seat(name))
}

// Everyone from this member to their wielder, or none if their weight is unused. The chain of
// someone who acts directly is just their own name.
pub fn Outcome.chain(self, name: Str) -> List<Text>? fails UnknownMember {
  claim terminates
  claim never panics
  claim fails
    == (not @allocation.routes.has(name)
      and not @allocation.blanks.has(name)
      and not @stranded.has(name))
  claim if fails UnknownMember { name: unknown } { unknown == name }
  claim if succeeds { (result is not none) == (wielder_of(self, name) is not none) }
  claim if succeeds and result is some(chain) {
    is_chain_of(self, name, chain) and chain.last() == wielder_of(self, name)
  }

  @check_member(name)
  if @allocation.routes.has(name) { @write_chain(name) } else { @chain_to_chair(name) }
}

// The chain of every member who has one, shortest first.
pub fn Outcome.chains(self) -> Map<Text, List<Text>> {
  claim terminates
  claim never panics
  claim every name, _ in @allocation.routes {
    result.has(name) == (wielder_of(self, name) is not none)
  }

  claim every name, _ in @allocation.blanks {
    result.has(name) == (wielder_of(self, name) is not none)
  }

  claim every name, chain in result { is_chain_of(self, name, chain) }
  claim every at in 1..result.size { result.value_at(at - 1).size <= result.value_at(at).size }

  var chains = Map<Text, List<Text>>()
  for name, _ in @allocation.routes {
    invariant every each, _ in chains { @allocation.routes.has(each) and not _rest.has(each) }
    invariant if @allocation.displaced.by_member.is_empty() {
      chains.size <= @allocation.routes.size
        and identical(_rest.entry_list(), @allocation.routes.entry_list()[chains.size..])
        and every at, entry in chains.entry_list() {
          entry.value.size == @allocation.routes.entry_list()[at].value.steps + 1
        }
    }

    if @write_chain(name) is some(chain) { chains[name] = chain }
  }

  // The routes are shortest first, but a detour can have any length, and the blanks come last.
  if @allocation.displaced.by_member.is_empty() and @allocation.blanks.is_empty() { return chains }

  @add_chains_to_chair(edit chains)
  shortest_first(chains)
}

// The members who were displaced by limits, in the order they were given, each with their usual
// wielder.
pub fn Outcome.displaced(self) -> Map<Text, Text> {
  claim terminates
  claim never panics
  claim result.keys() == @allocation.displaced.by_member.keys()
  claim every name, wielder in result {
    usual_seat(@allocation, name) is some(seat) and @wielded.keys().get(seat) == wielder
  }

  var displaced = Map<Text, Text>()
  for name, displacement in @allocation.displaced.by_member {
    invariant displaced.keys() + _rest.keys() == @allocation.displaced.by_member.keys()

    displaced[name] = @wielded.key_at(displacement.usual_seat)
  }

  displaced
}

// For the minutes, the blank members whose weight the chair carries, in the order they were given.
pub fn Outcome.given_to_chair(self) -> List<Text> {
  claim terminates
  claim never panics
  claim result
    == @allocation.blanks.keys().filter(name => not @allocation.displaced.by_member.has(name))

  @allocation.blanks.keys().filter(name => not @allocation.displaced.by_member.has(name))
}

// The chain of someone who has a route, or none if they were displaced and found no room.
fn Outcome.write_chain(self, name: Str) -> List<Text>? {
  proved require @allocation.routes.has(name)
  claim (result is not none) == (wielder_of(self, name) is not none)
  claim if result is some(chain) {
    is_chain_of(self, name, chain) and chain.last() == wielder_of(self, name)
  }

  displacement =
    @allocation.displaced.by_member.get(name) else return follow(@allocation.routes, name)
  @allocation.displaced.write_out(try displacement.detour)
}

// The chain of someone who has no route. It's none unless they're blank and the chair had room.
fn Outcome.chain_to_chair(self, name: Str) -> List<Text>? {
  proved require not @allocation.routes.has(name)
  claim (result is not none) == (wielder_of(self, name) is not none)
  claim if result is some(chain) {
    is_chain_of(self, name, chain) and chain.last() == wielder_of(self, name)
  }

  if @allocation.displaced.by_member.has(name) { return none }
  seat = try @allocation.blanks.get(name)
  [name, @wielded.key_at(seat)]
}

fn Outcome.add_chains_to_chair(self, edit chains: Map<Text, List<Text>>) {
  proved require every name, chain in chains {
    not @allocation.blanks.has(name) and is_chain_of(self, name, chain)
  }

  claim every name, chain in chains { is_chain_of(self, name, chain) }
  claim every name: Text {
    chains.has(name)
      == if @allocation.blanks.has(name) {
        wielder_of(self, name) is not none
      } else {
        (old chains).has(name)
      }
  }

  for name, _ in @allocation.blanks {
    // An importer proves this again without proofs/found, and these make that quick.
    invariant every each, chain in chains { is_chain_of(self, each, chain) }
    invariant every each: Text {
      is_done = @allocation.blanks.has(each) and not _rest.has(each)
      chains.has(each)
        == if is_done { wielder_of(self, each) is not none } else { (old chains).has(each) }
    }

    if @chain_to_chair(name) is some(chain) { chains[name] = chain }
  }
}

fn shortest_first(take chains: Map<Text, List<Text>>) -> Map<Text, List<Text>> {
  claim every name, _ in old chains { result.has(name) }
  claim every name, chain in result { (old chains).get(name) == chain }
  claim every at in 1..result.size { result.value_at(at - 1).size <= result.value_at(at).size }

  var pairs = chains.into_list()
  pairs.sort_by_int(pair => pair.1.size)
  prove every at in 0..pairs.size {
    every earlier in 0..at { pairs[earlier].0 != pairs[at].0 }
  }

  // `Map.of_pairs` doesn't claim to keep the order.
  spec in_order = pairs
  var sorted = Map<Text, List<Text>>()
  for at, (name, chain) in take pairs {
    invariant sorted.size == at and every done in 0..at {
      sorted.key_at(done) == in_order[done].0 and sorted.value_at(done) == in_order[done].1
    }

    sorted.put(name, chain)
  }

  sorted
}

// A misspelled name mustn't pass for a member whose weight is unused.
fn Outcome.check_member(self, name: Str) fails UnknownMember {
  if not @allocation.routes.has(name)
      and not @allocation.blanks.has(name)
      and not @stranded.has(name) {
    fail UnknownMember { name }
  }
}
