// Where the members' weight ends up, and how it gets there.

import ./blank_forms { Blanks }
import ./instructions { Member, Members, UnknownMember, total_weight }
import ./placement { Detour }
import ./routing { Routes, follow }
import ./chain_store { ChainStore }

part tally, terms/outcome, proofs/outcome

// Who wields the members' weight on one topic.
pub type Outcome {
  // The weight that each active person carries, including their own, in the order they were given.
  pub readonly wielded: Map<Text, Int>,
  // The weight that reaches no active person, or under limits, none who has room for it.
  pub readonly unused: Int,
  // The members whose weight that is, in the order they were given.
  pub readonly stranded: Set<Text>,
  // The part of the unused weight that belongs to displaced members.
  pub readonly displaced_unused: Int,
  // The usual chains share their tails, so only their first steps are kept. Written out, a line of
  // n members would take n² / 2 names. A seat is a position in `wielded`.
  internal readonly routes: Routes,
  // The members who have no route, but whose usual chain goes straight to the chair.
  internal readonly blanks: Blanks,
  // The members who don't keep their usual chains, in the order they were given.
  internal readonly displacements: Displacements,
  // The chains of their detours.
  internal readonly store: ChainStore,
  // The names of the positions on a detour. It's empty if nobody is displaced.
  internal readonly names: List<Text>,
}
  claim routing.is_linked(@routes)
  claim routing.numbers_seats(@wielded.keys(), @routes)
  claim routing.is_shortest_first(@routes)
  claim are_consistent(@wielded.keys(), @routes, @blanks, @displacements, @names)
  claim are_stored(@displacements, @store)

// There's no detour if the member found no room.
pub data Displacement { usual_seat: Size, detour: Detour? }

pub type Displacements = Map<Text, Displacement>

// The position in `wielded` of whoever carries this member's weight.
fn find_seat(routes: Routes, blanks: Blanks, displacements: Displacements, name: Str) -> Size? {
  claim result == seat_of(routes, blanks, displacements, name)

  if displacements.get(name) is some(displacement) { return displacement.detour?.seat }
  routes.get(name)?.seat else blanks.get(name)
}

// The active person who carries this member's weight, or none if it's unused.
pub fn Outcome.wielder(self, name: Str) -> Text? fails UnknownMember {
  claim terminates
  claim never panics
  claim fails == (not @routes.has(name) and not @blanks.has(name) and not @stranded.has(name))
  claim if fails UnknownMember { name: unknown } { unknown == name }
  claim if succeeds { result == wielder_of(self, name) }

  @check_member(name)
  @wielded.key_at(try find_seat(@routes, @blanks, @displacements, name))
}

// Everyone from this member to their wielder, or none if their weight is unused. The chain of
// someone who acts directly is just their own name.
pub fn Outcome.chain(self, name: Str) -> List<Text>? fails UnknownMember {
  claim terminates
  claim never panics
  claim fails == (not @routes.has(name) and not @blanks.has(name) and not @stranded.has(name))
  claim if fails UnknownMember { name: unknown } { unknown == name }
  claim if succeeds { (result is not none) == (wielder_of(self, name) is not none) }
  claim if succeeds and result is some(chain) {
    is_chain_of(self, name, chain) and chain.last() == wielder_of(self, name)
  }

  @check_member(name)
  if @routes.has(name) { @write_chain(name) } else { @chain_to_chair(name) }
}

// The chain of every member who has one, shortest first.
pub fn Outcome.chains(self) -> Map<Text, List<Text>> {
  claim terminates
  claim never panics
  claim every name, _ in @routes { result.has(name) == (wielder_of(self, name) is not none) }
  claim every name, _ in @blanks { result.has(name) == (wielder_of(self, name) is not none) }
  claim every name, chain in result { is_chain_of(self, name, chain) }
  claim every at in 1..result.size { result.value_at(at - 1).size <= result.value_at(at).size }

  var chains = Map<Text, List<Text>>()
  for name, _ in @routes {
    invariant every each, _ in chains { @routes.has(each) and not _rest.has(each) }
    invariant if @displacements.is_empty() {
      chains.size <= @routes.size
        and identical(_rest.entry_list(), @routes.entry_list()[chains.size..])
        and every at, entry in chains.entry_list() {
          entry.value.size == @routes.entry_list()[at].value.steps + 1
        }
    }

    if @write_chain(name) is some(chain) { chains[name] = chain }
  }

  // The routes are shortest first, but a detour can have any length, and the blanks come last.
  if @displacements.is_empty() and @blanks.is_empty() { return chains }

  @add_chains_to_chair(edit chains)
  shortest_first(chains)
}

// The members who were displaced by limits, in the order they were given, each with their usual
// wielder.
pub fn Outcome.displaced(self) -> Map<Text, Text> {
  claim terminates
  claim never panics
  claim result.keys() == @displacements.keys()
  claim every name, wielder in result {
    usual_seat(@routes, @blanks, name) is some(seat) and @wielded.keys().get(seat) == wielder
  }

  var displaced = Map<Text, Text>()
  for name, displacement in @displacements {
    invariant displaced.keys() + _rest.keys() == @displacements.keys()

    displaced[name] = @wielded.key_at(displacement.usual_seat)
  }

  displaced
}

// For the minutes, the blank members whose weight the chair carries, in the order they were given.
pub fn Outcome.given_to_chair(self) -> List<Text> {
  claim terminates
  claim never panics
  claim result == @blanks.keys().filter(name => not @displacements.has(name))

  @blanks.keys().filter(name => not @displacements.has(name))
}

// The chain of someone who has a route, or none if they were displaced and found no room.
fn Outcome.write_chain(self, name: Str) -> List<Text>? {
  proved require @routes.has(name)
  claim (result is not none) == (wielder_of(self, name) is not none)
  claim if result is some(chain) {
    is_chain_of(self, name, chain) and chain.last() == wielder_of(self, name)
  }

  displacement = @displacements.get(name) else return follow(@routes, name)
  detour = try displacement.detour
  @store.write_out(detour.number).map(member => @names[member])
}

// The chain of someone who has no route. It's none unless they're blank and the chair had room.
fn Outcome.chain_to_chair(self, name: Str) -> List<Text>? {
  proved require not @routes.has(name)
  claim (result is not none) == (wielder_of(self, name) is not none)
  claim if result is some(chain) {
    is_chain_of(self, name, chain) and chain.last() == wielder_of(self, name)
  }

  if @displacements.has(name) { return none }
  seat = try @blanks.get(name)
  [name, @wielded.key_at(seat)]
}

fn Outcome.add_chains_to_chair(self, edit chains: Map<Text, List<Text>>) {
  proved require every name, chain in chains {
    not @blanks.has(name) and is_chain_of(self, name, chain)
  }

  claim every name, chain in chains { is_chain_of(self, name, chain) }
  claim every name: Text {
    chains.has(name)
      == if @blanks.has(name) { wielder_of(self, name) is not none } else { (old chains).has(name) }
  }

  for name, _ in @blanks {
    // An importer proves this again without proofs/found, and these make that quick.
    invariant every each, chain in chains { is_chain_of(self, each, chain) }
    invariant every each: Text {
      is_done = @blanks.has(each) and not _rest.has(each)
      chains.has(each)
        == if is_done { wielder_of(self, each) is not none } else { (old chains).has(each) }
    }

    if @chain_to_chair(name) is some(chain) { chains[name] = chain }
  }
}

fn shortest_first(take chains: Map<Text, List<Text>>) -> Map<Text, List<Text>> {
  claim every name, _ in old chains { result.has(name) }
  claim every name, chain in result { (old chains).get(name) == chain }
  claim every at in 1..result.size { result.value_at(at - 1).size <= result.value_at(at).size }

  var pairs = chains.into_list()
  pairs.sort_by_int(pair => pair.1.size)
  prove every at in 0..pairs.size {
    every earlier in 0..at { pairs[earlier].0 != pairs[at].0 }
  }

  // `Map.of_pairs` doesn't claim to keep the order.
  spec in_order = pairs
  var sorted = Map<Text, List<Text>>()
  for at, (name, chain) in take pairs {
    invariant sorted.size == at and every done in 0..at {
      sorted.key_at(done) == in_order[done].0 and sorted.value_at(done) == in_order[done].1
    }

    sorted.put(name, chain)
  }

  sorted
}

// A misspelled name mustn't pass for a member whose weight is unused.
fn Outcome.check_member(self, name: Str) fails UnknownMember {
  if not @routes.has(name) and not @blanks.has(name) and not @stranded.has(name) {
    fail UnknownMember { name }
  }
}
