// Decides who is displaced by limits, and where their weight goes instead.

must not panic

import ./chain_store { ChainStore }
import ./limits { Room, can_hold, is_left }
import ./network { Choices, are_in_range, has_no_repeats, is_path, member_limit, reaches }
import ./search { Search }

part terms/placement

// An active person, and the room that they have left. Their seat is their position in the list of
// these.
pub data Carrier { member: Size, room: Room }

// A displaced member's new chain, as positions among the members, and its number in the
// ChainStore.
pub data Detour { seat: Size, number: Size, chain: ProofOnly<List<Size>> }

// One member's weight, and where it goes.
pub data Share {
  weight: Int,
  // Their wielder's seat without limits. It's none if they're active, or have no chain.
  usual_seat: Size?,
  usual_steps: Size,
  place: Place = :unplaced,
}

pub type Place = unplaced | usual | detour(Detour)

// Places the weight of the members who delegate. There's a share for each member, in their order.
// Returns the chains of the detours.
pub fn place(
  choices: [Choices],
  edit carriers: List<Carrier>,
  edit shares: List<Share>,
) -> ChainStore {
  proved require are_in_range(choices) and are_well_formed(choices, carriers, shares)
  proved require shares.size < member_limit and every share in shares { share.place is :unplaced }
  proved require are_distinct(carriers)
  claim are_well_formed(choices, carriers, shares) and are_same_members(old shares, shares)
  claim accounts_for(old carriers, carriers, shares) and are_stored(shares, result)
  claim every member, share in shares { is_settled(choices, carriers, member, share) }
  claim if all_would_fit(old carriers, old shares) {
    every share in shares { is_undisturbed(share) }
  }

  // The sort is stable, so equal lengths stay in the order of the members.
  var order: List<Size> = List.filled_by(shares.size, member => member)
  prove every member in 0..shares.size { order[member] == member }
  order.sort_by_int(member => shares[member].usual_steps)
  prove every member in 0..shares.size { order.has(member) }

  keep_usual(order, edit carriers, edit shares)

  // Whoever is still waiting has been displaced.
  (rooms, seats) = seats_by_member(carriers, shares.size)
  var search = Search.new(choices, rooms), store = ChainStore.new(shares.size)
  for turn, member in order {
    invariant are_well_formed(choices, carriers, shares) and are_same_members(old shares, shares)
    invariant accounts_for(old carriers, carriers, shares) and are_stored(shares, store)
    invariant every done in 0..turn {
      is_settled(choices, carriers, order[done], shares[order[done]])
    }

    invariant if all_would_fit(old carriers, old shares) {
      every share in shares { is_undisturbed(share) }
    }

    invariant search.choices == choices and are_rooms_of(carriers, seats, search.rooms)
    invariant search.is_idle() and store.member_count() == shares.size and store.chains.size <= turn
    invariant every share in shares {
      if share.is_waiting() { share.weight > 0 }
    }

    if not shares[member].is_waiting() { continue }
    chain = search.find_chain(member, shares[member].weight) else continue
    seat = seats[chain[chain.size - 1]] else never
    detour = Detour { seat, number: store.add(chain), chain: proof_only(chain) }
    assign(member, seat, :detour(detour), edit carriers, edit shares)
    search.shrink_room(carriers[seat].member, carriers[seat].room.heaviest())
  }

  store
}

// Gives each of these members in turn to their usual wielder, if there's room.
pub fn keep_usual(order: [Size], edit carriers: List<Carrier>, edit shares: List<Share>) {
  proved require every member in order { member < shares.size }
  proved require every share in shares {
    share.weight >= 0 and if share.usual_seat is some(seat) { seat < carriers.size }
  }

  claim keeps_only(order, old shares, shares)
  claim every empty: List<Carrier> {
    if accounts_for(empty, old carriers, old shares) { accounts_for(empty, carriers, shares) }
  }

  claim has_no_more_room(old carriers, carriers)
  claim every member in order { not could_be_kept(carriers, shares[member]) }
  claim if all_would_fit(old carriers, old shares) {
    every member in order { not shares[member].is_waiting() }
  }

  for turn, member in order {
    invariant keeps_only(order, old shares, shares) and has_no_more_room(old carriers, carriers)
    invariant every done in 0..turn { not could_be_kept(carriers, shares[order[done]]) }
    invariant every empty: List<Carrier> {
      if accounts_for(empty, old carriers, old shares) { accounts_for(empty, carriers, shares) }
    }

    invariant if all_would_fit(old carriers, old shares) {
      all_would_fit(carriers, shares)
        and every done in 0..turn { not shares[order[done]].is_waiting() }
    }

    seat = shares[member].usual_seat else continue
    if shares[member].is_waiting() and carriers[seat].room.fits(shares[member].weight) {
      assign(member, seat, :usual, edit carriers, edit shares)
    }
  }
}

fn Share.is_waiting(self) -> Bool { @usual_seat is not none and @place is :unplaced }

// The search knows an active person by their position among the members. For each member, this
// gives the heaviest weight that they could take on, and their seat if they have one.
fn seats_by_member(carriers: [Carrier], member_count: Size) -> (List<Int>, List<Size?>) {
  proved require are_distinct(carriers)
    and every carrier in carriers { carrier.member < member_count }
  claim result.0.size == member_count and are_rooms_of(carriers, result.1, result.0)

  var rooms = List.filled(member_count, 0), seats: List<Size?> = List.filled(member_count, none)
  for at, carrier in carriers {
    rooms[carrier.member] = carrier.room.heaviest()
    seats[carrier.member] = at
  }

  (rooms, seats)
}

fn assign(
  member: Size,
  seat: Size,
  take placed: Place,
  edit carriers: List<Carrier>,
  edit shares: List<Share>,
) {
  proved require member < shares.size and seat < carriers.size and shares[member].place is :unplaced
  proved require every share in shares { share.weight >= 0 }
  proved require has_room(carriers[seat], shares[member].weight)
  proved require given_seat(Share { ..shares[member], place: placed }) == seat
  claim shares
    == (old shares).with_item_at(member, Share { ..(old shares)[member], place: old placed })
  claim carriers.size == old carriers.size and every at, carrier in carriers {
    weight = if at == seat { shares[member].weight } else { 0 }
    carrier.member == (old carriers)[at].member
      and is_left((old carriers)[at].room, carrier.room, weight, min(weight, 1))
      and given_weight(shares, at) == given_weight(old shares, at) + weight
      and given_count(shares, at) == given_count(old shares, at) + min(weight, 1)
  }

  claim if old placed is :usual and all_would_fit(old carriers, old shares) {
    all_would_fit(carriers, shares)
  }

  carriers[seat].room.admit(shares[member].weight)
  shares[member].place = placed
}
