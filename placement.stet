// Decides who is displaced by limits, and where their weight goes instead.

must not panic

import ./limits { Room, can_hold, is_left }
import ./network { Choices, Network, has_no_repeats, is_path, reaches }
import ./search { Search }
import ./trails { Trails }

part terms/placement

// An active person. A wielder is a position in the list of these.
pub data Seat { member: Size, room: Room }

// A displaced member's new chain, as positions among the members. `trail` is its number in the
// Trails.
pub data Detour { wielder: Size, trail: Size, chain: ProofOnly<List<Size>> }

// One member's weight, and where it goes.
pub data Share {
  weight: Int,
  // Their wielder without limits. It's none if they're active, or have no chain.
  usual_wielder: Size?,
  usual_steps: Size,
  place: Place = :unplaced,
}

pub type Place = unplaced | usual | detour(Detour)

// Places the weight of the members who delegate. There's a share for each member, in their order.
// Returns the chains of the detours.
pub fn place(network: Network, edit seats: List<Seat>, edit shares: List<Share>) -> Trails {
  proved require are_well_formed(network.choices, seats, shares)
  proved require shares.size < 1 << 32 and every share in shares { share.place is :unplaced }
  proved require are_distinct(seats)
  claim are_well_formed(network.choices, seats, shares) and are_same_members(old shares, shares)
  claim accounts_for(old seats, seats, shares) and have_trails(shares, result)
  claim every member, share in shares { is_settled(network.choices, seats, member, share) }
  claim if all_would_fit(old seats, old shares) {
    every share in shares { is_undisturbed(share) }
  }

  // The sort is stable, so equal lengths stay in the order of the members.
  var order: List<Size> = List.filled_by(shares.size, member => member)
  prove every member in 0..shares.size { order[member] == member }
  order.sort_by_int(member => shares[member].usual_steps)
  prove every member in 0..shares.size { order.has(member) }

  keep_usual(order, edit seats, edit shares)

  // Whoever is still waiting has been displaced.
  (rooms, seat_numbers) = seats_by_member(seats, shares.size)
  var search = Search.new(network.choices, rooms), trails = Trails.new(shares.size)
  for turn, member in order {
    invariant are_well_formed(network.choices, seats, shares)
      and are_same_members(old shares, shares)
    invariant accounts_for(old seats, seats, shares) and have_trails(shares, trails)
    invariant every done in 0..turn {
      is_settled(network.choices, seats, order[done], shares[order[done]])
    }

    invariant if all_would_fit(old seats, old shares) {
      every share in shares { is_undisturbed(share) }
    }

    invariant search.choices == network.choices and are_rooms_of(seats, seat_numbers, search.rooms)
    invariant search.is_idle()
      and trails.member_count() == shares.size
      and trails.chains.size <= turn
    invariant every share in shares {
      if share.is_waiting() { share.weight > 0 }
    }

    if not shares[member].is_waiting() { continue }
    chain = search.find_chain(member, shares[member].weight) else continue
    wielder = seat_numbers[chain[chain.size - 1]] else never
    detour = Detour { wielder, trail: trails.add(chain), chain: proof_only(chain) }
    assign(member, wielder, :detour(detour), edit seats, edit shares)
    search.shrink_room(seats[wielder].member, seats[wielder].room.heaviest())
  }

  trails
}

// Gives each of these members in turn to their usual wielder, if there's room.
pub fn keep_usual(order: [Size], edit seats: List<Seat>, edit shares: List<Share>) {
  proved require every member in order { member < shares.size }
  proved require every share in shares {
    share.weight >= 0 and if share.usual_wielder is some(wielder) { wielder < seats.size }
  }

  claim keeps_only(order, old shares, shares)
  claim every empty: List<Seat> {
    if accounts_for(empty, old seats, old shares) { accounts_for(empty, seats, shares) }
  }

  claim has_no_more_room(old seats, seats)
  claim every member in order { not could_be_kept(seats, shares[member]) }
  claim if all_would_fit(old seats, old shares) {
    every member in order { not shares[member].is_waiting() }
  }

  for turn, member in order {
    invariant keeps_only(order, old shares, shares) and has_no_more_room(old seats, seats)
    invariant every done in 0..turn { not could_be_kept(seats, shares[order[done]]) }
    invariant every empty: List<Seat> {
      if accounts_for(empty, old seats, old shares) { accounts_for(empty, seats, shares) }
    }

    invariant if all_would_fit(old seats, old shares) {
      all_would_fit(seats, shares)
        and every done in 0..turn { not shares[order[done]].is_waiting() }
    }

    wielder = shares[member].usual_wielder else continue
    if shares[member].is_waiting() and seats[wielder].room.fits(shares[member].weight) {
      assign(member, wielder, :usual, edit seats, edit shares)
    }
  }
}

fn Share.is_waiting(self) -> Bool { @usual_wielder is not none and @place is :unplaced }

// The search knows an active person by their position among the members. For each member, this
// gives the heaviest weight that they could take on, and their seat if they have one.
fn seats_by_member(seats: [Seat], member_count: Size) -> (List<Int>, List<Size?>) {
  proved require are_distinct(seats) and every seat in seats { seat.member < member_count }
  claim result.0.size == member_count and are_rooms_of(seats, result.1, result.0)

  var rooms = List.filled(member_count, 0), numbers: List<Size?> = List.filled(member_count, none)
  for at, seat in seats {
    rooms[seat.member] = seat.room.heaviest()
    numbers[seat.member] = at
  }

  (rooms, numbers)
}

fn assign(
  member: Size,
  wielder: Size,
  take placed: Place,
  edit seats: List<Seat>,
  edit shares: List<Share>,
) {
  proved require member < shares.size and wielder < seats.size and shares[member].place is :unplaced
  proved require every share in shares { share.weight >= 0 }
  proved require has_room(seats[wielder], shares[member].weight)
  proved require carrier(Share { ..shares[member], place: placed }) == wielder
  claim shares
    == (old shares).with_item_at(member, Share { ..(old shares)[member], place: old placed })
  claim seats.size == old seats.size and every at, seat in seats {
    weight = if at == wielder { shares[member].weight } else { 0 }
    seat.member == (old seats)[at].member
      and is_left((old seats)[at].room, seat.room, weight, min(weight, 1))
      and given_weight(shares, at) == given_weight(old shares, at) + weight
      and given_count(shares, at) == given_count(old shares, at) + min(weight, 1)
  }

  claim if old placed is :usual and all_would_fit(old seats, old shares) {
    all_would_fit(seats, shares)
  }

  seats[wielder].room.admit(shares[member].weight)
  shares[member].place = placed
}
