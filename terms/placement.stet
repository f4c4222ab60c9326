// The definitions that placement's claims are written in.

part of placement

pub spec fn are_well_formed(choices: [Choices], seats: [Seat], shares: [Share]) -> Bool {
  shares.size == choices.size
    and (every seat in seats { seat.member < choices.size })
    and every member, share in shares {
      share.weight >= 0
        and (if share.usual_wielder is some(wielder) {
          wielder < seats.size
        } else {
          share.place is :unplaced
        })
        and if share.place is :detour(detour) { is_detour(choices, seats, member, detour) }
    }
}

pub spec fn is_detour(choices: [Choices], seats: [Seat], member: Int, detour: Detour) -> Bool {
  is_path(choices, detour.chain)
    and has_no_repeats(detour.chain)
    and detour.chain[0] == member
    and detour.wielder < seats.size
    and detour.chain[detour.chain.size - 1] == seats[detour.wielder].member
}

pub spec fn are_distinct(seats: [Seat]) -> Bool {
  every at, seat in seats {
    every earlier in 0..at { seats[earlier].member != seat.member }
  }
}

// These give each active person's seat and room. Nobody else has either.
spec fn are_rooms_of(seats: [Seat], numbers: [Size?], rooms: [Int]) -> Bool {
  numbers.size == rooms.size
    and (every at, seat in seats {
      seat.member < rooms.size
        and numbers[seat.member] == at
        and rooms[seat.member] == seat.room.heaviest()
    })
    and every member, number in numbers {
      if number is some(at) {
        at < seats.size and seats[at].member == member
      } else {
        rooms[member] == 0
      }
    }
}

pub spec fn has_trail(detour: Detour, trails: Trails) -> Bool {
  detour.trail < trails.chains.size and trails.chains[detour.trail] == detour.chain
}

pub spec fn have_trails(shares: [Share], trails: Trails) -> Bool {
  every share in shares {
    if share.place is :detour(detour) { has_trail(detour, trails) }
  }
}

// Only the places differ.
pub spec fn are_same_members(before: [Share], after: [Share]) -> Bool {
  before.size == after.size and every at in 0..after.size {
    after[at].weight == before[at].weight and after[at].usual_wielder == before[at].usual_wielder
  }
}

// All that has changed is that some of these members, who were waiting, keep their usual chains.
pub spec fn keeps_only(members: [Size], before: [Share], after: [Share]) -> Bool {
  are_same_members(before, after) and every at in 0..after.size {
    after[at].place == before[at].place
      or (members.has(at) and before[at].is_waiting() and after[at].place is :usual)
  }
}

pub spec fn has_no_more_room(before: [Seat], after: [Seat]) -> Bool {
  before.size == after.size and every at in 0..after.size {
    after[at].member == before[at].member and limits.is_no_larger(before[at].room, after[at].room)
  }
}

// The wielder who has been given this share.
pub spec fn carrier(share: Share) -> Int? {
  match share.place {
    :unplaced => none
    :usual => share.usual_wielder
    :detour(detour) => detour.wielder
  }
}

pub spec fn given_weight(shares: [Share], wielder: Int) -> Int {
  shares.sum(share => if carrier(share) == wielder { share.weight } else { 0 })
}

pub spec fn given_count(shares: [Share], wielder: Int) -> Int {
  shares.count(share => carrier(share) == wielder and share.weight > 0)
}

pub spec fn give_the_same(before: [Share], after: [Share]) -> Bool {
  every wielder: Int {
    given_weight(after, wielder) == given_weight(before, wielder)
      and given_count(after, wielder) == given_count(before, wielder)
  }
}

// Each wielder had room for all that they've been given, and has just the rest left.
pub spec fn accounts_for(empty: [Seat], seats: [Seat], shares: [Share]) -> Bool {
  seats.size == empty.size and every at in 0..seats.size {
    seats[at].member == empty[at].member
      and can_hold(empty[at].room, given_weight(shares, at), given_count(shares, at))
      and is_left(empty[at].room, seats[at].room, given_weight(shares, at), given_count(shares, at))
  }
}

pub spec fn has_room(seat: Seat, weight: Int) -> Bool {
  can_hold(seat.room, weight, min(weight, 1))
}

// This member is still waiting, though their usual wielder has room for them.
pub spec fn could_be_kept(seats: [Seat], share: Share) -> Bool {
  share.place is :unplaced
    and share.usual_wielder is some(wielder)
    and seats.get(wielder) is some(seat)
    and has_room(seat, share.weight)
}

pub spec fn finds_no_room(choices: [Choices], seats: [Seat], member: Int, weight: Int) -> Bool {
  every seat in seats {
    not (has_room(seat, weight) and reaches(choices, member, seat.member))
  }
}

pub spec fn is_settled(choices: [Choices], seats: [Seat], member: Int, share: Share) -> Bool {
  share.usual_wielder is none
    or share.place is not :unplaced
    or finds_no_room(choices, seats, member, share.weight)
}

pub spec fn is_undisturbed(share: Share) -> Bool {
  share.usual_wielder is none or share.place is :usual
}

pub spec fn waiting_weight(shares: [Share], wielder: Int) -> Int {
  shares.sum(share => if share.usual_wielder == wielder and share.place is :unplaced {
    share.weight
  } else {
    0
  })
}

pub spec fn waiting_count(shares: [Share], wielder: Int) -> Int {
  shares.count(
    share => share.usual_wielder == wielder and share.place is :unplaced and share.weight > 0
  )
}

// Each wielder has room for everyone who is still waiting for them.
pub spec fn all_would_fit(seats: [Seat], shares: [Share]) -> Bool {
  every at, seat in seats {
    can_hold(seat.room, waiting_weight(shares, at), waiting_count(shares, at))
  }
}
