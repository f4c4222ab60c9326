// The definitions that placement's claims are written in.

part of placement

pub spec fn are_well_formed(choices: [Choices], carriers: [Carrier], shares: [Share]) -> Bool {
  shares.size == choices.size
    and (every carrier in carriers { carrier.member < choices.size })
    and every member, share in shares {
      share.weight >= 0
        and (if share.usual_seat is some(seat) {
          seat < carriers.size
        } else {
          share.place is :unplaced
        })
        and if share.place is :detour(detour) { is_detour(choices, carriers, member, detour) }
    }
}

pub spec fn is_detour(
  choices: [Choices],
  carriers: [Carrier],
  member: Int,
  detour: Detour,
) -> Bool {
  is_path(choices, detour.chain)
    and has_no_repeats(detour.chain)
    and detour.chain[0] == member
    and detour.seat < carriers.size
    and detour.chain[detour.chain.size - 1] == carriers[detour.seat].member
}

pub spec fn are_distinct(carriers: [Carrier]) -> Bool {
  every at, carrier in carriers {
    every earlier in 0..at { carriers[earlier].member != carrier.member }
  }
}

// These give each active person's seat and room. Nobody else has either.
spec fn are_rooms_of(carriers: [Carrier], seats: [Size?], rooms: [Int]) -> Bool {
  seats.size == rooms.size
    and (every at, carrier in carriers {
      carrier.member < rooms.size
        and seats[carrier.member] == at
        and rooms[carrier.member] == carrier.room.heaviest()
    })
    and every member, seat in seats {
      if seat is some(at) {
        at < carriers.size and carriers[at].member == member
      } else {
        rooms[member] == 0
      }
    }
}

pub spec fn is_stored(detour: Detour, store: ChainStore) -> Bool {
  detour.number < store.chains.size and store.chains[detour.number] == detour.chain
}

pub spec fn are_stored(shares: [Share], store: ChainStore) -> Bool {
  every share in shares {
    if share.place is :detour(detour) { is_stored(detour, store) }
  }
}

// Only the places differ.
pub spec fn are_same_members(before: [Share], after: [Share]) -> Bool {
  before.size == after.size and every at in 0..after.size {
    after[at].weight == before[at].weight and after[at].usual_seat == before[at].usual_seat
  }
}

// All that has changed is that some of these members, who were waiting, keep their usual chains.
pub spec fn keeps_only(members: [Size], before: [Share], after: [Share]) -> Bool {
  are_same_members(before, after) and every at in 0..after.size {
    after[at].place == before[at].place
      or (members.has(at) and before[at].is_waiting() and after[at].place is :usual)
  }
}

pub spec fn has_no_more_room(before: [Carrier], after: [Carrier]) -> Bool {
  before.size == after.size and every at in 0..after.size {
    after[at].member == before[at].member and limits.is_no_larger(before[at].room, after[at].room)
  }
}

// The seat of whoever has been given this share.
pub spec fn given_seat(share: Share) -> Int? {
  match share.place {
    :unplaced => none
    :usual => share.usual_seat
    :detour(detour) => detour.seat
  }
}

pub spec fn given_weight(shares: [Share], seat: Int) -> Int {
  shares.sum(share => if given_seat(share) == seat { share.weight } else { 0 })
}

pub spec fn given_count(shares: [Share], seat: Int) -> Int {
  shares.count(share => given_seat(share) == seat and share.weight > 0)
}

pub spec fn give_the_same(before: [Share], after: [Share]) -> Bool {
  every seat: Int {
    given_weight(after, seat) == given_weight(before, seat)
      and given_count(after, seat) == given_count(before, seat)
  }
}

// Each wielder had room for all that they've been given, and has just the rest left.
pub spec fn accounts_for(empty: [Carrier], carriers: [Carrier], shares: [Share]) -> Bool {
  carriers.size == empty.size and every at in 0..carriers.size {
    carriers[at].member == empty[at].member
      and can_hold(empty[at].room, given_weight(shares, at), given_count(shares, at))
      and is_left(
        empty[at].room,
        carriers[at].room,
        given_weight(shares, at),
        given_count(shares, at),
      )
  }
}

pub spec fn has_room(carrier: Carrier, weight: Int) -> Bool {
  can_hold(carrier.room, weight, min(weight, 1))
}

// This member is still waiting, though their usual wielder has room for them.
pub spec fn could_be_kept(carriers: [Carrier], share: Share) -> Bool {
  share.place is :unplaced
    and share.usual_seat is some(seat)
    and carriers.get(seat) is some(carrier)
    and has_room(carrier, share.weight)
}

pub spec fn finds_no_room(
  choices: [Choices],
  carriers: [Carrier],
  member: Int,
  weight: Int,
) -> Bool {
  every carrier in carriers {
    not (has_room(carrier, weight) and reaches(choices, member, carrier.member))
  }
}

pub spec fn is_settled(choices: [Choices], carriers: [Carrier], member: Int, share: Share) -> Bool {
  share.usual_seat is none
    or share.place is not :unplaced
    or finds_no_room(choices, carriers, member, share.weight)
}

pub spec fn is_undisturbed(share: Share) -> Bool {
  share.usual_seat is none or share.place is :usual
}

pub spec fn waiting_weight(shares: [Share], seat: Int) -> Int {
  shares.sum(share => if share.usual_seat == seat and share.place is :unplaced {
    share.weight
  } else {
    0
  })
}

pub spec fn waiting_count(shares: [Share], seat: Int) -> Int {
  shares.count(share => share.usual_seat == seat and share.place is :unplaced and share.weight > 0)
}

// Each wielder has room for everyone who is still waiting for them.
pub spec fn all_would_fit(carriers: [Carrier], shares: [Share]) -> Bool {
  every at, carrier in carriers {
    can_hold(carrier.room, waiting_weight(shares, at), waiting_count(shares, at))
  }
}
