// Applies limits to the usual routes. Placement goes by position, so this translates from names and
// back.

must not panic

import ./instructions { Members }
import ./limits { Limits, Personal, Room }
import ./network { Network }
import ./outcome { Displacement, Displacements }
import ./placement { Detour, Seat, Share, place }
import ./routing { Routes }

pub fn find_displacements(
  members: Members,
  topic: Str,
  wielders: Set<Text>,
  routes: Routes,
  everyone: Limits,
  personal: Personal,
) -> Displacements {
  var seats = empty_seats(members, wielders, everyone, personal)
  var shares = unplaced_shares(members, routes)
  place(Network.new(members, topic, wielders), edit seats, edit shares)
  list_displaced(members, shares)
}

fn empty_seats(
  members: Members,
  wielders: Set<Text>,
  everyone: Limits,
  personal: Personal,
) -> List<Seat> {
  var seats = List<Seat>()
  for at in 0..wielders.size {
    name = wielders.key_at(at)
    member = members.position(name) else never
    pair = personal.get(name) else everyone
    seats.push(Seat { member, room: Room.new(pair, members.value_at(member).weight) })
  }

  seats
}

fn unplaced_shares(members: Members, routes: Routes) -> List<Share> {
  var shares = List<Share>()
  for at in 0..members.size {
    weight = members.value_at(at).weight
    if routes.get(members.key_at(at)) is some(route) and route.proxy is not none {
      shares.push(Share { weight, usual_wielder: route.wielder, usual_steps: route.steps })
    } else {
      shares.push(Share { weight, usual_wielder: none, usual_steps: 0 })
    }
  }

  shares
}

fn list_displaced(members: Members, take shares: List<Share>) -> Displacements {
  var displacements = Displacements()
  for at, share in take shares {
    usual_wielder = share.usual_wielder else continue
    detour: Detour? = match take share.place {
      :usual => continue
      :detour(found) => found
      :unplaced => none
    }

    displacements[members.key_at(at)] = Displacement { usual_wielder, detour }
  }

  displacements
}
