// Decides who is displaced by limits, and where their weight goes instead.

must not panic

import ./limits { Room }
import ./network { Network }

// An active person. A wielder is a position in the list of these.
pub data Seat { member: Size, room: Room }

// A displaced member's new chain, as positions among the members.
pub data Detour { wielder: Size, chain: List<Size> }

// One member's weight, and where it goes.
pub data Share {
  weight: Int,
  // Their wielder without limits. It's none if they're active, or have no chain.
  usual_wielder: Size?,
  usual_steps: Size,
  place: Place = :unplaced,
}

pub type Place = unplaced | usual | detour(Detour)

// Places the weight of the members who delegate. There's a share for each member, in their order.
pub fn place(network: Network, edit seats: List<Seat>, edit shares: List<Share>) {
  // The sort is stable, so equal lengths stay in the order of the members.
  var order: List<Size> = List.filled_by(shares.size, member => member)
  order.sort_by_int(member => shares[member].usual_steps)

  for member in order { keep_usual(edit seats, edit shares[member]) }
  for member in order {
    if shares[member].is_displaced() { reroute(network, member, edit seats, edit shares[member]) }
  }
}

pub fn Share.is_displaced(self) -> Bool { @usual_wielder is not none and @place is not :usual }

fn keep_usual(edit seats: List<Seat>, edit share: Share) {
  wielder = share.usual_wielder else return
  if not seats[wielder].room.fits(share.weight) { return }
  seats[wielder].room.admit(share.weight)
  share.place = :usual
}

fn reroute(network: Network, member: Size, edit seats: List<Seat>, edit share: Share) {
  open = seats.filter(seat => seat.room.fits(share.weight)).map(seat => seat.member)
  chain = network.find_chain(member, open) else return
  wielder = seats.find_where(seat => seat.member == chain.last()) else never
  seats[wielder].room.admit(share.weight)
  share.place = :detour(Detour { wielder, chain })
}
