import ./instructions { Member, Members }
import ./limits { Limits }
import ./network { list_choices }

// A Place, with a detour's chain written out.
type Placed = unplaced | usual | detour(Size, List<Size>)

// Ann names Bo, and Bo and Cy each name Di and then Ed. Those two are active, and have no weight.
fn places(weights: [Int; 3], limits: Limits) -> List<Placed> {
  var members = Members()
  for name in ["Ann", "Bo", "Cy", "Di", "Ed"] {
    members[name] = Member { name, weight: 0, general: ["Di", "Ed"] }
  }

  members["Ann"].general = ["Bo"]
  var carriers = List.filled_by(2, at => Carrier { member: 3 + at, room: Room.new(limits, 0) })
  var shares = List.filled(5, Share { weight: 0, usual_seat: none, usual_steps: 0 })
  for at, weight in weights {
    shares[at] = Share { weight, usual_seat: 0, usual_steps: if at == 0 { 2 } else { 1 } }
  }

  active: List<Text> = ["Di", "Ed"]
  store = place(list_choices(members, "budget", Set.of(active)), edit carriers, edit shares)
  shares[..3].map(share => match share.place {
    :unplaced => Placed.unplaced
    :usual => :usual
    :detour(detour) => :detour(detour.seat, store.write_out(detour.number))
  })
}

fn to_ed(chain: [Size]) -> Placed { :detour(1, chain) }

test "shorter chains go first, and then earlier members, both to stay and to be moved" {
  expect places([1, 1, 1], Limits { others: 3 }) == [:usual, :usual, :usual]
  expect places([1, 1, 1], Limits { others: 2 }) == [to_ed([0, 1, 4]), :usual, :usual]
  expect places([1, 1, 1], Limits { others: 1 }) == [:unplaced, :usual, to_ed([2, 4])]
}

test "a later, lighter member may still fit" {
  expect places([1, 3, 2], Limits { weight: 4 }) == [:usual, :usual, to_ed([2, 4])]
  expect places([2, 3, 5], Limits { weight: 4 }) == [to_ed([0, 1, 4]), :usual, :unplaced]
}
