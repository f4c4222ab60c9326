// Adds up the weight that each active person carries, and the weight that's unused.

part of outcome

pub fn tally(
  members: Members,
  wielders: Set<Text>,
  take routes: Routes,
  take blanks: Blanks,
  take displacements: Displacements,
  take store: ChainStore,
  take names: List<Text>,
) -> Outcome {
  proved require routing.is_linked(routes) and routing.keeps_active(wielders.keys(), routes)
  proved require routing.numbers_seats(wielders.keys(), routes)
  proved require routing.is_shortest_first(routes)
  proved require are_consistent(wielders.keys(), routes, blanks, displacements, names)
  proved require are_stored(displacements, store)
  proved require every _, member in members { member.weight >= 0 }
  proved require total_weight(members) <= Int.max_value()
  claim identical(result.routes, old routes) and identical(result.blanks, old blanks)
  claim identical(result.displacements, old displacements) and result.names == old names
  claim result.wielded.values().sum() + result.unused == total_weight(members)
  claim every at, weight in result.wielded.values() {
    weight == weight_reaching(
      members.entry_list(),
      result.routes,
      result.blanks,
      result.displacements,
      at,
    )
  }

  claim every name, member in members {
    if wielders.has(name) { result.wielded[name] >= member.weight }
  }

  claim result.unused == weight_reaching(
    members.entry_list(),
    result.routes,
    result.blanks,
    result.displacements,
    none,
  )
  claim every name: Text {
    result.stranded.has(name)
      == (members.has(name)
        and seat_of(result.routes, result.blanks, result.displacements, name) is none)
  }

  claim result.displaced_unused == weight_without_room(members.entry_list(), result.displacements)
  claim result.wielded.keys() == wielders.keys()
  claim result.stranded.keys() == members.keys()
    .filter(name => seat_of(result.routes, result.blanks, result.displacements, name) is none)

  var wielded = Map<Text, Int>()
  for at in 0..wielders.size {
    invariant wielded.keys() == wielders.keys()[..at]
    invariant every weight in wielded.values() { weight == 0 }

    wielded[wielders.key_at(at)] = 0
  }

  var unused = 0, displaced_unused = 0, stranded = Set<Text>()
  spec var done = 0
  for name, member in members {
    invariant 0 <= done <= members.size
      and identical(_rest.entry_list(), members.entry_list()[done..])
    invariant wielded.keys() == wielders.keys()
    invariant wielded.values().sum() + unused
      == members.entry_list()[..done].sum(entry => entry.value.weight)
    invariant every at, weight in wielded.values() {
      weight == weight_reaching(members.entry_list()[..done], routes, blanks, displacements, at)
    }

    invariant unused >= 0 and every weight in wielded.values() { weight >= 0 }
    invariant every each, own in members {
      if not _rest.has(each) and seat_of(routes, blanks, displacements, each) is some(seat) {
        wielded.values()[seat] >= own.weight
      }
    }

    invariant unused
      == weight_reaching(members.entry_list()[..done], routes, blanks, displacements, none)
    invariant every each: Text {
      stranded.has(each)
        == (members.has(each)
          and not _rest.has(each)
          and seat_of(routes, blanks, displacements, each) is none)
    }

    invariant stranded.keys()
      == members.keys()[..done].filter(each => seat_of(routes, blanks, displacements, each) is none)

    invariant 0 <= displaced_unused <= unused
    invariant displaced_unused == weight_without_room(members.entry_list()[..done], displacements)

    spec done += 1
    if find_seat(routes, blanks, displacements, name) is some(seat) {
      wielded.value_at(seat) += member.weight
    } else {
      unused += member.weight
      if displacements.has(name) { displaced_unused += member.weight }
      stranded.add(name)
    }
  }

  Outcome {
    wielded,
    unused,
    stranded,
    displaced_unused,
    routes,
    blanks,
    displacements,
    store,
    names,
  }
}
