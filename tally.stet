// Adds up the weight that each active person carries, and the weight that's unused.

part of outcome

pub fn tally(members: Members, wielders: Set<Text>, take allocation: Allocation) -> Outcome {
  proved require is_sound(wielders.keys(), allocation)
  proved require routing.keeps_active(wielders.keys(), allocation.routes)
  proved require every _, member in members { member.weight >= 0 }
  proved require total_weight(members) <= Int.max_value()
  claim identical(result.allocation, old allocation) and result.wielded.keys() == wielders.keys()
  claim result.wielded.values().sum() + result.unused == total_weight(members)
  claim has_exact_totals(members, result) and lists_stranded(members, result)
  claim every name, member in members {
    if wielders.has(name) { result.wielded[name] >= member.weight }
  }

  var wielded = Map<Text, Int>()
  for at in 0..wielders.size {
    invariant wielded.keys() == wielders.keys()[..at]
    invariant every weight in wielded.values() { weight == 0 }

    wielded[wielders.key_at(at)] = 0
  }

  var unused = 0, displaced_unused = 0, stranded = Set<Text>()
  spec var done = 0
  for name, member in members {
    invariant 0 <= done <= members.size
      and identical(_rest.entry_list(), members.entry_list()[done..])
    invariant wielded.keys() == wielders.keys()
    invariant wielded.values().sum() + unused
      == members.entry_list()[..done].sum(entry => entry.value.weight)
    invariant every at, weight in wielded.values() {
      weight == weight_reaching(members.entry_list()[..done], allocation, at)
    }

    invariant unused >= 0 and every weight in wielded.values() { weight >= 0 }
    invariant every each, own in members {
      if not _rest.has(each) and seat_of(allocation, each) is some(seat) {
        wielded.values()[seat] >= own.weight
      }
    }

    invariant unused == weight_reaching(members.entry_list()[..done], allocation, none)
    invariant every each: Text {
      stranded.has(each)
        == (members.has(each) and not _rest.has(each) and seat_of(allocation, each) is none)
    }

    invariant stranded.keys()
      == members.keys()[..done].filter(each => seat_of(allocation, each) is none)

    invariant 0 <= displaced_unused <= unused
    invariant displaced_unused == weight_without_room(members.entry_list()[..done], allocation)

    spec done += 1
    if allocation.find_seat(name) is some(seat) {
      wielded.value_at(seat) += member.weight
    } else {
      unused += member.weight
      if allocation.displaced.by_member.has(name) { displaced_unused += member.weight }
      stranded.add(name)
    }
  }

  Outcome { wielded, unused, stranded, displaced_unused, allocation }
}
