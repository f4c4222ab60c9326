// The definitions that the claims about where weight goes are written in.

part of allocation

// Without limits, a member's weight goes where their route ends, or to the chair if they're blank.
pub spec fn usual_seat(allocation: Allocation, name: Str) -> Int? {
  if allocation.routes.has(name) {
    allocation.routes[name].seat
  } else {
    allocation.blanks.get(name)
  }
}

// This member has a usual chain, and `usual_name` gives them a lower number than this.
pub spec fn Allocation.is_before(self, name: Str, number: Int) -> Bool {
  (@routes.position(name) is some(route) and route < number)
    or (@blanks.position(name) is some(blank) and @routes.size + blank < number)
}

pub spec fn Allocation.displaces(self, name: Str) -> Bool { @displaced.by_member.has(name) }

// This member was displaced, and got no detour.
pub spec fn Allocation.has_no_room_for(self, name: Str) -> Bool {
  @displaces(name) and @displaced.by_member[name].detour is none
}

// A displaced member's weight goes where their detour ends.
pub spec fn seat_of(allocation: Allocation, name: Str) -> Int? {
  if allocation.displaces(name) {
    allocation.displaced.by_member[name].detour?.seat
  } else {
    usual_seat(allocation, name)
  }
}

// The weight of the members whose weight goes to this seat, or for none, to nobody.
pub spec fn weight_reaching(
  members: [MapEntry<Text, Member>],
  allocation: Allocation,
  seat: Int?,
) -> Int {
  members.sum(entry => if seat_of(allocation, entry.key) == seat { entry.value.weight } else { 0 })
}

pub spec fn weight_without_room(members: [MapEntry<Text, Member>], allocation: Allocation) -> Int {
  members.sum(entry => if allocation.has_no_room_for(entry.key) { entry.value.weight } else { 0 })
}

pub spec fn Allocation.with_displaced(self, found: Displacements?) -> Allocation {
  if found is some(displaced) { Allocation { ..self, displaced } } else { self }
}

// The two differ only in who is displaced.
pub spec fn have_same_usual_chains(one: Allocation, other: Allocation) -> Bool {
  identical(one.routes, other.routes) and identical(one.blanks, other.blanks)
}

// Only someone who delegates is displaced, and a detour leads from them to its wielder. A blank
// member has neither a route nor a detour.
pub spec fn is_consistent(wielders: [Text], allocation: Allocation) -> Bool {
  blanks = allocation.blanks
  (every name, seat in blanks { not allocation.routes.has(name) and seat < wielders.size })
    and every name, displacement in allocation.displaced.by_member {
      if blanks.has(name) {
        blanks[name] == displacement.usual_seat and displacement.detour is none
      } else {
        leaves_route(wielders, allocation.routes, allocation.displaced.names, name, displacement)
      }
    }
}

spec fn leaves_route(
  wielders: [Text],
  routes: Routes,
  names: [Text],
  name: Text,
  displacement: Displacement,
) -> Bool {
  routes.has(name)
    and routes[name].proxy is not none
    and routes[name].seat == displacement.usual_seat
    and if displacement.detour is some(detour) {
      detour.chain.size > 0
        and detour.seat < wielders.size
        and (every member in detour.chain { member < names.size })
        and names[detour.chain[0]] == name
        and names[detour.chain[detour.chain.size - 1]] == wielders[detour.seat]
    }
}

// Every chain can be followed to one of these wielders, and the routes are listed shortest first.
pub spec fn is_sound(wielders: [Text], allocation: Allocation) -> Bool {
  routing.is_linked(allocation.routes)
    and routing.numbers_seats(wielders, allocation.routes)
    and routing.is_shortest_first(allocation.routes)
    and is_consistent(wielders, allocation)
}
