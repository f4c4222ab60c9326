// Where each member's weight goes. A wielder is known here by their seat, which is their position
// among the active people.

import ./blank_forms { Blanks }
import ./displacements { Displacement, Displacements }
import ./instructions { Member }
import ./routing { Routes }

part terms/allocation, proofs/allocation

pub data Allocation {
  // The usual chains share their tails, so only their first steps are kept. Written out, a line of
  // n members would take n² / 2 names.
  routes: Routes,
  // The members who have no route, but whose usual chain goes straight to the chair.
  blanks: Blanks,
  // These override the other two.
  displaced: Displacements = Displacements.empty(),
}

// The seat of whoever carries this member's weight.
pub fn Allocation.find_seat(self, name: Str) -> Size? {
  claim result == seat_of(self, name)

  if @displaced.by_member.get(name) is some(displacement) { return displacement.detour?.seat }
  @routes.get(name)?.seat else @blanks.get(name)
}

pub fn Allocation.has_usual_chain(self, name: Str) -> Bool {
  @routes.has(name) or @blanks.has(name)
}

// How many members have a usual chain.
pub fn Allocation.usual_count(self) -> Size { @routes.size + @blanks.size }

// One of those members. They're numbered in the order of the routes, and then of the blanks.
pub fn Allocation.usual_name(self, number: Size) -> Str {
  proved require number < @usual_count()

  if number < @routes.size { @routes.key_at(number) } else { @blanks.key_at(number - @routes.size) }
}
