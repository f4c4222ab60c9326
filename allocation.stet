// Where each member's weight goes. A wielder is known here by their seat, which is their position
// among the active people.

import ./blank_forms { Blanks }
import ./displacements { Displacement, Displacements }
import ./instructions { Member }
import ./routing { Routes }

part terms/allocation

pub data Allocation {
  // The usual chains share their tails, so only their first steps are kept. Written out, a line of
  // n members would take n² / 2 names.
  routes: Routes,
  // The members who have no route, but whose usual chain goes straight to the chair.
  blanks: Blanks,
  // These override the other two.
  displaced: Displacements = Displacements.empty(),
}

// The seat of whoever carries this member's weight.
pub fn Allocation.find_seat(self, name: Str) -> Size? {
  claim result == seat_of(self, name)

  if @displaced.by_member.get(name) is some(displacement) { return displacement.detour?.seat }
  @routes.get(name)?.seat else @blanks.get(name)
}
