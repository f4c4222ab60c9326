// Finds the members whose blank proxy forms appoint the chair.

import ./instructions { Members, first_choices }

// The blank members, in the order they were given, each with the chair's position among the
// wielders. They get no routes, so that nobody else's chain can pass through them, and so that the
// chair's name, which can be long, isn't copied for each.
pub type Blanks = Map<Text, Size>

// There are none unless the chair is active.
pub fn find_blanks(members: Members, topic: Str, wielders: Set<Text>, chair: Text?) -> Blanks {
  chair_name = chair else return Blanks()
  seat = wielders.position(chair_name) else return Blanks()

  var found = Blanks()
  for name, member in members {
    if first_choices(member, topic).is_empty() and not wielders.has(name) { found[name] = seat }
  }

  found
}
