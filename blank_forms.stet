// Finds the members whose blank proxy forms appoint the chair.

import ./instructions { Members, first_choices, topic_proxies }

// The blank members, in the order they were given, each with the chair's seat. They get no routes,
// so that nobody else's chain can pass through them, and so that the chair's name, which can be
// long, isn't copied for each.
pub type Blanks = Map<Text, Size>

// There are none unless the chair is active.
pub fn find_blanks(members: Members, topic: Str, wielders: Set<Text>, chair: Text?) -> Blanks {
  claim are_blanks_of(members, topic, wielders.keys(), chair, result)
  claim result.keys() == members.keys().filter(name => result.has(name))

  chair_name = chair else return Blanks()
  seat = wielders.position(chair_name) else return Blanks()

  var found = Blanks()
  for at in 0..members.size {
    invariant found.keys()
      == members.keys()[..at].filter(each => is_blank(members, topic, wielders.keys(), each))
    invariant every _, each in found { each == seat }

    name = members.key_at(at)
    if first_choices(members.value_at(at), topic).is_empty() and not wielders.has(name) {
      found[name] = seat
    }
  }

  proof filter_same(
    members.keys(),
    name => is_blank(members, topic, wielders.keys(), name),
    name => found.has(name),
  )
  found
}

pub spec fn is_blank(members: Members, topic: Str, active: [Text], name: Text) -> Bool {
  not active.has(name)
    and members.get(name) is some(member)
    and topic_proxies(member, topic).size == 0
    and member.general.size == 0
}

// These are just the blank members if the chair is active, and otherwise nobody.
pub spec fn are_blanks_of(
  members: Members,
  topic: Str,
  wielders: [Text],
  chair: Text?,
  blanks: Blanks,
) -> Bool {
  is_chaired = chair is some(chair_name) and wielders.has(chair_name)
  (every _, seat in blanks { seat < wielders.size and wielders[seat] == chair })
    and every name: Text {
      blanks.has(name) == (is_chaired and is_blank(members, topic, wielders, name))
    }
}
