// The definitions that the claims about falling back are written in.

part of fallbacks

// Any group of members.
pub spec data Group { includes: List<Bool> }

// The group includes all of its members' first choices.
pub spec fn is_closed(choices: [Choices], group: Group) -> Bool {
  group.includes.size == choices.size and every member, own in choices {
    if group.includes[member] {
      every proxy in own.first { group.includes.get(proxy) == true }
    }
  }
}

// A chain of first choices leads from the start to the end, so no closed group can part them.
pub spec fn leads_to(choices: [Choices], start: Int, end: Int) -> Bool {
  opaque

  every group: Group {
    if is_closed(choices, group) and group.includes.get(start) == true {
      group.includes.get(end) == true
    }
  }
}

pub spec fn leads_to_room(choices: [Choices], rooms: [Int], start: Int, weight: Int) -> Bool {
  any end, room in rooms { room >= weight and leads_to(choices, start, end) }
}

spec fn are_leads(choices: [Choices], leads: [Size]) -> Bool {
  leads.size == choices.size
    and every member, lead in leads { lead < choices.size and leads_to(choices, member, lead) }
}
