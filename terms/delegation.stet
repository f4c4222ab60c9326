// The definitions that resolve's claims are written in. None of them depends on the search.

part of delegation

spec fn is_outsider(members: Members, chair: Text?) -> Bool {
  chair is some(name) and not members.has(name)
}

spec fn ends_at_active(active: [Text], names: [Text]) -> Bool {
  names.size > 0 and active.has(names[names.size - 1])
}

// Each member names the next, for this topic or in general, and the last is active.
spec fn is_named_chain(members: Members, topic: Str, active: [Text], names: [Text]) -> Bool {
  ends_at_active(active, names) and every at in 1..names.size {
    members.get(names[at - 1]) is some(member)
      and (topic_proxies(member, topic).has(names[at]) or member.general.has(names[at]))
  }
}

// The same, where each step is a first choice.
spec fn is_first_choice_chain(members: Members, topic: Str, active: [Text], names: [Text]) -> Bool {
  ends_at_active(active, names) and every at in 1..names.size {
    members.get(names[at - 1]) is some(member) and first_choices_of(member, topic).has(names[at])
  }
}

spec fn has_first_choice_chain(members: Members, topic: Str, active: [Text], name: Text) -> Bool {
  any chain: Chain {
    is_first_choice_chain(members, topic, active, chain.names) and chain.names[0] == name
  }
}

// The proxies that apply to a member, best first.
spec fn applicable_to(members: Members, topic: Str, active: [Text], name: Text) -> [Text] {
  member = members.get(name) else return []
  if has_first_choice_chain(members, topic, active, name) {
    first_choices_of(member, topic)
  } else {
    topic_proxies(member, topic) + member.general
  }
}

spec fn is_applicable_chain(members: Members, topic: Str, active: [Text], names: [Text]) -> Bool {
  ends_at_active(active, names) and every at in 1..names.size {
    applicable_to(members, topic, active, names[at - 1]).has(names[at])
  }
}

spec fn are_first_choices(members: Members, topic: Str, proxies: Proxies) -> Bool {
  (every name, _ in proxies { members.has(name) }) and every name, member in members {
    proxies.has(name) and proxies[name] == first_choices_of(member, topic)
  }
}

spec fn are_applicable(members: Members, topic: Str, active: [Text], proxies: Proxies) -> Bool {
  (every name, _ in proxies { members.has(name) }) and every name, _ in members {
    proxies.has(name) and proxies[name] == applicable_to(members, topic, active, name)
  }
}
