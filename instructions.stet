// The members, with their weights and standing instructions.

// Names and topics are compared exactly as they're spelled. But a vote on a topic that nobody has a
// list for is refused, if it differs from a listed one only in its capitals and outer spaces.
pub data Member {
  name: Text,
  weight: Int,
  // The proxies for any topic, best first.
  general: List<Text> = [],
  // The proxies for particular topics, best first.
  by_topic: Map<Text, List<Text>> = Map(),
}

pub type Members = Map<Text, Member>

pub data UnknownMember { name: Text }

UnknownMember is Shown {
  fn text(self) -> Text { "{@name} isn't a member" }
}

const longest_hashed_topic = 256

// A member's proxies for the topic, or their general ones if they have none for it.
pub fn first_choices(member: Member, topic: Str) -> [Text] {
  claim result == first_choices_of(member, topic)

  ranked = list_for(member, topic)
  if ranked.is_empty() { member.general } else { ranked }
}

// A member's proxies for the topic, and then their general ones.
pub fn all_choices(member: Member, topic: Str) -> List<Text> {
  claim result == topic_proxies(member, topic) + member.general

  list_for(member, topic) + member.general
}

// This runs for every member, and a lookup hashes the whole topic. So a long one is compared with
// the member's own topics instead, which costs no more than reading those.
fn list_for(member: Member, topic: Str) -> [Text] {
  claim result == topic_proxies(member, topic)

  if topic.size <= longest_hashed_topic {
    return if member.by_topic.get(topic) is some(ranked) { ranked } else { [] }
  }

  for listed, ranked in member.by_topic {
    if listed == topic { return ranked }
  }

  []
}

// Someone whom this member names, on any topic, and who isn't a member.
pub fn unknown_proxy(member: Member, members: Members) -> Text? {
  claim (result is none) == names_only(member, members.keys())
  claim if result is some(proxy) { has_named(member, proxy) and not members.has(proxy) }

  if member.general.first_where(proxy => not members.has(proxy)) is some(proxy) { return proxy }
  for _, ranked in member.by_topic {
    if ranked.first_where(proxy => not members.has(proxy)) is some(proxy) { return proxy }
  }

  none
}

pub spec fn topic_proxies(member: Member, topic: Str) -> [Text] {
  if member.by_topic.get(topic) is some(ranked) { ranked } else { [] }
}

pub spec fn first_choices_of(member: Member, topic: Str) -> [Text] {
  specific = topic_proxies(member, topic)
  if specific.size > 0 { specific } else { member.general }
}

// This is one of the member's proxies, in general or on some topic.
pub spec fn has_named(member: Member, proxy: Text) -> Bool {
  member.general.has(proxy) or any _, ranked in member.by_topic { ranked.has(proxy) }
}

// All of this member's proxies, on every topic, are among these names.
pub spec fn names_only(member: Member, names: [Text]) -> Bool {
  (every proxy in member.general { names.has(proxy) }) and every _, ranked in member.by_topic {
    every proxy in ranked { names.has(proxy) }
  }
}

pub spec fn total_weight(members: Members) -> Int {
  members.entry_list().sum(entry => entry.value.weight)
}
