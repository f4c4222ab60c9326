// Works out who wields each member's weight, when members delegate by topic to ranked proxies.

pub module

import ./outcome
import ./routing { Proxies, find_routes }

pub type Outcome = outcome.Outcome
pub type UnknownMember = outcome.UnknownMember

// A member and their standing instructions. Names and topics are compared exactly as they're
// spelled.
pub data Member {
  name: Text,
  weight: Int,
  // The proxies for any topic, best first.
  general: List<Text> = [],
  // The proxies for particular topics, best first.
  by_topic: Map<Text, List<Text>> = Map(),
}

// Why a list of members was refused.
pub type Problem =
  | duplicate_member(Text)
  | negative_weight(Text)
  | total_too_large
  | unknown_proxy(UnknownProxy)

pub data UnknownProxy { member: Text, proxy: Text }

Problem is Shown {
  fn text(self) -> Text {
    match self {
      :duplicate_member(name) => "two members are named {name}"
      :negative_weight(name) => "{name} has a negative weight"
      :total_too_large => "the weights add up to more than {Int.max_value()}"
      :unknown_proxy(unknown) => "{unknown.member}'s proxy {unknown.proxy} isn't a member"
    }
  }
}

// Members whose weights and instructions have been checked, in the order that they were given.
pub type Association { pub readonly members: Map<Text, Member>, pub readonly total: Int }

pub fn Association.new(members: [Member]) -> Association fails Problem {
  var by_name = Map<Text, Member>(), total = 0
  for member in members {
    if by_name.has(member.name) { fail :duplicate_member(member.name) }
    if member.weight < 0 { fail :negative_weight(member.name) }
    total = total.checked_add(member.weight) else fail :total_too_large
    by_name[member.name] = member
  }

  // A misspelled proxy would look like an absentee, and the weight would quietly go elsewhere.
  for member in members {
    if member.unknown_proxy(by_name) is some(proxy) {
      fail :unknown_proxy(UnknownProxy { member: member.name, proxy })
    }
  }

  Association { members: by_name, total }
}

// Works out who wields each member's weight on a topic, when the members in `active` act directly.
pub fn Association.resolve(self, topic: Str, active: [Text]) -> Outcome fails UnknownMember {
  if active.first_where(name => not @members.has(name)) is some(name) {
    fail UnknownMember { name }
  }

  weights = Map.of_pairs(@members.map((name, member) => (name, member.weight)))
  outcome.tally(weights, active, find_routes(@applicable(topic, active), active))
}

// The proxies that apply to each member. Those are their first choices, unless no chain of first
// choices leads from them to an active person.
fn Association.applicable(self, topic: Str, active: [Text]) -> Proxies {
  var proxies = Proxies()
  for name, member in @members { proxies[name] = member.first_choices(topic) }

  preferred = find_routes(proxies, active)
  for name, member in @members {
    if not preferred.has(name) { proxies[name] = member.all_choices(topic) }
  }

  proxies
}

// A member's proxies for the topic, or their general ones if they have none for it.
fn Member.first_choices(self, topic: Str) -> List<Text> {
  if @by_topic.get(topic) is some(ranked) and not ranked.is_empty() { ranked } else { @general }
}

// A member's proxies for the topic, and then their general ones.
fn Member.all_choices(self, topic: Str) -> List<Text> {
  if @by_topic.get(topic) is some(ranked) { ranked + @general } else { @general }
}

// Someone whom this member names, on any topic, and who isn't a member.
fn Member.unknown_proxy(self, members: Map<Text, Member>) -> Text? {
  if @general.first_where(proxy => not members.has(proxy)) is some(proxy) { return proxy }
  for _, ranked in @by_topic {
    if ranked.first_where(proxy => not members.has(proxy)) is some(proxy) { return proxy }
  }

  none
}
