// Works out who wields each member's weight, when members delegate by topic to ranked proxies.

pub module

import ./instructions {
  Members, all_choices, first_choices, names_only, total_weight, unknown_proxy,
}
import ./outcome
import ./routing { Proxies, find_routes }

pub type Member = instructions.Member
pub type Outcome = outcome.Outcome
pub type UnknownMember = outcome.UnknownMember

// Why a list of members was refused.
pub type Problem =
  | duplicate_member(Text)
  | negative_weight(Text)
  | total_too_large
  | unknown_proxy(UnknownProxy)

pub data UnknownProxy { member: Text, proxy: Text }

Problem is Shown {
  fn text(self) -> Text {
    match self {
      :duplicate_member(name) => "two members are named {name}"
      :negative_weight(name) => "{name} has a negative weight"
      :total_too_large => "the weights add up to more than {Int.max_value()}"
      :unknown_proxy(unknown) => "{unknown.member}'s proxy {unknown.proxy} isn't a member"
    }
  }
}

// Members whose weights and instructions have been checked, in the order that they were given.
pub type Association { pub readonly members: Map<Text, Member>, pub readonly total: Int }
  claim every _, member in @members { member.weight >= 0 }
  claim @total == total_weight(@members)

pub fn Association.new(members: [Member]) -> Association fails Problem {
  spec names = members.map(member => member.name)

  // Just the lists that have none of the four problems are accepted.
  claim succeeds
    == ((every at, name in names { not names[..at].has(name) })
      and (every member in members { member.weight >= 0 and names_only(member, names) })
      and members.sum(member => member.weight) <= Int.max_value())

  // Every member is kept as they were given.
  claim if succeeds {
    result.members.keys() == names and identical(result.members.values(), members)
  }

  claim if succeeds { result.total == members.sum(member => member.weight) }

  var by_name = Members(), total = 0
  for at, member in members {
    invariant by_name.keys() == names[..at] and identical(by_name.values(), members[..at])
    invariant total == members[..at].sum(each => each.weight) and total == total_weight(by_name)
    invariant every each in members[..at] { each.weight >= 0 }

    if by_name.has(member.name) { fail :duplicate_member(member.name) }
    if member.weight < 0 { fail :negative_weight(member.name) }
    total = total.checked_add(member.weight) else fail :total_too_large
    by_name[member.name] = member
  }

  // A misspelled proxy would look like an absentee, and the weight would quietly go elsewhere.
  for member in members {
    if unknown_proxy(member, by_name) is some(proxy) {
      fail :unknown_proxy(UnknownProxy { member: member.name, proxy })
    }
  }

  Association { members: by_name, total }
}

// Works out who wields each member's weight on a topic, when the members in `active` act directly.
pub fn Association.resolve(self, topic: Str, active: [Text]) -> Outcome fails UnknownMember {
  if active.first_where(name => not @members.has(name)) is some(name) {
    fail UnknownMember { name }
  }

  outcome.tally(@members, active, find_routes(@applicable(topic, active), active))
}

// The proxies that apply to each member. Those are their first choices, unless no chain of first
// choices leads from them to an active person.
fn Association.applicable(self, topic: Str, active: [Text]) -> Proxies {
  var proxies = Proxies()
  for name, member in @members { proxies[name] = first_choices(member, topic) }

  preferred = find_routes(proxies, active)
  for name, member in @members {
    if not preferred.has(name) { proxies[name] = all_choices(member, topic) }
  }

  proxies
}
