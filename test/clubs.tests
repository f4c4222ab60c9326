// What the worked examples share.

import delegation { Association, Limits, Member, Outcome }

// The two members whom `club_of` adds.
pub const active: List<Text> = ["Cy", "Di"]

pub fn member(name: Str, weight: Int, general: [Text] = [], budget: List<Text>? = none) -> Member {
  var made = Member { name, weight, general }
  if budget is some(ranked) { made.by_topic["budget"] = ranked }
  made
}

// These members, followed by Cy and Di.
pub fn club_of(members: [Member]) -> Association {
  Association.new(members + [member("Cy", 1), member("Di", 1)])
}

// Personal limits for just one member.
pub fn only(name: Str, pair: Limits) -> Map<Text, Limits> { Map.of_pairs([(name, pair)]) }

// The chains of those who delegate, in alphabetical order.
pub fn delegated(vote: Outcome) -> List<Text> {
  vote.chains().values().filter(chain => chain.size > 1).map(chain => chain.join(" > ")).sorted()
}
