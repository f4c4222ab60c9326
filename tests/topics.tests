// Refusing a topic that's only a slip away from a known one.

import delegation { Association, Limits, Member }

const active: List<Text> = ["Cy", "Di"]

fn names_di(name: Str, weight: Int, topic: Str) -> Member {
  var made = Member { name, weight }
  made.by_topic[topic] = ["Di"]
  made
}

// These members, followed by Cy and Di.
fn club_of(members: [Member]) -> Association {
  Association.new(members + [Member { name: "Cy", weight: 1 }, Member { name: "Di", weight: 1 }])
}

test "a known topic is resolved" {
  vote = club_of([names_di("Ann", 100, "budget")]).resolve("budget", active, chair: "Cy")
  expect vote.wielded.into_list() == [("Cy", 1), ("Di", 101)] and vote.given_to_chair().is_empty()
}

test "a slip in the capitals or the outer spaces is refused, with or without a chair or limits" {
  club = club_of([names_di("Ann", 100, "budget")])
  topic = each("Budget", "budget ")
  chair: Text? = each("Cy", none)
  expect club.resolve(topic, active, chair) fails _
  expect club.resolve_within(topic, active, Limits { weight: 500 }, chair: chair) fails _
}

test "any other topic is one that nobody has mentioned" {
  topic = each("parks", "budgte", "budget\t", "budget\n", "budget\u{a0}", "bud get", "", " ")
  vote = club_of([names_di("Ann", 100, "budget")]).resolve(topic, active, chair: "Cy")
  expect vote.wielded.into_list() == [("Cy", 101), ("Di", 1)] and vote.given_to_chair() == ["Ann"]
}

test "two known spellings are two topics, and a third is refused" {
  club = club_of([names_di("Ann", 100, "budget"), names_di("Bo", 2, "Budget")])
  vote = club.resolve("Budget", active, chair: "Cy")
  expect vote.wielded.into_list() == [("Cy", 101), ("Di", 3)] and vote.given_to_chair() == ["Ann"]
  expect club.resolve("BUDGET", active, chair: "Cy") fails _
}
