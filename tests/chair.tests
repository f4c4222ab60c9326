// Worked examples of giving blank proxy forms to the chair.

import delegation { Association, Member, Outcome, UnknownMember }

const active: List<Text> = ["Cy", "Di"]

fn member(name: Str, weight: Int, general: [Text] = []) -> Member {
  Member { name, weight, general }
}

// These members, followed by Cy and Di.
fn club_of(members: [Member]) -> Association {
  Association.new(members + [member("Cy", 1), member("Di", 1)])
}

// The chains of those who delegate, in alphabetical order.
fn delegated(vote: Outcome) -> List<Text> {
  vote.chains().values().filter(chain => chain.size > 1).map(chain => chain.join(" > ")).sorted()
}

fn two_are_blank() -> Association {
  club_of([member("Ann", 3), member("Bo", 2, ["Di"]), member("Ed", 0)])
}

test "the chair carries the blank members, even one of weight 0" {
  vote = two_are_blank().resolve("budget", active, chair: "Cy")
  expect delegated(vote) == ["Ann > Cy", "Bo > Di", "Ed > Cy"]
  expect vote.wielded.into_list() == [("Cy", 4), ("Di", 3)] and vote.stranded.is_empty()
  expect vote.given_to_chair() == ["Ann", "Ed"]
  expect vote.wielder("Ed") == "Cy" and vote.chain("Ed") == ["Ed", "Cy"]
}

test "another topic's proxies or an empty list leave me blank, but naming myself doesn't" {
  club = club_of([
    Member { name: "Ann", weight: 1, by_topic: Map.of_pairs([("parks", ["Di"])]) },
    Member { name: "Bo", weight: 2, by_topic: Map.of_pairs([("budget", [])]) },
    member("Ed", 4, ["Ed"]),
  ])

  vote = club.resolve("budget", active, chair: "Cy")
  expect delegated(vote) == ["Ann > Cy", "Bo > Cy"]
  expect vote.wielded.into_list() == [("Cy", 4), ("Di", 1)]
  expect vote.stranded.keys() == ["Ed"] and vote.unused == 4
  expect vote.given_to_chair() == ["Ann", "Bo"]
}

test "nobody else's weight passes through a blank member" {
  club = club_of([
    member("Ann", 3, ["Bo"]),
    member("Bo", 2),
    member("Ed", 1, ["Bo", "Flo"]),
    member("Flo", 1, ["Di"]),
  ])

  vote = club.resolve("budget", active, chair: "Cy")
  expect delegated(vote) == ["Bo > Cy", "Ed > Flo > Di", "Flo > Di"]
  expect vote.wielded.into_list() == [("Cy", 3), ("Di", 3)]
  expect vote.stranded.keys() == ["Ann"] and vote.unused == 3
  expect vote.given_to_chair() == ["Bo"]
  expect vote.chains().values().map(chain => chain.size) == [1, 1, 2, 2, 3]
}

test "a chair who isn't active is as good as none" {
  chair: Text? = each("Bo", "Ann", none)
  vote = two_are_blank().resolve("budget", active, chair)
  expect delegated(vote) == ["Bo > Di"] and vote.wielded.into_list() == [("Cy", 1), ("Di", 3)]
  expect vote.stranded.keys() == ["Ann", "Ed"] and vote.unused == 3
  expect vote.given_to_chair().is_empty()
}

test "a chair who isn't a member is refused" {
  expect two_are_blank().resolve("budget", active, chair: "Zed") fails UnknownMember { name: "Zed" }
}
