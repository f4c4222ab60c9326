// Worked examples of giving blank proxy forms to the chair.

import delegation { Association, Limits, Member, UnknownMember }
import ./clubs { active, club_of, delegated, member, only }

fn two_are_blank() -> Association {
  club_of([member("Ann", 3), member("Bo", 2, ["Di"]), member("Ed", 0)])
}

test "the chair carries the blank members, even one of weight 0" {
  vote = two_are_blank().resolve("budget", active, chair: "Cy")
  expect delegated(vote) == ["Ann > Cy", "Bo > Di", "Ed > Cy"]
  expect vote.wielded.into_list() == [("Cy", 4), ("Di", 3)] and vote.stranded.is_empty()
  expect vote.given_to_chair() == ["Ann", "Ed"]
  expect vote.wielder("Ed") == "Cy" and vote.chain("Ed") == ["Ed", "Cy"]
}

test "another topic's proxies or an empty list leave me blank, but naming myself doesn't" {
  club = club_of([
    Member { name: "Ann", weight: 1, by_topic: Map.of_pairs([("parks", ["Di"])]) },
    Member { name: "Bo", weight: 2, by_topic: Map.of_pairs([("budget", [])]) },
    member("Ed", 4, ["Ed"]),
  ])

  vote = club.resolve("budget", active, chair: "Cy")
  expect delegated(vote) == ["Ann > Cy", "Bo > Cy"]
  expect vote.wielded.into_list() == [("Cy", 4), ("Di", 1)]
  expect vote.stranded.keys() == ["Ed"] and vote.unused == 4
  expect vote.given_to_chair() == ["Ann", "Bo"]
}

test "nobody else's weight passes through a blank member" {
  club = club_of([
    member("Ann", 3, ["Bo"]),
    member("Bo", 2),
    member("Ed", 1, ["Bo", "Flo"]),
    member("Flo", 1, ["Di"]),
  ])

  vote = club.resolve("budget", active, chair: "Cy")
  expect delegated(vote) == ["Bo > Cy", "Ed > Flo > Di", "Flo > Di"]
  expect vote.wielded.into_list() == [("Cy", 3), ("Di", 3)]
  expect vote.stranded.keys() == ["Ann"] and vote.unused == 3
  expect vote.given_to_chair() == ["Bo"]
  expect vote.chains().values().map(chain => chain.size) == [1, 1, 2, 2, 3]
}

test "a chair who isn't active is as good as none" {
  chair: Text? = each("Bo", "Ann", none)
  vote = two_are_blank().resolve("budget", active, chair)
  expect delegated(vote) == ["Bo > Di"] and vote.wielded.into_list() == [("Cy", 1), ("Di", 3)]
  expect vote.stranded.keys() == ["Ann", "Ed"] and vote.unused == 3
  expect vote.given_to_chair().is_empty()
}

test "a chair who isn't a member is refused" {
  club = two_are_blank()
  expect club.resolve("budget", active, chair: "Zed") fails UnknownMember { name: "Zed" }
  expect club.resolve_within("budget", active, Limits {}, chair: "Zed") fails UnknownMember {
    name: "Zed",
  }
}

test "under limits, the chair carries both the blank and the displaced" {
  club = club_of([member("Flo", 2), member("Ann", 1, ["Di", "Cy"]), member("Bo", 1, ["Di", "Cy"])])
  personal = only("Di", Limits { others: 1 })
  vote = club.resolve_within("budget", active, Limits { weight: 10 }, personal, chair: "Cy")
  expect delegated(vote) == ["Ann > Di", "Bo > Cy", "Flo > Cy"]
  expect vote.wielded.into_list() == [("Cy", 4), ("Di", 2)] and vote.unused == 0
  expect vote.displaced().into_list() == [("Bo", "Di")] and vote.given_to_chair() == ["Flo"]
}

test "a blank member takes no room from someone who is displaced, or has a longer chain" {
  club = club_of([
    member("Flo", 1),
    member("Ann", 1, each(["Di", "Cy"], ["Bo", "Bo"])),
    member("Bo", 0, ["Cy"]),
  ])
  personal = only("Di", Limits { others: 0 })
  pair = each(Limits { weight: 2 }, Limits { others: 1 })
  vote = club.resolve_within("budget", active, pair, personal, chair: "Cy")
  expect vote.wielder("Ann") == "Cy" and vote.wielded["Cy"] == 2
  expect vote.stranded.keys() == ["Flo"] and vote.given_to_chair().is_empty()
}

test "a blank member who doesn't fit is displaced from the chair, and a later, lighter one fits" {
  club = club_of([
    member("Ann", 3),
    member("Bo", 2),
    member("Ed", 1),
    member("Flo", 9, ["Di"]),
    member("Gus", 1),
    member("Hal", 0),
  ])
  vote = club.resolve_within("budget", active, Limits { weight: 5 }, chair: "Cy")
  expect vote.given_to_chair() == ["Ann", "Ed", "Hal"] and vote.wielded["Cy"] == 5
  expect vote.displaced().into_list() == [("Bo", "Cy"), ("Flo", "Di"), ("Gus", "Cy")]
  expect vote.stranded.keys() == ["Bo", "Flo", "Gus"]
  expect vote.unused == 12 and vote.displaced_unused == 12
  expect vote.chain("Bo") is none and vote.wielder("Bo") is none
}

test "a chair who is above the limit still takes a blank member of weight 0, and no other" {
  club = Association.new([member("Ann", 1), member("Bo", 0), member("Cy", 9), member("Di", 1)])
  vote = club.resolve_within("budget", active, Limits { weight: 5 }, chair: "Cy")
  expect vote.wielded.into_list() == [("Cy", 9), ("Di", 1)]
  expect vote.chain("Bo") == ["Bo", "Cy"] and vote.given_to_chair() == ["Bo"]
  expect vote.displaced().into_list() == [("Ann", "Cy")] and vote.stranded.keys() == ["Ann"]
  expect vote.unused == 1 and vote.displaced_unused == 1
}
