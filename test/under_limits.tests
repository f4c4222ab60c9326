// Worked examples of resolving under limits.

import delegation { Association, Limits, NegativeLimit, UnknownMember }
import ./clubs { active, club_of, delegated, member, only }

fn three_name_cy() -> Association {
  club_of([member("Ann", 3, ["Cy", "Di"]), member("Bo", 2, ["Cy", "Di"]), member("Ed", 1, ["Cy"])])
}

test "a member who doesn't fit goes to another proxy, and a later, lighter one stays" {
  vote = three_name_cy().resolve_within("budget", active, Limits { weight: 5 })
  expect delegated(vote) == ["Ann > Cy", "Bo > Di", "Ed > Cy"]
  expect vote.wielded.into_list() == [("Cy", 5), ("Di", 3)]
  expect vote.unused == 0 and vote.displaced_unused == 0
  expect vote.displaced().into_list() == [("Bo", "Cy")] and vote.wielder("Bo") == "Di"
}

test "under limits too, an empty list for a topic is the same as none" {
  club = club_of([member("Ann", 1, ["Bo"], budget: []), member("Bo", 1, ["Cy", "Di"], budget: [])])
  vote = club.resolve_within("budget", active, Limits { others: 1 })
  expect delegated(vote) == ["Ann > Bo > Di", "Bo > Cy"]
}

test "under limits, a chain's tail needn't be the next person's chain" {
  club = club_of([member("Ann", 1, ["Bo"]), member("Bo", 1, ["Cy", "Di"])])
  vote = club.resolve_within("budget", active, Limits { others: 1 })
  expect delegated(vote) == ["Ann > Bo > Di", "Bo > Cy"]
  expect vote.wielded.into_list() == [("Cy", 2), ("Di", 2)]
  expect vote.displaced().into_list() == [("Ann", "Cy")]
}

test "a displaced member doesn't take the room of someone who can keep their usual chain" {
  club = club_of([
    member("Ann", 1, ["Cy"]),
    member("Bo", 2, ["Cy", "Di"]),
    member("Ed", 1, ["Di"]),
    member("Flo", 4),
  ])

  vote = club.resolve_within("budget", active, Limits { others: 1 })
  expect delegated(vote) == ["Ann > Cy", "Ed > Di"]
  expect vote.wielded.into_list() == [("Cy", 2), ("Di", 2)]
  expect vote.displaced().into_list() == [("Bo", "Cy")]
  expect vote.stranded.keys() == ["Bo", "Flo"] and vote.unused == 6 and vote.displaced_unused == 2
  expect vote.chain("Bo") is none and vote.wielder("Bo") is none
}

test "someone above the limit keeps their own weight, and passes nothing on" {
  club = Association.new([
    member("Ann", 1, ["Bo"]),
    member("Bo", 0, ["Cy"]),
    member("Cy", 9, ["Di"]),
    member("Di", 1),
  ])
  vote = club.resolve_within("budget", active, Limits { weight: 5 })
  expect vote.wielded.into_list() == [("Cy", 9), ("Di", 1)]
  expect delegated(vote) == ["Bo > Cy"]
  expect vote.displaced().into_list() == [("Ann", "Cy")]
  expect vote.stranded.keys() == ["Ann"] and vote.unused == 1
}

test "a displaced member falls back only once their topic proxies lead to no room" {
  club = Association.new([
    member("Ann", 2, ["Ed"], budget: ["Cy", "Bo"]),
    member("Bo", 1, ["Di"]),
    member("Flo", 2, ["Ed"], budget: ["Cy", "Bo"]),
    member("Cy", 1),
    member("Di", 1),
    member("Ed", 1),
  ])

  personal = only("Cy", Limits { others: 0 })
  vote = club.resolve_within("budget", ["Cy", "Di", "Ed"], Limits { weight: 4 }, personal)
  expect delegated(vote) == ["Ann > Bo > Di", "Bo > Di", "Flo > Ed"]
  expect vote.wielded.into_list() == [("Cy", 1), ("Di", 4), ("Ed", 3)]
  expect vote.displaced().into_list() == [("Ann", "Cy"), ("Flo", "Cy")]
}

test "a personal pair replaces the whole pair, and has no effect on someone who isn't active" {
  var personal = only("Cy", Limits { others: 3 })
  personal["Ann"] = Limits { weight: 0 }
  vote = three_name_cy().resolve_within("budget", active, Limits { weight: 5 }, personal)
  expect vote.wielded.into_list() == [("Cy", 7), ("Di", 1)] and vote.displaced().is_empty()
}

test "a member of weight 0 takes no room, and a loop gives the displaced no way out" {
  club = Association.new([
    member("Ann", 5, ["Bo"]),
    member("Ed", 2, ["Bo"]),
    member("Flo", 1, ["Bo"]),
    member("Bo", 0, ["Ann", "Cy"]),
    member("Cy", 1),
  ])

  vote = club.resolve_within("budget", ["Cy"], Limits { weight: 5, others: 1 })
  expect delegated(vote) == ["Bo > Cy", "Ed > Bo > Cy"] and vote.wielded["Cy"] == 3
  expect vote.displaced().into_list() == [("Ann", "Cy"), ("Flo", "Cy")]
  expect vote.stranded.keys() == ["Ann", "Flo"] and vote.unused == 6 and vote.displaced_unused == 6
}

test "a negative limit or a name that isn't a member's is refused" {
  club = three_name_cy()
  five = Limits { weight: 5 }
  expect club.resolve_within("budget", active, Limits { others: -1 }) fails NegativeLimit {
    member: none,
  }

  negative = only("Ann", Limits { weight: -1 })
  expect club.resolve_within("budget", active, five, negative) fails NegativeLimit { member: "Ann" }

  unknown = only("Zed", Limits {})
  expect club.resolve_within("budget", active, five, unknown) fails UnknownMember { name: "Zed" }
  expect club.resolve_within("budget", ["Cy", "Zed"], five) fails UnknownMember { name: "Zed" }
}

test "the largest weights and limits don't overflow" {
  most = Int.max_value()
  club = Association.new([member("Ann", most - 1, ["Bo"]), member("Bo", 1)])
  expect club.resolve_within("", ["Bo"], Limits { weight: most, others: most }).wielded["Bo"]
    == most

  vote = club.resolve_within("", ["Bo"], Limits { weight: each(0, most - 1) })
  expect vote.wielded["Bo"] == 1 and vote.displaced_unused == most - 1
}

test "raising a limit can leave more weight unused" {
  club = club_of([member("Ann", 101, ["Cy", "Di"]), member("Bo", 100, ["Cy"])])
  lower = club.resolve_within("budget", active, Limits {}, only("Cy", Limits { weight: 101 }))
  expect lower.displaced().into_list() == [("Ann", "Cy")] and lower.wielder("Ann") == "Di"
  expect lower.wielded.into_list() == [("Cy", 101), ("Di", 102)] and lower.unused == 0

  higher = club.resolve_within("budget", active, Limits {}, only("Cy", Limits { weight: 102 }))
  expect higher.displaced().into_list() == [("Bo", "Cy")] and higher.stranded.keys() == ["Bo"]
  expect higher.wielded.into_list() == [("Cy", 102), ("Di", 1)]
  expect higher.unused == 100 and higher.displaced_unused == 100
}

test "associations are equal whatever the order of their members, though it matters under limits" {
  ann = member("Ann", 1, ["Cy", "Di"])
  bo = member("Bo", 100, ["Cy"])
  expect club_of([ann, bo]) == club_of([bo, ann])
  expect club_of([ann, bo]).resolve_within("budget", active, Limits { others: 1 }).unused == 100
  expect club_of([bo, ann]).resolve_within("budget", active, Limits { others: 1 }).unused == 0
}

test "a new chain can be shorter than the usual one, and is listed by its own length" {
  club = club_of([
    member("Ann", 1, ["Di"], budget: ["Bo"]),
    member("Bo", 0, ["Flo"]),
    member("Flo", 0, ["Cy"]),
  ])

  vote = club.resolve_within("budget", active, Limits {}, only("Cy", Limits { others: 0 }))
  expect vote.displaced().into_list() == [("Ann", "Cy")]
  expect delegated(vote) == ["Ann > Di", "Bo > Flo > Cy", "Flo > Cy"]
  expect vote.wielded.into_list() == [("Cy", 1), ("Di", 2)]
  expect vote.chains().values().map(chain => chain.size) == [1, 1, 2, 2, 3]
}

test "a proxy falls back for a heavy member, and not for a later, lighter one" {
  club = Association.new([
    member("Ann", 1, ["Bo"]),
    member("Flo", 5, ["Bo"]),
    member("Gus", 1, ["Bo"]),
    member("Bo", 0, ["Ed"], budget: ["Cy", "Di"]),
    member("Cy", 1),
    member("Di", 1),
    member("Ed", 1),
  ])

  var personal = only("Cy", Limits { others: 0 })
  personal["Di"] = Limits { weight: 3 }
  vote = club.resolve_within("budget", ["Cy", "Di", "Ed"], Limits {}, personal)
  expect vote.displaced().into_list() == [("Ann", "Cy"), ("Flo", "Cy"), ("Gus", "Cy")]
  expect delegated(vote) == ["Ann > Bo > Di", "Bo > Cy", "Flo > Bo > Ed", "Gus > Bo > Di"]
  expect vote.wielded.into_list() == [("Cy", 1), ("Di", 3), ("Ed", 6)]
}
