import tasks
import ./test/clubs { active, club_of, member, only }

test "a member may name someone who comes later, and may have no weight" {
  club = Association.new([member("Bo", 2, ["Ann"]), member("Ann", 0), member("Cy", 3)])
  expect club.total == 5 and club.members.keys() == ["Bo", "Ann", "Cy"]
}

test "a repeated name or a negative weight is refused" {
  expect Association.new([member("Ann", 1), member("Ann", 2)]) fails :duplicate_member("Ann")
  expect Association.new([member("Ann", 1), member("Bo", -1)]) fails :negative_weight("Bo")
}

test "the total may be any Int, and no more" {
  most = Int.max_value()
  expect Association.new([member("Ann", most - 1), member("Bo", 1)]).total == most
  expect Association.new([member("Ann", most), member("Bo", 1)]) fails :total_too_large
}

test "a proxy who isn't a member is refused, on any topic" {
  ann = each(member("Ann", 1, ["Bo", "bo"]), member("Ann", 1, budget: ["Bo", "bo"]))
  expect Association.new([ann, member("Bo", 1)]) fails :unknown_proxy(UnknownProxy {
    member: "Ann",
    proxy: "bo",
  })
}

test "a problem's message says whom it's about" {
  unknown = Problem.unknown_proxy(UnknownProxy { member: "Ann", proxy: "bo" })
  expect "{unknown}" == "Ann's proxy bo isn't a member"
  expect "{Problem.duplicate_member("Ann")}" == "two members are named Ann"
  expect "{Problem.negative_weight("Ann")}" == "Ann has a negative weight"
  expect "{Problem.total_too_large}" == "the weights add up to more than 9223372036854775807"
}

test "weight gathers at the active people, and the rest is unused" {
  club = Association.new([
    member("Ann", 1, ["Bo"]),
    member("Bo", 2, ["Cy"]),
    member("Cy", 4, ["Di"]),
    member("Di", 8),
    member("Flo", 16, ["Ed"]),
    member("Ed", 32, ["Flo"]),
    member("Gus", 0),
  ])

  vote = club.resolve("budget", ["Di", "Cy"])
  expect vote.wielded.into_list() == [("Di", 8), ("Cy", 7)]
  expect vote.unused == 48 and vote.stranded.keys() == ["Flo", "Ed", "Gus"]
}

test "someone who is listed twice as active counts once" {
  vote = Association.new([member("Ann", 3), member("Bo", 0)]).resolve("", ["Ann", "Bo", "Ann"])
  expect vote.wielded.into_list() == [("Ann", 3), ("Bo", 0)]
}

test "the wielders are in the order that they were first listed as active" {
  club = Association.new([
    member("Ann", 1, ["Di"]),
    member("Bo", 8),
    member("Cy", 2),
    member("Di", 4),
    member("Ed", 0),
  ])

  vote = club.resolve("budget", ["Cy", "Ed", "Bo", "Cy", "Di", "Ed"])
  expect vote.wielded.into_list() == [("Cy", 2), ("Ed", 0), ("Bo", 8), ("Di", 5)]
}

test "an outsider with a weight of 0 can carry weight, pass it on, or be absent" {
  club =
    Association.new([member("Ann", 3, ["Lawyer"]), member("Lawyer", 0, ["Bo"]), member("Bo", 1)])
  expect club.resolve("budget", ["Lawyer"]).wielded.into_list() == [("Lawyer", 3)]

  passed_on = club.resolve("budget", ["Bo"])
  expect passed_on.wielded.into_list() == [("Bo", 4)]
  expect passed_on.chain("Ann") == ["Ann", "Lawyer", "Bo"] and passed_on.wielder("Lawyer") == "Bo"

  absent = club.resolve("budget", ["Ann"])
  expect absent.stranded.keys() == ["Lawyer", "Bo"] and absent.chain("Lawyer") is none
}

test "with nobody active, all the weight is unused" {
  vote = Association.new([member("Ann", 3, ["Bo"]), member("Bo", 1)]).resolve("budget", [])
  expect vote.wielded.is_empty() and vote.unused == 4
  expect Association.new([]).resolve("budget", []).unused == 0
}

test "only a member can be active" {
  club = Association.new([member("Ann", 1)])
  expect club.resolve("budget", ["Ann", "Zed"]) fails UnknownMember { name: "Zed" }
}

test "the largest total can all go one way" {
  club = Association.new([member("Ann", Int.max_value() - 1, ["Bo"]), member("Bo", 1)])
  expect club.resolve("budget", ["Bo"]).wielded["Bo"] == Int.max_value()
  expect club.resolve("budget", []).unused == Int.max_value()
}

test "a topic proxy beats a nearer general one, on that topic alone" {
  club = Association.new([
    member("Ann", 1, ["Di"], budget: ["Bo"]),
    member("Bo", 0, ["Cy"]),
    member("Cy", 0),
    member("Di", 0),
  ])

  expect club.resolve("budget", ["Cy", "Di"]).wielded["Cy"] == 1
  expect club.resolve("garden", ["Cy", "Di"]).wielded["Di"] == 1
}

test "an empty list for a topic is the same as none" {
  club = Association.new([member("Ann", 1, ["Bo"], budget: []), member("Bo", 2)])
  expect club.resolve("budget", ["Bo"]).wielded["Bo"] == 3
}

test "a chain runs from a member to their wielder" {
  club = Association.new([
    member("Ann", 1, ["Bo"]),
    member("Bo", 1, ["Ann", "Di", "Cy"]),
    member("Cy", 1),
    member("Di", 1),
  ])

  vote = club.resolve("budget", ["Cy"])
  expect vote.chain("Ann") == ["Ann", "Bo", "Cy"] and vote.wielder("Ann") == "Cy"
  expect vote.chain("Cy") == ["Cy"] and vote.wielder("Cy") == "Cy"
  expect vote.chain("Di") is none and vote.wielder("Di") is none
  expect vote.chains().keys() == ["Cy", "Bo", "Ann"]
  expect vote.chains().values().map(chain => chain.join(" ")) == ["Cy", "Bo Cy", "Ann Bo Cy"]
}

test "the chains come shortest first, whoever their wielders are" {
  club = Association.new([
    member("Ann", 1, ["Bo"]),
    member("Bo", 1, ["Cy"]),
    member("Cy", 1, ["Di"]),
    member("Di", 1),
    member("Ed", 1, ["Flo"]),
    member("Flo", 1, ["Gus"], budget: ["Hal"]),
    member("Gus", 1),
    member("Hal", 1),
  ])

  chains = club.resolve("budget", ["Di", "Gus"]).chains()
  expect chains.values().map(chain => chain.size) == [1, 1, 2, 2, 3, 3, 4]
}

test "asking about someone who isn't a member fails" {
  vote = Association.new([member("Ann", 1)]).resolve("budget", [])
  expect vote.chain("ann") fails UnknownMember { name: "ann" }
  expect vote.wielder("ann") fails UnknownMember { name: "ann" }
  expect "{UnknownMember { name: "ann" }}" == "ann isn't a member"
}

test "a general proxy stands in for an absent topic proxy" {
  club =
    Association.new([member("Ann", 1, ["Cy"], budget: ["Bo"]), member("Bo", 1), member("Cy", 1)])
  expect club.resolve("budget", ["Cy", "Bo"]).chain("Ann") == ["Ann", "Bo"]
  expect club.resolve("budget", ["Cy"]).chain("Ann") == ["Ann", "Cy"]
}

test "a general proxy is a way out of a loop of topic proxies" {
  club = Association.new([
    member("Ann", 1, budget: ["Bo"]),
    member("Bo", 1, ["Cy"], budget: ["Ann"]),
    member("Cy", 1),
  ])

  expect club.resolve("budget", ["Cy"]).chain("Ann") == ["Ann", "Bo", "Cy"]
}

test "after a fallback the shorter chain wins, and a topic proxy wins a tie" {
  club = Association.new([
    member("Ann", 1, ["Cy"], budget: ["Bo"]),
    member("Bo", 1, ["Di"], budget: ["Flo"]),
    member("Cy", 1, ["Ed"]),
    member("Di", 1),
    member("Ed", 1),
    member("Flo", 1),
  ])

  expect club.resolve("budget", ["Ed", "Di"]).chain("Ann") == ["Ann", "Bo", "Di"]
  expect club.resolve("budget", ["Cy", "Di"]).chain("Ann") == ["Ann", "Cy"]
}

test "a topic that is not just a slip is compared exactly" {
  club =
    Association.new([member("Ann", 1, ["Cy"], budget: ["Bo"]), member("Bo", 1), member("Cy", 1)])
  expect club.resolve(each("budge", "budgets", ""), ["Bo", "Cy"]).wielder("Ann") == "Cy"
}

test "a proxy for another topic is never a fallback" {
  club = Association.new([member("Ann", 1, budget: ["Bo"]), member("Bo", 1)])
  expect club.resolve("garden", ["Bo"]).chain("Ann") is none
}

// The inputs that this is given are under 1 MB.
fn wielded_in_16_mb(club: Association, wielder: Text) -> Int {
  tasks.isolated(limits: tasks.Limits { memory: 16 << 20 }, () => {
    club.resolve("budget", [wielder]).wielded[wielder]
  })
}

test "a wielder's long name isn't copied for each member whose weight they carry" {
  long = "x".repeat(100_000)
  var members = List.filled_by(1000, at => member("m{at}", 1, ["Ann"]))
  members.extend([member("Ann", 1, [long]), member(long, 1)])
  expect wielded_in_16_mb(Association.new(members), long) == 1002
}

test "a member's long name isn't copied for each of their proxies" {
  long = "x".repeat(100_000)
  var members = List.filled_by(1000, at => member("m{at}", 1))
  members.push(member(long, 1, members.map(each => each.name)))
  expect wielded_in_16_mb(Association.new(members), "m0") == 2
}

test "a long name isn't copied for each displaced member, on their usual chain or their new one" {
  full = "x".repeat(100_000)
  spare = "y".repeat(100_000)
  var members = List.filled_by(1000, at => member("m{at}", 1, ["Ann"]))
  members.extend([member("Ann", 1, [full, spare]), member(full, 1), member(spare, 1)])
  club = Association.new(members)
  personal = only(full, Limits { others: 0 })
  carried = tasks.isolated(limits: tasks.Limits { memory: 16 << 20 }, () => {
    club.resolve_within("budget", [full, spare], Limits {}, personal).wielded.values()
  })

  expect carried == [1, 1002]
}

test "a proxy's unused topic instruction can move the weight of someone who named them" {
  ann = member("Ann", 1, ["Cy"], budget: ["Bo"])
  before = club_of([ann, member("Bo", 1, ["Di"])]).resolve("budget", active)
  expect before.chain("Ann") == ["Ann", "Bo", "Di"]
  expect before.wielded.into_list() == [("Cy", 1), ("Di", 3)]

  after = club_of([ann, member("Bo", 1, ["Di"], budget: ["Bo"])]).resolve("budget", active)
  expect after.chain("Bo") == ["Bo", "Di"] and after.chain("Ann") == ["Ann", "Cy"]
  expect after.wielded.into_list() == [("Cy", 2), ("Di", 2)]
}
