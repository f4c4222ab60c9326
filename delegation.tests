fn member(name: Str, weight: Int, general: [Text] = [], budget: List<Text>? = none) -> Member {
  var made = Member { name, weight, general }
  if budget is some(ranked) { made.by_topic["budget"] = ranked }
  made
}

test "a member may name someone who comes later, and may have no weight" {
  club = Association.new([member("Bo", 2, ["Ann"]), member("Ann", 0), member("Cy", 3)])
  expect club.total == 5 and club.members.keys() == ["Bo", "Ann", "Cy"]
}

test "a repeated name or a negative weight is refused" {
  expect Association.new([member("Ann", 1), member("Ann", 2)]) fails :duplicate_member("Ann")
  expect Association.new([member("Ann", 1), member("Bo", -1)]) fails :negative_weight("Bo")
}

test "the total may be any Int, and no more" {
  most = Int.max_value()
  expect Association.new([member("Ann", most - 1), member("Bo", 1)]).total == most
  expect Association.new([member("Ann", most), member("Bo", 1)]) fails :total_too_large
}

test "a proxy who isn't a member is refused, on any topic" {
  ann = each(member("Ann", 1, ["Bo", "bo"]), member("Ann", 1, budget: ["Bo", "bo"]))
  expect Association.new([ann, member("Bo", 1)]) fails :unknown_proxy(UnknownProxy {
    member: "Ann",
    proxy: "bo",
  })
}

test "a problem's message says whom it's about" {
  unknown = Problem.unknown_proxy(UnknownProxy { member: "Ann", proxy: "bo" })
  expect "{unknown}" == "Ann's proxy bo isn't a member"
  expect "{Problem.duplicate_member("Ann")}" == "two members are named Ann"
  expect "{Problem.negative_weight("Ann")}" == "Ann has a negative weight"
  expect "{Problem.total_too_large}" == "the weights add up to more than 9223372036854775807"
}
