import ./instructions { Member }

// Each member is named by their position, and has a list for the budget and a general one.
fn network(lists: [(List<Int>, List<Int>)], active: [Int]) -> Network {
  var members = Members()
  for at, (budget, general) in lists {
    var member = Member { name: "{at}", weight: 1, general: general.map(proxy => "{proxy}") }
    member.by_topic["budget"] = budget.map(proxy => "{proxy}")
    members["{at}"] = member
  }

  Network.new(members, "budget", Set.of(active.map(at => "{at}")))
}

test "a shorter chain beats a better rank, and the first step's rank breaks a tie" {
  made =
    network([([], [1, 2, 5]), ([], [0, 4]), ([], [3]), ([], []), ([], []), ([], [])], [3, 4, 5])
  expect made.find_chain(0, [3, 4, 5]) == [0, 5]
  expect made.find_chain(0, [3, 4]) == [0, 1, 4]
  expect made.find_chain(0, [3]) == [0, 2, 3]
  expect made.find_chain(0, []) is none
}

test "an active person who isn't open passes nothing on" {
  expect network([([], [1]), ([], [2]), ([], [])], [1, 2]).find_chain(0, [2]) is none
}

test "someone on the chain falls back only if their first choices lead to nobody who is open" {
  made = network([([], [1]), ([2], [4]), ([], [3]), ([], []), ([], [])], [3, 4])
  expect made.find_chain(0, [3, 4]) == [0, 1, 2, 3]
  expect made.find_chain(0, [4]) == [0, 1, 4]
}
