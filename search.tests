import ./instructions { Member, Members }
import ./network { Network }

// Each member is named by their position, and has a list for the budget and a general one.
fn network_of(lists: [(List<Int>, List<Int>)], active: [Int]) -> Network {
  var members = Members()
  for at, (budget, general) in lists {
    var member = Member { name: "{at}", weight: 1, general: general.map(proxy => "{proxy}") }
    member.by_topic["budget"] = budget.map(proxy => "{proxy}")
    members["{at}"] = member
  }

  Network.new(members, "budget", Set.of(active.map(at => "{at}")))
}

// The chain of the first member, if only these people have room.
fn chain_to(made: Network, with_room: [Size]) -> List<Size>? {
  rooms = List.filled_by(made.choices.size, member => Int(with_room.has(member)))
  var search = Search.new(made.choices, rooms)
  search.find_chain(0, 1)
}

test "a shorter chain beats a better rank, and the first step's rank breaks a tie" {
  made =
    network_of([([], [1, 2, 5]), ([], [0, 4]), ([], [3]), ([], []), ([], []), ([], [])], [3, 4, 5])
  expect chain_to(made, [3, 4, 5]) == [0, 5]
  expect chain_to(made, [3, 4]) == [0, 1, 4]
  expect chain_to(made, [3]) == [0, 2, 3]
  expect chain_to(made, []) is none
}

test "an active person who has no room passes nothing on" {
  expect chain_to(network_of([([], [1]), ([], [2]), ([], [])], [1, 2]), [2]) is none
}

test "someone on the chain falls back only if their first choices lead to nobody with room" {
  made = network_of([([], [1]), ([2], [4]), ([], [3]), ([], []), ([], [])], [3, 4])
  expect chain_to(made, [3, 4]) == [0, 1, 2, 3]
  expect chain_to(made, [4]) == [0, 1, 4]
}

test "a dead end for one weight is still searched for a lighter one" {
  made = network_of([([], [1]), ([], [2, 3]), ([], []), ([], [])], [2, 3])
  var search = Search.new(made.choices, [0, 0, 3, 5])
  expect search.find_chain(0, 6) is none and search.find_chain(0, 5) == [0, 1, 3]
  search.shrink_room(3, 0)
  expect search.find_chain(0, 4) is none and search.find_chain(0, 3) == [0, 1, 2]
}
