import ./instructions { Member, Members }
import ./network { list_choices }

// Each member is named by their position, and has a list for the budget and a general one.
fn choices_of(lists: [(List<Int>, List<Int>)], active: [Int]) -> List<Choices> {
  var members = Members()
  for at, (budget, general) in lists {
    var member = Member { name: "{at}", weight: 1, general: general.map(proxy => "{proxy}") }
    member.by_topic["budget"] = budget.map(proxy => "{proxy}")
    members["{at}"] = member
  }

  list_choices(members, "budget", Set.of(active.map(at => "{at}")))
}

// The chain of the first member, if only these people have room.
fn chain_to(choices: [Choices], with_room: [Size]) -> List<Size>? {
  rooms = List.filled_by(choices.size, member => Int(with_room.has(member)))
  var search = Search.new(choices, rooms)
  search.find_chain(0, 1)
}

test "a shorter chain beats a better rank, and the first step's rank breaks a tie" {
  choices =
    choices_of([([], [1, 2, 5]), ([], [0, 4]), ([], [3]), ([], []), ([], []), ([], [])], [3, 4, 5])
  expect chain_to(choices, [3, 4, 5]) == [0, 5]
  expect chain_to(choices, [3, 4]) == [0, 1, 4]
  expect chain_to(choices, [3]) == [0, 2, 3]
  expect chain_to(choices, []) is none
}

test "an active person who has no room passes nothing on" {
  expect chain_to(choices_of([([], [1]), ([], [2]), ([], [])], [1, 2]), [2]) is none
}

test "someone on the chain falls back only if their first choices lead to nobody with room" {
  choices = choices_of([([], [1]), ([2], [4]), ([], [3]), ([], []), ([], [])], [3, 4])
  expect chain_to(choices, [3, 4]) == [0, 1, 2, 3]
  expect chain_to(choices, [4]) == [0, 1, 4]
}

test "a dead end for one weight is still searched for a lighter one" {
  choices = choices_of([([], [1]), ([], [2, 3]), ([], []), ([], [])], [2, 3])
  var search = Search.new(choices, [0, 0, 3, 5])
  expect search.find_chain(0, 6) is none and search.find_chain(0, 5) == [0, 1, 3]
  search.shrink_room(3, 0)
  expect search.find_chain(0, 4) is none and search.find_chain(0, 3) == [0, 1, 2]
}
