import ./instructions { Member }

test "a person's own weight counts toward the weight limit" {
  var room = Room.new(Limits { weight: 5 }, 1)
  expect room.fits(4) and not room.fits(5)
  room.admit(3)
  expect room.fits(1) and not room.fits(2)
}

test "a member has to fit within both limits" {
  var room = Room.new(Limits { weight: 9, others: 1 }, 1)
  expect room.fits(8) and not room.fits(9)
  room.admit(1)
  expect not room.fits(1)
}

test "a member of weight 0 always fits, and isn't counted" {
  expect Room.new(Limits { weight: 0, others: 0 }, Int.max_value()).fits(0)

  var room = Room.new(Limits { others: 1 }, 1)
  room.admit(0)
  expect room.fits(Int.max_value())
}

test "the heaviest weight that fits is 0 for someone who is full, or above their limit" {
  expect Room.new(Limits { weight: 5, others: 1 }, 1).heaviest() == 4
  expect Room.new(Limits {}, 1).heaviest() == Int.max_value()
  expect Room.new(each(Limits { weight: 5 }, Limits { others: 0 }), 9).heaviest() == 0
}

// Ann is the only member.
fn check_for_ann(everyone: Limits, personal: Map<Text, Limits>) {
  members: Members = Map.of_pairs([("Ann", Member { name: "Ann", weight: 1 })])
  check_limits(members, Policy { everyone, personal })
}

test "a limit may be 0, and no less" {
  zero = Limits { weight: 0, others: 0 }
  check_for_ann(zero, Map.of_pairs([("Ann", zero)]))

  bad = each(Limits { weight: -1, others: 1 }, Limits { weight: 1, others: Int.min_value() })
  expect check_for_ann(bad, Map()) fails NegativeLimit { member: none }
  expect check_for_ann(zero, Map.of_pairs([("Ann", bad)])) fails NegativeLimit { member: "Ann" }
}

test "a negative limit's message says whose it is" {
  expect "{NegativeLimit { member: "Ann" }}" == "Ann has a negative limit"
  expect "{NegativeLimit { member: none }}" == "a limit for everyone is negative"
}
