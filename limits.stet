// How much one active person may carry.

import ./instructions { Members, UnknownMember }

// A limit that's none doesn't apply. Passing weight on counts toward neither.
pub data Limits {
  // The most weight that they may carry, including their own.
  weight: Int? = none,
  // The most other members whose weight they may carry. A member of weight 0 isn't counted.
  others: Int? = none,
}

// All the limits of one vote. A member's personal pair replaces the one for everyone.
pub data Policy { everyone: Limits, personal: read Map<Text, Limits> }

// The member is none if the limit was for everyone.
pub data NegativeLimit { member: Text? }

NegativeLimit is Shown {
  fn text(self) -> Text {
    if @member is some(name) {
      "{name} has a negative limit"
    } else {
      "a limit for everyone is negative"
    }
  }
}

// What's left of an active person's limits. The weight is negative if their own is above the limit.
pub data Room { weight: Int?, others: Int? }

pub fn check_limits(members: Members, policy: Policy) fails UnknownMember | NegativeLimit {
  claim succeeds == are_valid(members, policy)
  claim if fails UnknownMember { name } { policy.personal.has(name) and not members.has(name) }
  claim if fails NegativeLimit { member } { is_to_blame(policy, member) }

  if policy.everyone.is_negative() { fail NegativeLimit { member: none } }
  for name, pair in policy.personal {
    if not members.has(name) { fail UnknownMember { name } }
    if pair.is_negative() { fail NegativeLimit { member: name } }
  }
}

fn Limits.is_negative(self) -> Bool {
  (@weight is some(weight) and weight < 0) or (@others is some(others) and others < 0)
}

// The room of someone who carries only their own weight.
pub fn Room.new(limits: Limits, own_weight: Int) -> Room {
  proved require is_valid(limits) and own_weight >= 0
  claim is_empty_room(result, limits, own_weight)

  Room { weight: limits.weight.map(most => most - own_weight), others: limits.others }
}

pub fn Room.fits(self, weight: Int) -> Bool {
  claim result == can_hold(self, weight, min(weight, 1)) or weight < 0

  if weight == 0 { return true }
  if @weight is some(left) and weight > left { return false }
  if @others is some(left) and left < 1 { return false }
  true
}

// The heaviest weight that fits.
pub fn Room.heaviest(self) -> Int {
  claim result >= 0 and every weight: Int {
    if weight > 0 { can_hold(self, weight, 1) == (weight <= result) }
  }

  if @others is some(left) and left < 1 { return 0 }
  max(@weight else Int.max_value(), 0)
}

// Takes on a member who fits.
pub fn Room.admit(edit self, weight: Int) {
  proved require weight >= 0 and can_hold(self, weight, min(weight, 1))
  claim is_left(old self, self, weight, min(weight, 1))

  if weight == 0 { return }
  if @weight is some(left) { @weight = left - weight }
  if @others is some(left) { @others = left - 1 }
}

pub spec fn is_valid(pair: Limits) -> Bool {
  (pair.weight else 0) >= 0 and (pair.others else 0) >= 0
}

pub spec fn are_valid(members: Members, policy: Policy) -> Bool {
  is_valid(policy.everyone)
    and every name, pair in policy.personal { members.has(name) and is_valid(pair) }
}

// This member's personal pair has a negative limit, or for none, the pair for everyone does.
pub spec fn is_to_blame(policy: Policy, member: Text?) -> Bool {
  name = member else return not is_valid(policy.everyone)
  policy.personal.has(name) and not is_valid(policy.personal[name])
}

pub spec fn pair_for(policy: Policy, name: Text) -> Limits {
  if policy.personal.has(name) { policy.personal[name] } else { policy.everyone }
}

pub spec fn is_empty_room(room: Room, pair: Limits, own_weight: Int) -> Bool {
  is_less_by(pair.weight, room.weight, own_weight) and room.others == pair.others
}

// There's room for this much more weight, from this many more members.
pub spec fn can_hold(room: Room, weight: Int, others: Int) -> Bool {
  (weight == 0 or weight <= (room.weight else weight))
    and (others == 0 or others <= (room.others else others))
}

pub spec fn is_left(before: Room, after: Room, weight: Int, others: Int) -> Bool {
  is_less_by(before.weight, after.weight, weight)
    and is_less_by(before.others, after.others, others)
}

spec fn is_less_by(before: Int?, after: Int?, amount: Int) -> Bool {
  if before is some(was) { after is some(left) and left == was - amount } else { after is none }
}

pub spec fn is_no_larger(before: Room, after: Room) -> Bool {
  is_at_most(after.weight, before.weight) and is_at_most(after.others, before.others)
}

spec fn is_at_most(left: Int?, limit: Int?) -> Bool {
  if limit is some(most) { left is some(amount) and amount <= most } else { true }
}
