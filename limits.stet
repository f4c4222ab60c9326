// How much one active person may carry.

import ./instructions { Members }
import ./outcome { UnknownMember }

// A limit that's none doesn't apply. Passing weight on counts toward neither.
pub data Limits {
  // The most weight that they may carry, including their own.
  weight: Int? = none,
  // The most other members whose weight they may carry. A member of weight 0 isn't counted.
  others: Int? = none,
}

// Personal pairs of limits, by member.
pub type Personal = Map<Text, Limits>

// The member is none if the limit was for everyone.
pub data NegativeLimit { member: Text? }

NegativeLimit is Shown {
  fn text(self) -> Text {
    if @member is some(name) {
      "{name} has a negative limit"
    } else {
      "a limit for everyone is negative"
    }
  }
}

// What's left of an active person's limits. The weight is negative if their own is above the limit.
pub data Room { weight: Int?, others: Int? }

pub fn check_limits(members: Members, everyone: Limits, personal: Personal)
    fails UnknownMember | NegativeLimit {
  if everyone.is_negative() { fail NegativeLimit { member: none } }
  for name, pair in personal {
    if not members.has(name) { fail UnknownMember { name } }
    if pair.is_negative() { fail NegativeLimit { member: name } }
  }
}

fn Limits.is_negative(self) -> Bool {
  (@weight is some(weight) and weight < 0) or (@others is some(others) and others < 0)
}

// The room of someone who carries only their own weight.
pub fn Room.new(limits: Limits, own_weight: Int) -> Room {
  Room { weight: limits.weight.map(most => most - own_weight), others: limits.others }
}

pub fn Room.fits(self, weight: Int) -> Bool {
  if weight == 0 { return true }
  if @weight is some(left) and weight > left { return false }
  if @others is some(left) and left < 1 { return false }
  true
}

// Takes on a member who fits.
pub fn Room.admit(edit self, weight: Int) {
  if weight == 0 { return }
  if @weight is some(left) { @weight = left - weight }
  if @others is some(left) { @others = left - 1 }
}
