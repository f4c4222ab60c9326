// Tells a slip in the spelling of a topic from a topic that nobody has mentioned.

import ./instructions { Members }

// The topic that was asked for, and a known one that differs only in its capitals and outer spaces.
pub data MisspelledTopic { topic: Text, known: Text }

MisspelledTopic is Shown {
  fn text(self) -> Text {
    "no member has a list for \"{@topic}\", but one has for \"{@known}\""
  }
}

const space = ascii_set(" ")

// Some member, active or not, has a list for this topic, even an empty one.
pub spec fn is_known(members: Members, topic: Str) -> Bool {
  any _, member in members { member.by_topic.has(topic) }
}

// They match once the capitals A to Z are made small, and spaces are dropped from both ends.
pub spec fn are_alike(one: Str, other: Str) -> Bool {
  one.trim_chars(space).equals_no_case_ascii(other.trim_chars(space))
}

pub spec fn is_slip_for(members: Members, topic: Str, known: Str) -> Bool {
  not is_known(members, topic) and is_known(members, known) and are_alike(topic, known)
}

pub spec fn is_misspelled(members: Members, topic: Str) -> Bool {
  not is_known(members, topic) and any _, member in members {
    any known, _ in member.by_topic { are_alike(topic, known) }
  }
}
