// Tells a slip in the spelling of a topic from a topic that nobody has mentioned.

import ./instructions { Members }

// The topic that was asked for, and a known one that differs only in its capitals and outer spaces.
pub data MisspelledTopic { topic: Text, known: Text }

MisspelledTopic is Shown {
  fn text(self) -> Text {
    "no member has a list for \"{@topic}\", but one has for \"{@known}\""
  }
}

const space = ascii_set(" ")

pub fn known_topics(members: Members) -> Set<Text> {
  claim are_known_topics(members, result)

  var known = Set<Text>()
  for _, member in members {
    for topic, _ in member.by_topic { known.add(topic) }
  }

  known
}

// Otherwise a slip would pass over everyone's lists for the topic that was meant.
pub fn check_topic(known: Set<Text>, topic: Str) fails MisspelledTopic {
  claim fails == (not known.has(topic) and any each in known { are_alike(topic, each) })
  claim if fails MisspelledTopic { topic: asked, known: meant } {
    asked == topic and known.has(meant) and are_alike(topic, meant)
  }

  if known.has(topic) { return }
  trimmed = topic.trim_chars(space)
  for each in known {
    if trimmed.equals_no_case_ascii(each.trim_chars(space)) {
      fail MisspelledTopic { topic, known: each }
    }
  }
}

pub spec fn are_known_topics(members: Members, known: Set<Text>) -> Bool {
  every topic: Text { known.has(topic) == is_known(members, topic) }
}

// Some member, active or not, has a list for this topic, even an empty one.
pub spec fn is_known(members: Members, topic: Str) -> Bool {
  any _, member in members { member.by_topic.has(topic) }
}

// They match once the capitals A to Z are made small, and spaces are dropped from both ends.
pub spec fn are_alike(one: Str, other: Str) -> Bool {
  one.trim_chars(space).equals_no_case_ascii(other.trim_chars(space))
}

pub spec fn is_slip_for(members: Members, topic: Str, known: Str) -> Bool {
  not is_known(members, topic) and is_known(members, known) and are_alike(topic, known)
}

pub spec fn is_misspelled(members: Members, topic: Str) -> Bool {
  not is_known(members, topic) and any _, member in members {
    any known, _ in member.by_topic { are_alike(topic, known) }
  }
}
