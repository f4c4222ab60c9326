// Refusing a topic that's only a slip away from a known one.

import delegation { Association, Limits, Member, MisspelledTopic }
import random
import ./clubs { active, club_of }

fn names_di(name: Str, weight: Int, topic: Str) -> Member {
  var made = Member { name, weight }
  made.by_topic[topic] = ["Di"]
  made
}

test "a known topic is resolved" {
  vote = club_of([names_di("Ann", 100, "budget")]).resolve("budget", active, chair: "Cy")
  expect vote.wielded.into_list() == [("Cy", 1), ("Di", 101)] and vote.given_to_chair().is_empty()
}

test "a slip in the capitals or the outer spaces is refused, with or without a chair or limits" {
  club = club_of([names_di("Ann", 100, "budget")])
  topic = each("Budget", "budget ")
  chair: Text? = each("Cy", none)
  expect club.resolve(topic, active, chair) fails MisspelledTopic { topic: asked, known: "budget" }
    and asked == topic
  expect club.resolve_within(
    topic,
    active,
    Limits { weight: 500 },
    chair: chair,
  ) fails MisspelledTopic { topic: asked, known: "budget" } and asked == topic
}

test "an active member's empty list makes a topic known" {
  club =
    Association.new([Member { name: "Cy", weight: 1, by_topic: Map.of_pairs([(" Parks", [])]) }])
  expect club.resolve("parks", ["Cy"]) fails MisspelledTopic { topic: "parks", known: " Parks" }
}

test "the refusal's message shows both spellings" {
  expect "{MisspelledTopic { topic: "budget ", known: "budget" }}"
    == `no member has a list for "budget ", but one has for "budget"`
}

test "any other topic is one that nobody has mentioned" {
  topic = each("parks", "budgte", "budget\t", "budget\n", "budget\u{a0}", "bud get", "", " ")
  vote = club_of([names_di("Ann", 100, "budget")]).resolve(topic, active, chair: "Cy")
  expect vote.wielded.into_list() == [("Cy", 101), ("Di", 1)] and vote.given_to_chair() == ["Ann"]
}

test "two known spellings are two topics, and a third is refused" {
  club = club_of([names_di("Ann", 100, "budget"), names_di("Bo", 2, "Budget")])
  vote = club.resolve("Budget", active, chair: "Cy")
  expect vote.wielded.into_list() == [("Cy", 101), ("Di", 3)] and vote.given_to_chair() == ["Ann"]
  expect club.resolve("BUDGET", active, chair: "Cy") fails MisspelledTopic {
    topic: "BUDGET",
    known: "budget" | "Budget",
  }
}

// Ann names Di for this topic, and Cy in general.
fn ann_prefers_di(topic: Str) -> Association {
  club_of([Member { ..names_di("Ann", 1, topic), general: ["Cy"] }])
}

test "a long topic is told from its neighbors and its slips, whether it's hashed or compared" {
  size = each(256, 257)
  long = "a".repeat(size)
  club = ann_prefers_di(long)
  expect club.resolve(long, active).chain("Ann") == ["Ann", "Di"]
  expect club.resolve("a".repeat(size - 1) + "b", active).chain("Ann") == ["Ann", "Cy"]
  expect club.resolve("A".repeat(size), active) fails MisspelledTopic { topic, known }
    and topic == "A".repeat(size)
    and known == long
}

test "the empty topic can be known, and then spaces are a slip for it but a tab isn't" {
  club = ann_prefers_di("")
  expect club.resolve("", active).chain("Ann") == ["Ann", "Di"]
  expect club.resolve("  ", active) fails MisspelledTopic { topic: "  ", known: "" }
  expect club.resolve("\t", active).chain("Ann") == ["Ann", "Cy"]
}

// The rule in README.md's words, a character at a time.
fn plain_spelling(topic: Str) -> List<Char> {
  var chars = topic.char_list()
  while chars.last() == ' ' { _ = chars.pop() }
  while chars.first() == ' ' { _ = chars.remove(0) }
  chars.map(char => if char is 'A'..='Z' { Char(u8(Int(char) + 32)) } else { char })
}

// Some of these differ as a capital does from a small letter, or look like spaces.
fn pick_topic(edit rng: random.Rng) -> Text {
  pieces = ["a", "A", "z", "Z", " ", " ", " ", "\t", "\u{a0}", "@", "`", "[", "\{", "é", "É"]
  var topic = ""
  for _ in 0..rng.below(4) { topic.add(pieces[rng.below(pieces.size)]) }
  topic
}

fn check_random_topic(edit rng: random.Rng) {
  var members = ["Ann", "Cy", "Di"].map(name => Member { name, weight: 1 }), known = List<Text>()
  for edit member in members {
    for _ in 0..rng.below(6) {
      listed = pick_topic(edit rng)
      member.by_topic[listed] = List.filled(rng.below(2), "Di")
      known.push(listed)
    }
  }

  club = Association.new(members)
  topic = pick_topic(edit rng)
  chair: Text? = if rng.below(2) == 0 { "Cy" } else { none }
  var refusal: MisspelledTopic? = none
  _ = (if rng.below(2) == 0 {
    club.resolve(topic, active, chair).unused
  } else {
    club.resolve_within(topic, active, Limits { others: 0 }, chair: chair).unused
  }) catch MisspelledTopic(problem) {
    refusal = problem
    0
  }

  alike = known.filter(each => plain_spelling(each) == plain_spelling(topic))
  expect (refusal is none) == (alike.is_empty() or known.has(topic))
  if refusal is some(slip) { expect slip.topic == topic and alike.has(slip.known) }
}

test "just the slips are refused, among random spellings" {
  var rng = random.new(1)
  for _ in 0..5000 { check_random_topic(edit rng) }
}
