// Resolving should cost in proportion to the size of its input, however long a topic's name is.
// This puts a huge topic in each place where the input only has to spell it once or twice. Hashing,
// trimming or comparing it once for each member would go through 160 GB.

import delegation { Association, Limits, Member }
import tasks
import ./sizing { check, run_within }

const crowd_size = 20_000
const name_size = 8 << 20

// Each case takes about a tenth of a second.
const budget = tasks.Limits { cpu: :total(3s), memory: 32 * name_size }

// The long topic is the one that's voted on, or the one that the last member has a list for, or
// both. Or else they're two topics that differ only at the end.
type Place = asked | listed | both | near_miss

// Everyone names the first two members in general, and has lists for some other topics.
fn check_cost(long: Text, place: Place, other_topics: Int) {
  var members = List.filled_by(crowd_size, at => {
    var member = Member { name: "member {at}", weight: 1, general: ["member 0", "member 1"] }
    for other in 0..other_topics { member.by_topic["topic {other}"] = [] }
    member
  })

  topic: Text = if place is :listed { "budget" } else { "{long}a" }
  if place is not :asked {
    members[crowd_size - 1].by_topic[if place is :near_miss { "{long}b" } else { "{long}a" }] = [
      "member 1",
    ]
  }

  club = Association.new(members)
  active: List<Text> = ["member 0", "member 1"]
  what = "a long topic that's {place.name}, among {other_topics} others"
  carried = run_within(what, budget, () => {
    pair = Limits { others: crowd_size - 102 }
    limited = club.resolve_within(topic, active, pair, chair: "member 0")
    (club.resolve(topic, active).wielded["member 1"], limited.wielded["member 1"])
  })

  check(carried == (if place is :both { 2 } else { 1 }, 101), "with {what}, {carried} is carried")
}

fn main() {
  for filler in ["x", " "] {
    for place in Place.all {
      for other_topics in [0, 1, 20] { check_cost(filler.repeat(name_size), place, other_topics) }
    }
  }
}
