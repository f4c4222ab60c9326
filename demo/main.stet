// A housing co-op votes on two topics. Each member's weight is their number of shares.

import delegation { Association, Member }

fn print_vote(co_op: Association, topic: Str, present: [Text]) {
  vote = co_op.resolve(topic, present)
  Console.print("On the {topic}:")
  for name, member in co_op.members {
    path = vote.chain(name).map(chain => chain.join(" > ")) else "{name} reaches nobody"
    Console.print("  {member.weight}  {path}")
  }

  carried = vote.wielded.map((name, weight) => "{name} {weight}").join(", ")
  Console.print("  Of {co_op.total} shares: {carried}, unused {vote.unused}")
}

fn main() {
  co_op = Association.new([
    Member { name: "Ann", weight: 3 },
    // Bo is present, so his proxy isn't needed.
    Member { name: "Bo", weight: 2, general: ["Ann"] },
    // Cy trusts Ann, but prefers Bo on the budget.
    Member {
      name: "Cy",
      weight: 4,
      general: ["Ann"],
      by_topic: Map.of_pairs([("budget", ["Bo"])]),
    },
    // Di and Ed name each other, and Ed's second proxy is the way out of that loop.
    Member { name: "Di", weight: 1, general: ["Ed"] },
    Member { name: "Ed", weight: 2, general: ["Di", "Cy"] },
    // Flo's proxy for the garden is away and has named nobody, so she falls back on Bo.
    Member {
      name: "Flo",
      weight: 5,
      general: ["Bo"],
      by_topic: Map.of_pairs([("garden", ["Gus"])]),
    },
    Member { name: "Gus", weight: 3 },
  ])

  for topic in ["budget", "garden"] { print_vote(co_op, topic, ["Ann", "Bo"]) }
}
