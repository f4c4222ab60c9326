// Resolving should cost in proportion to the size of its input, however long a topic's name is.
// Hashing that name once for each member would go through 160 GB.

import delegation { Association, Member }
import tasks

const crowd_size = 20_000
const name_size = 8 << 20

// Each case takes about a tenth of a second.
const limits = tasks.Limits { cpu: :total(3s), memory: 32 * name_size }

fn main() {
  club = Association.new(List.filled_by(crowd_size, at => {
    var member = Member { name: "member {at}", weight: 1, general: ["member 0"] }
    for other in 0..20 { member.by_topic["topic {other}"] = [] }
    member
  }))

  topic = "x".repeat(name_size)
  unused = tasks.isolated(limits: limits, () => club.resolve(topic, ["member 0"]).unused) catch e {
    panic("a long topic: {e}")
  }

  if unused != 0 { panic("a long topic: {unused} is unused") }
}
