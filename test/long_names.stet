// Resolving should cost in proportion to the size of its input. This gives one member a huge name,
// in each place where the input only has to spell it a few times. Copying, hashing or comparing
// that name once for each member of the crowd would go through 400 GB.

import delegation { Association, Limits, Member }
import tasks
import ./sizing { check, run_within }

const crowd_size = 50_000
const name_size = 8 << 20

// Each case takes about a tenth of a second.
const budget = tasks.Limits { cpu: :total(3s), memory: 32 * name_size }

// The follower names the ranker, who names the whole crowd, including the bystander. They all name
// the hub, who names the relay, who names the top.
type Place = follower | ranker | bystander | relay | top

// How everyone gives those proxies. In a fallback they're general, and the topic's lead nowhere.
type Instructions = general | by_topic | fallback
type Turnout = nobody | crowd | top

fn member(name: Text, proxies: [Text], instructions: Instructions) -> Member {
  var made = Member { name, weight: 1 }
  match instructions {
    :general => made.general = proxies
    :by_topic => made.by_topic["budget"] = proxies
    :fallback => {
      made.general = proxies
      made.by_topic["budget"] = [name]
    }
  }

  made
}

fn check_cost(long: Place, instructions: Instructions, turnout: Turnout) {
  names = Map.of(Place.all, place => {
    (place, if place == long { "x".repeat(name_size) } else { "the {place.name}" })
  })

  var crowd = List.filled_by(crowd_size, at => "member {at}")
  crowd[0] = names[:bystander]

  var members = crowd.map(name => member(name, ["the hub"], instructions))
  members.extend([
    member(names[:follower], [names[:ranker]], instructions),
    member(names[:ranker], crowd, instructions),
    member("the hub", [names[:relay]], instructions),
    member(names[:relay], [names[:top]], instructions),
    member(names[:top], [], instructions),
  ])

  club = Association.new(members)
  (active, expected): (List<Text>, Int) = match turnout {
    :nobody => ([], club.total)
    :crowd => (crowd, 3)
    :top => ([names[:top]], 0)
  }

  what = "a long name for the {long.name}, {instructions.name} proxies, {turnout.name} active"
  unused = run_within(what, budget, () => club.resolve("budget", active).unused)
  check(unused == expected, "with {what}, {unused} unused is {expected}")

  // The top has room for all but 5,000 of the others, and each of those is searched for in turn.
  pair = Limits { others: club.total - 5001 }
  displaced = run_within("{what}, under limits", budget, () => {
    club.resolve_within("budget", active, pair).displaced_unused
  })

  check(
    displaced == if turnout is :top { 5000 } else { 0 },
    "with {what}, {displaced} is displaced",
  )
}

// The whole crowd is blank, and the chair has the long name.
fn check_chair_cost() {
  chair = "x".repeat(name_size)
  crowd = List.filled_by(crowd_size, at => member("member {at}", [], :general))
  club = Association.new(crowd + [member(chair, [], :general)])
  pair = Limits { others: crowd_size / 2 }
  unused = run_within("a long name for the chair", budget, () => {
    limited = club.resolve_within("budget", [chair], pair, chair: chair)
    (club.resolve("budget", [chair], chair).unused, limited.unused)
  })

  check(unused == (0, crowd_size / 2), "with a long name for the chair, {unused} is unused")
}

fn main() {
  check_chair_cost()
  for long in Place.all {
    for instructions in Instructions.all {
      for turnout in Turnout.all { check_cost(long, instructions, turnout) }
    }
  }
}
