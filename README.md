# delegation
A Stet package that works out who wields each member's weight, when members delegate by topic to ranked proxies. It routes around loops and absentees, shows every chain, can limit what one person carries, and can give blank proxy forms to the chair.

Add it to your project with `stet add DIR local/delegation`, where DIR is this folder.

```stet
import local/delegation { Association, Member }

fn main() {
  club = Association.new([
    Member { name: "Ann", weight: 3, general: ["Di"], by_topic: Map.of_pairs([("budget", ["Bo"])]) },
    Member { name: "Bo", weight: 2, general: ["Ann", "Cy"] },  // Proxies are listed best first.
    Member { name: "Cy", weight: 1 },
    Member { name: "Di", weight: 1 },
    Member { name: "Ed", weight: 4 },
  ])

  vote = club.resolve("budget", active: ["Cy", "Di"])
  Console.print("{vote.wielded["Cy"]}")  // 6
  Console.print("{vote.unused}")  // 4
  if vote.chain("Ann") is some(chain) { Console.print(chain.join(" > ")) }  // Ann > Bo > Cy
}
```

demo/main.stet is a longer example. Build it with `stet build demo/main.stet -o tmp/demo`, and run `tmp/demo`.

## How a chain is chosen
1. An active member keeps their weight, and passes on none that they're given.
2. A member's *first choices* are their proxies for the topic, or their general proxies if they have none for it. An empty list counts as none.
3. If a chain made only of first choices leads from a member to an active person, just their first choices *apply*. Otherwise their topic and general proxies all apply, with the topic ones ranked higher.
4. The weight takes the shortest chain of applicable proxies, even past a better-ranked proxy whose chain is longer. At each step, a tie goes to the better-ranked proxy.

## Slips in the topic
A topic is *known* if any member, active or not, has a list for it, even an empty one. A topic that isn't known is refused if it matches a known one once the capitals A to Z are made small, and spaces (U+0020) are dropped from both ends of each. So above, "Budget" and "budget " are refused. The failure is a `MisspelledTopic`, which has the `topic` that you asked for and the `known` spelling, or any one if there are several.

**Other slips aren't caught.** "budgte" resolves as a topic that nobody has mentioned: the general proxies apply, and a chair gets the weight of the members who have none. Nor is a member's own misspelling caught. If Bo has a list for "Budget", that's a known topic, separate from "budget", and a vote on either passes over the lists for the other.

## Limits
`resolve_within` limits the `weight` that an active person may carry, their own included, and how many `others` they may carry weight for. Either can be left out, and passing weight on counts toward neither. A member's personal pair replaces the one for everyone whole, and has no effect unless they're active. With `Limits` imported too:

```stet
personal: Map<Text, Limits> = Map.of_pairs([("Di", Limits { others: 1 })])
limited = club.resolve_within("budget", ["Cy", "Di"], Limits { weight: 3 }, personal)
Console.print("{limited.wielded["Cy"]} {limited.wielded["Di"]}")  // 3 4
for name, usual in limited.displaced() { Console.print("{name} from {usual}") }  // Ann from Cy
```

An active person has *room* for a member if adding them leaves that person within both limits. A member's weight is never split. A member of weight 0 always fits, and isn't counted. An active person keeps all their own weight, even above the limit, and passes nothing on, even when full.

The members who delegate and have a chain without limits, their *usual* chain, are taken shortest chain first, and then in the order of the members.
1. In that order, each keeps their usual chain if its wielder has room. Otherwise they're *displaced*. A later, lighter member may still fit.
2. Then the displaced are placed, in the same order. Each gets the chain that they'd have if every active person who now lacks room for them were absent and had named no proxies. If there's none, they're stranded. Nobody already placed is moved.

So under limits, a chain's tail needn't be the next person's chain.

## The chair
Either call can name a `chair`. A member is *blank* if they aren't active, and have no proxies for the topic and no general ones. Someone who named only absentees, or only themselves, isn't blank.

```stet
chaired = club.resolve("budget", ["Cy", "Di"], chair: "Di")
Console.print("{chaired.wielded["Di"]}")  // 5
Console.print(chaired.given_to_chair().join(", "))  // Ed
```

A blank member's chain is just themselves and the chair, even if their weight is 0. Nobody else's weight passes through them, so nobody else's chain changes. If the chair isn't active, the result is as with no chair.

The chair's limits cover blank members too. They come after both of the steps above, in the order of the members, and each goes to the chair if there's still room. One who doesn't fit is displaced from the chair, and stranded.

## Calls
| Call or field | What it gives |
|-|-|
| `Association.new(members)` | The checked `members` and their `total`. It fails with a `Problem` for a repeated name, a negative weight, a total that doesn't fit in an Int, or a proxy who isn't a member. |
| `club.resolve(topic, active, chair)` | An `Outcome`, which has the rest of this table. `chair` can be left out. |
| `club.resolve_within(topic, active, everyone, personal, chair)` | The same, under limits. `personal` and `chair` can be left out. It fails with `NegativeLimit` for a limit below 0. Its `member` says whose that is, and is none if it's for everyone. |
| `vote.wielded` | The weight that each active person carries, including their own, in the order that they first appear in `active`. |
| `vote.unused`, `vote.stranded` | The weight that reaches nobody or finds no room, and whose it is, in the order of the members. |
| `vote.wielder(name)` | Who carries a member's weight, or none if it's unused. |
| `vote.chain(name)` | Everyone from a member to their wielder, or none if their weight is unused. |
| `vote.chains()` | All the chains by member, shortest first. |
| `vote.displaced()` | Each displaced member's usual wielder, in the order of the members. |
| `vote.displaced_unused` | How much of the unused weight is displaced members'. |
| `vote.given_to_chair()` | For the minutes, the blank members whose weight the chair carries, in the order of the members. |

`resolve`, `resolve_within`, `wielder` and `chain` fail with `UnknownMember` for a name that isn't a member's. `resolve` and `resolve_within` fail with `MisspelledTopic` for a slip in the topic.

- Weights are whole numbers, so scale fractions first. To let an outsider be a proxy, make them a member with a weight of 0.
- Names are compared exactly, and so is a topic that isn't refused. On a topic that nobody has mentioned, the general proxies apply.
- Naming yourself, or repeating a proxy or an active person, is allowed.
- Without limits, resolving takes time and memory in proportion to the size of its input, however long any one name or topic is. Chains are only written out when you ask, which takes as much room as they have names: about n² / 2 for `chains()` on one line of n members.
- A chair costs no search. With 100,000 members of whom half are blank, it adds 5 to 25 ms to a call of 65 to 100 ms.
- Your program can say `must terminate`. To prove that it can't panic, put `claim never panics` on `main`. `must only panic explicitly` works too. But expect `must not panic` to be refused if you call `resolve`, since Stet doesn't apply this package's proofs there.

## Time and memory under limits
Each displaced member costs a search, which goes outward from them until it meets someone with room. Dead ends are remembered from one search to the next. These votes have 100,000 members, and each takes under half a second with no limits:

| Vote | Displaced | Time |
|-|-|-|
| Random proxies, weights from 1 to 100, a tenth active, and a weight limit of 300 | 49,000 | 6 s |
| Random proxies, and every active person is full | 70,000 | 0.5 s |
| Everyone ranks the same slate of 20 | 95,000 | 0.5 s |
| Everyone names the same person, and then another who is active | 90,000 | 0.1 s |

**It's still slow when many displaced members are each far from the room that they get,** since each search then covers much of the association. The time grows with the square of the members.
- With 100,000 members and random proxies, it takes 30 s if only 100 are active and they have just enough room between them. It takes 90 s if only one person has room.
- One line of 40,000 members, of whom half are displaced, takes 9 s. One of 100,000 takes 45 s.

The new chains share their steps, so that line of 40,000 takes under 50 MB. A step costs 8 bytes, but only if that member last handed a displaced weight to someone else.

**It still takes much memory when long chains keep changing all along their length,** as when light members follow a line of topic proxies, and heavy ones, in turn with them, fall back on a line of general ones. That grows with the square of the members too, and is about 200 MB for a line of 10,000. Those chains are also slower to write out. And `chains()` always needs room for every name on every chain.

## What's proved
For every association, topic and list of active members, with or without limits or a chair:
- The weight wielded and the weight unused add up exactly to the total.
- Anyone who acts directly keeps their own weight.
- Only active people carry weight, and each carries exactly the weights of the members whose chains end at them. The unused weight is exactly that of the stranded members.
- On a chain, nobody appears twice, and only the last is active. Everyone on it named the next, for this topic or in general, except a blank member who goes to the chair.
- `wielder`, `chain`, `chains()` and `stranded` agree about every member, and have no answer for anyone else.
- The results come in the orders given under "Calls".
- The calls fail in just the cases listed there. When one fails, the problem is really there, and any name in it is the right one.
- A topic is refused as a slip just when "Slips in the topic" says so, and the failure gives that topic and a known one that matches it.
- Every call ends, and none can panic.

With no limits and no chair:
- A member's weight goes unused only when no chain of topic or general proxies reaches an active person.
- Each chain is the shortest that the applicable proxies allow, and ties go by rank.
- An absent member's chain goes first to one of their topic proxies, whenever a chain of first choices leads from any of those proxies to an active person.
- Whoever is handed weight passes it on the same way as their own.

Under any limits, with no chair:
- Nobody is given weight that leaves them over a limit.
- If a member's weight goes unused, no active person whom they can reach has room for them at the end. That counts every chain of topic or general proxies, as far as its first active person.
- Limits that nobody would exceed change nothing: the result is identical to `resolve`'s.
- Each member either has the same chain as without limits, or is listed as displaced, with their usual wielder.
- `displaced_unused` is exactly the weight of the members who are both displaced and stranded.

With any chair, with or without limits:
- Unless a member is blank and the chair is active, they have the same chain as with no chair, or none if they had none.
- If the chair is active, a blank member's chain is just themselves and the chair. They go without one only under limits, when the chair has no room for them at the end, and then they're listed as displaced from the chair.
- `given_to_chair()` has just the blank members who got that chain.
- Nobody's total changes but the chair's, which grows by exactly the weight of those members.
- Nobody is given weight that leaves them over a limit, not even the chair. Limits that nobody would exceed still change nothing.

The claims are on the calls themselves, and in proved.stet. They stop here:
- They don't cover running out of memory, or how long a call takes.
- They don't say that limits leave as little weight unused as possible. Listing the members in another order can change who is stranded, and how much is unused.
- "Applicable" means what "How a chain is chosen" says. The owner has settled on that reading of the spec.
- They assume that Stet's own library, such as its sort, does what it claims.
- They say nothing of the order in `chains()` of two chains of the same length, or of which problem is reported when there are several.

## What's only tested
- Who gets the room when there's too little for everyone: the order in which members are placed, blank ones included, and that each keeps their usual chain if its wielder has room at their turn.
- Which of the possible chains a displaced member gets. That includes its being the shortest, ties going by rank, and topic proxies coming first.
- The error messages.
- The speed and the memory. test/no_limits_awkward_shapes.stet resolves four awkward shapes of 500,000 members, each within a time limit. test/limits_half_displaced.stet, test/limits_every_mix.stet and test/limits_largest_votes.stet do the same under limits, for up to 100,000 members. test/limits_long_lines.stet limits the memory of long lines. test/chair_adds_little.stet compares the time with and without a chair. test/long_names.stet limits the time and memory when one name is huge, and test/long_topics.stet when a topic is.
- That `stet add` warns of no panic or endless loop, and that an importer can prove as much for itself (test/importer.sh).

The tests also compare random associations, with and without limits and a chair, against a model that lists every chain, and larger ones against `resolve`. No rule relies on a check at run time.
