# delegation
This Stet package works out who wields each member's weight in a vote, when the members of an association can either act for themselves or entrust their say to proxies. A member ranks their proxies, in general or for one topic, and a proxy who is absent passes the weight on. The package routes around loops and absentees, and shows every chain. It can also limit what one person carries, and give blank proxy forms to the chair.

## Resolving a vote
Make an `Association` from the members. Then call `resolve` with the topic and the *active* members, who are those acting directly.

Each example on this page is a whole program. To run one, make a project as below, where DIR is this package's folder. Then save the example as src/main.stet, and run `stet run src/main.stet`.

```sh
stet new voting tool empty
cd voting
stet add DIR local/delegation
```

```stet
import local/delegation { Association, Member }

fn main() {
  club = Association.new([
    Member { name: "Ann", weight: 3, general: ["Di"], by_topic: Map.of_pairs([("budget", ["Bo"])]) },
    Member { name: "Bo", weight: 2, general: ["Ann", "Cy"] },  // Proxies are listed best first.
    Member { name: "Cy", weight: 1 },
    Member { name: "Di", weight: 1 },
    Member { name: "Ed", weight: 4 },
  ])

  vote = club.resolve("budget", active: ["Cy", "Di"])
  for name, weight in vote.wielded { Console.print("{name} carries {weight}") }
  Console.print("{vote.unused} is unused")
  if vote.chain("Ann") is some(chain) { Console.print(chain.join(" > ")) }
}
```

It prints:

```text
Cy carries 6
Di carries 1
4 is unused
Ann > Bo > Cy
```

Cy is Ann's *wielder*, the active person at the end of her chain. Ed has no chain, so he is *stranded*, and his weight is unused.

demo/main.stet is a longer example. In this folder, run it with `stet run demo/main.stet`.

## How a chain is chosen
1. An active member keeps their weight, and passes on none that they're given.
2. A member's *first choices* are their proxies for the topic, or their general proxies if they have none for it. An empty list counts as none.
3. If a chain made only of first choices leads from a member to an active person, just their first choices *apply*. Otherwise their topic and general proxies all apply, with the topic ones ranked higher.
4. The weight takes the shortest chain of applicable proxies, even past a better-ranked proxy whose chain is longer. At each step, a tie goes to the better-ranked proxy.

## Slips in the topic
A topic is *known* if any member, active or not, has a list for it, even an empty one. A topic that isn't known is refused if it matches a known one once the capitals A to Z are made small, and spaces (U+0020) are dropped from both ends of each. So above, "Budget" and "budget " are refused. The failure is a `MisspelledTopic`, which has the `topic` that you asked for and the `known` spelling, or any one if there are several.

**Other slips aren't caught.** "budgte" resolves as a topic that nobody has mentioned: the general proxies apply, and a chair gets the weight of the members who have none. Nor is a member's own misspelling caught. If Bo has a list for "Budget", that's a known topic, separate from "budget", and a vote on either passes over the lists for the other.

## Limits
`resolve_within` limits the `weight` that an active person may carry, their own included, and how many `others` they may carry weight for. Either can be left out, and passing weight on counts toward neither. A member's personal pair replaces the one for everyone whole, so a limit that it leaves out is lifted. It has no effect unless they're active.

```stet
import local/delegation { Association, Limits, Member }

fn main() {
  club = Association.new([
    Member { name: "Ann", weight: 2, general: ["Cy", "Di"] },
    Member { name: "Bo", weight: 3, general: ["Cy", "Di"] },
    Member { name: "Cy", weight: 1 },
    Member { name: "Di", weight: 1 },
  ])

  // Nobody may carry more than 3, except Di, who may carry one other member of any weight.
  personal: Map<Text, Limits> = Map.of_pairs([("Di", Limits { others: 1 })])
  vote = club.resolve_within("budget", ["Cy", "Di"], Limits { weight: 3 }, personal)
  for name, weight in vote.wielded { Console.print("{name} carries {weight}") }
  for name, usual in vote.displaced() { Console.print("{name} is displaced from {usual}") }
}
```

It prints:

```text
Cy carries 3
Di carries 4
Bo is displaced from Cy
```

An active person has *room* for a member if adding them leaves that person within both limits. A member's weight is never split. A member of weight 0 always fits, and isn't counted. An active person keeps all their own weight, even above the limit, and passes nothing on, even when full.

The members who delegate and have a chain without limits, their *usual* chain, are taken shortest chain first, and then in the order of the members.
1. In that order, each keeps their usual chain if its wielder has room. Otherwise they're *displaced*. A later, lighter member may still fit.
2. Then the displaced are placed, in the same order. Each gets the chain that they'd have if every active person who now lacks room for them were absent and had named no proxies. If there's none, they're stranded. Nobody already placed is moved.

So under limits, a chain's tail needn't be the next person's chain.

**The order of the members matters under limits.** It can change who is stranded and how much is unused, even where another order would use all the weight. But `==` on associations ignores that order, so two equal associations can give different results.

## The chair
Both `resolve` and `resolve_within` can name a `chair`. A member is *blank* if they aren't active, and have no proxies for the topic and no general ones. Someone who named only absentees, or only themselves, isn't blank.

```stet
import local/delegation { Association, Member }

fn main() {
  club = Association.new([
    Member { name: "Ann", weight: 3, general: ["Cy"] },
    Member { name: "Cy", weight: 1 },
    Member { name: "Di", weight: 1 },
    Member { name: "Ed", weight: 4 },
  ])

  vote = club.resolve("budget", ["Cy", "Di"], chair: "Di")
  for name, weight in vote.wielded { Console.print("{name} carries {weight}") }
  for name in vote.given_to_chair() { Console.print("{name} left a blank form") }
}
```

It prints:

```text
Cy carries 4
Di carries 5
Ed left a blank form
```

A blank member's chain is just themselves and the chair, even if their weight is 0. Nobody else's weight passes through them, so nobody else's chain changes. If the chair isn't active, the result is as with no chair.

The chair's limits cover blank members too. They come after both of the steps under "Limits", in the order of the members, and each goes to the chair if there's still room. One who doesn't fit is displaced from the chair, and stranded.

## Calls
| Call or field | What it gives |
|-|-|
| `Association.new(members)` | The checked `members` and their `total`. It fails with a `Problem` for a repeated name, a negative weight, a total that doesn't fit in an Int, or a proxy who isn't a member. |
| `club.resolve(topic, active, chair)` | An `Outcome`, which has the rest of this table. `chair` can be left out. |
| `club.resolve_within(topic, active, everyone, personal, chair)` | The same, under limits. `personal` and `chair` can be left out. It fails with `NegativeLimit` for a limit below 0. Its `member` says whose that is, and is none if it's for everyone. |
| `vote.wielded` | The weight that each active person carries, including their own, in the order that they first appear in `active`. |
| `vote.unused`, `vote.stranded` | The weight that reaches nobody or finds no room, and whose it is, in the order of the members. |
| `vote.wielder(name)` | Who carries a member's weight, or none if it's unused. |
| `vote.chain(name)` | Everyone from a member to their wielder, or none if their weight is unused. |
| `vote.chains()` | All the chains by member, shortest first. Those of the same length come in no promised order. |
| `vote.displaced()` | Each displaced member's usual wielder, in the order of the members. |
| `vote.displaced_unused` | How much of the unused weight is displaced members'. |
| `vote.given_to_chair()` | For the minutes, the blank members whose weight the chair carries, in the order of the members. |

`resolve`, `resolve_within`, `wielder` and `chain` fail with `UnknownMember` for any name that isn't a member's, even a chair who isn't needed. `resolve` and `resolve_within` fail with `MisspelledTopic` for a slip in the topic. If the input has several faults, only one is reported.

- Weights are whole numbers, so scale fractions first. To let an outsider be a proxy, make them a member with a weight of 0.
- Names are compared exactly, and so is a topic that isn't refused. On a topic that nobody has mentioned, the general proxies apply.
- Naming yourself, or repeating a proxy or an active person, is allowed.
- Your program can say `must terminate`. To prove that it can't panic, put `claim never panics` on `main`. `must only panic explicitly` works too. But expect `must not panic` to be refused if you call `resolve`, since Stet doesn't apply this package's proofs there.

## Time and memory
Without limits, resolving takes time and memory in proportion to the size of its input, however long any one name or topic is. A vote of 100,000 members takes under half a second, and a chair adds little to that. Chains are only written out when you ask. `chains()` needs room for every name on every chain, which is about n² / 2 names for one line of n members.

Under limits, each displaced member costs a search. With 100,000 members, of whom a tenth are active and half are displaced, a vote takes a few seconds. Two kinds of vote cost much more, and that cost grows with the square of the members:
- **It's slow when many displaced members are each far from the room that they get.** With 100,000 members, that can take from 30 to 90 seconds, as when only 100 are active or everyone stands in one line.
- **It takes much memory when the displaced have long chains that differ all along their length.** That happens when light members follow a line of topic proxies, and heavy ones, in turn with them, fall back on a line of general ones. A line of 10,000 then takes about 200 MB, and its chains are slower to write out.

## What's proved
These hold for every association, topic and list of active members. Each holds with or without limits or a chair, unless it says otherwise.

1. The weight wielded and the weight unused add up exactly to the total.
2. Anyone who acts directly keeps their own weight.
3. Only active people carry weight, and each carries exactly the weights of the members whose chains end at them. `unused` is exactly the weight of the stranded members, and `displaced_unused` that of those among them who were displaced.
4. On a chain, nobody appears twice, and only the last is active. Everyone on it named the next, for this topic or in general, except a blank member who goes to the chair.
5. A member is stranded only if no active person whom they can reach has room for them at the end. That counts every chain of topic or general proxies, as far as its first active person. Without limits, everyone has room.
6. Without limits, the chain of a member who isn't blank is the shortest that the applicable proxies allow, and ties go by rank. If they're absent, it goes first to one of their topic proxies whenever a chain of first choices leads from any of those to an active person.
7. Without limits, whoever is handed weight passes it on the same way as their own.
8. Under limits, nobody is given weight that leaves them over a limit, not even the chair.
9. Under limits, each member either has the same chain as without them, or is listed as displaced, with their usual wielder. If nobody would exceed the limits, the result is identical to that of `resolve`.
10. With an active chair, a blank member's chain is just themselves and the chair. They go without it only under limits, when the chair has no room for them at the end. `given_to_chair()` has just the members who got that chain.
11. Naming a chair changes only the blank members' chains, and an absent chair changes none at all. Nobody's total changes but the chair's, which grows by exactly the weight of those in `given_to_chair()`.
12. `wielder`, `chain`, `chains()` and `stranded` agree about every member, and have no answer for anyone else. The results come in the orders given under "Calls".
13. The calls fail in just the cases given under "Calls" and "Slips in the topic". When one fails, the problem is really there, and any name or topic in it is the right one.
14. Every call ends, and none can panic, though it could run out of memory.

The claims are on the calls themselves, and in proved.stet. They assume that Stet's own library, such as its sort, does what it claims. They don't say that limits leave as little weight unused as possible.

## What's only tested
- The tests check who gets the room when there's too little for everyone. That's the order in which members are placed, blank ones included, and that each keeps their usual chain if its wielder has room at their turn.
- They check which of the possible chains a displaced member gets, including its being the shortest, ties going by rank, and topic proxies coming first. For both of these, test/model.tests compares random associations with a model that lists every chain, and larger ones with `resolve`.
- The scripts in test/ limit the time and memory of large and awkward votes, of up to 500,000 members without limits and 100,000 with them. They also run the examples on this page, and check that an importer can prove that it never panics or loops forever.
- The error messages, and `==` on associations, are checked by examples.

No rule relies on a check at run time. To change the package, start with CONTRIBUTING.md.
