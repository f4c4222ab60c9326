# Reviews

## 2027-01-07, at 0db52ae
One bug, in speed. I found no wrong answer and no panic.

### Bug: 100,000 members under an ordinary limit take over three minutes
- **Input:** the first case of test/large_limits.stet, with `size = 100_000`. Weights are from 1 to 100, a list has up to three random proxies, a tenth are active, and everyone has `Limits { weight: 300 }`. That displaces 49,096 members.
- **Right answer:** the same result, in seconds. The ticket on limits only set a time for 10,000 members, but the one on the chair expects 100,000, and offers a chair with or without limits. Seconds would do: a throwaway Stet program gave identical chains in 12 s.
- **What it did:** `resolve_within` took 202 s in one run and 256 s in another, against 0.4 s with `Limits {}`. README.md warns of the cost, but its figures stop at half a minute for 50,000.
- **Plain proxy forms are slow too.** If 100,000 members of weight 1 each name the same active person and then a random one of the 10,000 who are active, `Limits { others: 20 }` takes 33 s, against 0.08 s with `Limits {}`. No chain there has more than one step.

### For the owner to decide
These follow README.md and NOTES.md, but could change how a vote comes out. In both, Cy and Di are active, each may carry one other member, and a weight is 1 unless it's given.
1. **Should a full chair lose blank forms, even to someone who ranked the chair second?** Flo (100) is blank and listed first. Ann and Bo each name Di, Cy. Cy is the chair. Bo takes Cy's one place, so Flo's 100 is unused and the minutes list nobody. A limit for everyone binds the chair too: with `others: 2`, the chair got 2 of 5,000 blank forms. This is the open question in NOTES.md.
2. **Should the order of the members decide whose weight is lost, when all of it could be used?** Ann names Cy, Di. Bo (100) names only Cy. If Ann is listed first, Bo's 100 is unused and Di carries nobody else. If Bo is first, nothing is unused. The ticket on limits asks for this order.

### What I tried
All of it was from separate programs that added the package.
- 150,000 random associations of up to 70 members, against a model of my own in Python, with and without limits, personal pairs and a chair. Every answer and every promised order agreed, including about 134,000 new chains for displaced members.
- Those had loops, ties, repeats, empty lists, weights of 0, totals of exactly the largest Int, limits that just fit or just don't, and absent chairs. Names and topics included the empty text, NUL, newlines, and pairs that differ only in case or in how an accent is encoded.
- Each kind of refusal and its message, README.md's three examples, and `stet prove deps` in an importer. All were right.
- README.md's figures under limits, which hold: 1 s for 10,000 members, 27 s for 50,000, and 260 MB for 10,000 in a line. A chair added no time that I could see, with 100,000 members of whom half are blank.
- A topic whose name is 1 MB long. With 20,000 members who each have 20 other topics, `resolve` took 2.3 s, against 17 ms for a short one. So README.md's "however long any one name is" doesn't hold for a topic's name. I don't count it as a bug, since no real topic is that long.
