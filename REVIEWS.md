# Reviews

## 2027-01-07, at 0db52ae
One bug, in speed. I found no wrong answer and no panic.

### Bug: 100,000 members under an ordinary limit take over three minutes
- **Input:** the first case of test/large_limits.stet, with `size = 100_000`. Weights are from 1 to 100, a list has up to three random proxies, a tenth are active, and everyone has `Limits { weight: 300 }`. That displaces 49,096 members.
- **Right answer:** the same result, in seconds. The ticket on limits only set a time for 10,000 members, but the one on the chair expects 100,000, and offers a chair with or without limits. Seconds would do: a throwaway Stet program gave identical chains in 12 s.
- **What it did:** `resolve_within` took 202 s in one run and 256 s in another, against 0.4 s with `Limits {}`. README.md warns of the cost, but its figures stop at half a minute for 50,000.
- **Plain proxy forms are slow too.** If 100,000 members of weight 1 each name the same active person and then a random one of the 10,000 who are active, `Limits { others: 20 }` takes 33 s, against 0.08 s with `Limits {}`. No chain there has more than one step.

### For the owner to decide
These follow README.md and NOTES.md, but could change how a vote comes out. In both, Cy and Di are active, each may carry one other member, and a weight is 1 unless it's given.
1. **Should a full chair lose blank forms, even to someone who ranked the chair second?** Flo (100) is blank and listed first. Ann and Bo each name Di, Cy. Cy is the chair. Bo takes Cy's one place, so Flo's 100 is unused and the minutes list nobody. A limit for everyone binds the chair too: with `others: 2`, the chair got 2 of 5,000 blank forms. This is the open question in NOTES.md.
2. **Should the order of the members decide whose weight is lost, when all of it could be used?** Ann names Cy, Di. Bo (100) names only Cy. If Ann is listed first, Bo's 100 is unused and Di carries nobody else. If Bo is first, nothing is unused. The ticket on limits asks for this order.

### What I tried
All of it was from separate programs that added the package.
- 150,000 random associations of up to 70 members, against a model of my own in Python, with and without limits, personal pairs and a chair. Every answer and every promised order agreed, including about 134,000 new chains for displaced members.
- Those had loops, ties, repeats, empty lists, weights of 0, totals of exactly the largest Int, limits that just fit or just don't, and absent chairs. Names and topics included the empty text, NUL, newlines, and pairs that differ only in case or in how an accent is encoded.
- Each kind of refusal and its message, README.md's three examples, and `stet prove deps` in an importer. All were right.
- README.md's figures under limits, which hold: 1 s for 10,000 members, 27 s for 50,000, and 260 MB for 10,000 in a line. A chair added no time that I could see, with 100,000 members of whom half are blank.
- A topic whose name is 1 MB long. With 20,000 members who each have 20 other topics, `resolve` took 2.3 s, against 17 ms for a short one. So README.md's "however long any one name is" doesn't hold for a topic's name. I don't count it as a bug, since no real topic is that long.

## 2027-01-08, at b4d30a6
A second review of the same code, in the places that the first left out. I found no new bug: no wrong answer and no panic. The speed bug above is still there.

### Two more inputs for the speed bug
Each has 100,000 members of weight 1, with general proxies only, and takes under 0.5 s with `Limits {}`. A fix should be tried on both.
- **Every active person is full.** The first 10,000 members are active, and everyone names three random proxies, except that the next 20,000 put an active person first, two to each. Under `Limits { others: 2 }`, the right answer is that those 20,000 take every place, and the other 70,000 are displaced and stranded. `resolve_within` took 247 s to say so. A few lines of Python for this case gave identical chains in 2 s.
- **Everyone ranks the same slate.** The first 20 members are active, and everyone names all 20 in the same order. Under `Limits { others: 5000 }`, the right answer fills them one after another, with no chain of more than one step. It took 90 s. Even 10,000 members took 16 s, with a slate of 300 and `others: 33`.

### For the owner to decide
These follow README.md and the tickets, but could hurt a user. In the first three, Cy and Di are active, and a weight is 1 unless it's given.
1. **Should a misspelled topic hand weight to the chair?** Ann (100) names only Di, for "budget", and Cy is the chair. On "budget", Di carries 101. On "Budget" or "budget ", Cy carries 101, and the minutes list Ann as blank, with no warning. A misspelled name is refused, but any topic is accepted.
2. **Should a personal pair lift the limit that it leaves out?** Ann (100) names Cy, and the weight limit for everyone is 10. Give Cy `Limits { others: 1 }`, meaning to restrict him further, and he carries 101. The ticket on limits asks for this.
3. **Should raising a limit ever lose weight?** Ann (101) names Cy, Di. Bo (100), listed next, names only Cy. Di has no limit. With a weight limit of 101 for Cy, nothing is unused. With 102, Ann takes the room and Bo's 100 is unused. It comes from the same rule as the first review's second question.
4. **Does memory under limits matter for very long chains?** It grows with the square of the members, and README.md gives only the figure for 10,000. With one line of members whose head names two active people, each limited to half of them, 10,000 took 0.3 GB, 20,000 took 1.2 GB and 40,000 took 4.6 GB. So 100,000 would need about 29 GB, which I didn't try. I don't count it as a bug, since no real association stands in one line.

### What I tried
All but the demo was from a separate program that added the package.
- Answers at larger sizes, since the first review's model stopped at 70 members. I compared 792 votes in 200 associations, of 100 to 10,000 members, with a Python model of README.md's rules. They included rings, grids, layers, trees, clusters and popular proxies, with limits, personal pairs and a chair. Every answer and promised order agreed, including about 51,000 new chains for displaced members, the longest of 1,211 names.
- Changes that should move no chain, in 5,000 small associations: shuffling and repeating the active list, repeating proxies, adding another topic, changing active people's own proxies, and scaling weights and limits by 10^16. Without limits, also shuffling the members, and setting limits of the largest Int. None moved one.
- The time of `Association.new`, `chains()`, and `chain` and `wielder` for every member, with 100,000 members. Also 100,000 active people with personal pairs, one list of 100,000 proxies, and 200 topics for each of 5,000 members. Each took under half a second.
- Reuse. A vote comes out the same after other topics have been resolved. Editing the input lists afterward changes neither an association nor a result. 200,000 calls in a row, with as many refusals, stayed within 14 MB.
- Getting past the checks. The compiler stops an importer from building an `Association` by hand or from JSON, and from editing one or a result.
- An association with no members, and the demo. Both are right.
