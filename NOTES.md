# Notes

## Open questions
The ticket on the chair doesn't say what happens when limits leave the chair too little room for every blank member.
- **Do the chair's limits cover blank members?** They do here, by rule 7. By rule 9, blank members get only the room that's left once everyone else is placed, the displaced included. They take it in the order of the members, and a later, lighter one may still fit. A personal pair can lift the chair's limits, but for all weight alike.
- **Is a blank member who doesn't fit displaced?** They are here, since without limits they'd have a chain. So they're stranded, listed as displaced from the chair, counted in `displaced_unused`, and left out of the minutes.

## Rules that must always hold
1. The weight wielded and the weight unused add up exactly to the total, with or without limits.
2. If I act directly, I keep my own weight, whomever I've named and whatever my limits are.
3. Without limits, my weight goes unused only when no chain of topic or general proxies reaches an active person. Under limits, it goes unused only when no such chain, passing through no active person, reaches one who still has room for me at the end.
4. My weight counts once, for the active person at the end of my chain. Everyone on that chain named the next, nobody is on it twice, and only the last is active.
5. My chain is the shortest that the applicable proxies allow, and a tie goes to the proxy that I ranked higher.
6. My general proxies aren't used while a chain of first choices leads from my topic proxies to an active person.
7. Nobody is given weight that leaves them over a limit.
8. Limits that nobody would exceed change nothing.
9. Unless I'm blank, naming a chair never changes my chain, or whether my weight is used.
10. Naming a chair changes nobody's total but the chair's, which grows by exactly the weight of the members listed for the minutes.

A member is blank if they aren't active, and have no proxies for the topic and no general ones. In rules 3 to 5, a blank member counts as having named an active chair, for their own weight alone. Nobody else's weight passes through them.

For a displaced member's chain, rules 5 and 6 treat every active person who lacks room at that member's turn as absent, and as having named no proxies.

## Other rules
- **Decided by the owner:** a member falls back to their general proxies just when no chain of first choices leads from them to an active person, as README.md describes.
- **Also decided:** that holds even where one member's unused instruction moves another's weight. Cy and Di are active. Ann names Bo for the budget and Cy in general, and Bo names Di in general, so Ann's chain is Ann > Bo > Di. If Bo now names an absentee for the budget, or just himself, his own chain is still Bo > Di, but Ann's becomes Ann > Cy.
- **Also decided:** it's enough that an importer can show that it can't panic in the ways that README.md gives.
- Without limits, whoever is handed weight passes it on the same way as their own, so a chain's tail is the next person's chain. Under limits it needn't be.
- A member who has no chain without limits is stranded, but isn't displaced.
- A chair who isn't active gets nothing, and nor do that chair's proxies. A chair who isn't a member is refused, even if nobody is blank.
- In `chains()`, chains of the same length come in no promised order.
- If the input has several faults, only one is reported.
