# Notes

## Open questions
None.

## Rules that must always hold
1. The weight wielded and the weight unused add up exactly to the total, with or without limits.
2. If I act directly, I keep my own weight, whomever I've named and whatever my limits are.
3. Without limits, my weight goes unused only when no chain of topic or general proxies reaches an active person. Under limits, it goes unused only when no such chain, passing through no active person, reaches one who still has room for me at the end.
4. My weight counts once, for the active person at the end of my chain. Everyone on that chain named the next, nobody is on it twice, and only the last is active.
5. My chain is the shortest that the applicable proxies allow, and a tie goes to the proxy that I ranked higher.
6. My general proxies aren't used while a chain of first choices leads from my topic proxies to an active person.
7. Nobody is given weight that leaves them over a limit.
8. Limits that nobody would exceed change nothing.
9. Unless I'm blank, naming a chair never changes my chain, or whether my weight is used.
10. Naming a chair changes nobody's total but the chair's, which grows by exactly the weight of the members listed for the minutes.
11. A topic is refused just when no member has a list for it, but one has for a topic that differs only in the capitals A to Z and in spaces at the ends.

A member is blank if they aren't active, and have no proxies for the topic and no general ones. In rules 3 to 5, a blank member counts as having named an active chair, for their own weight alone. Nobody else's weight passes through them.

For a displaced member's chain, rules 5 and 6 treat every active person who lacks room at that member's turn as absent, and as having named no proxies.

## Other rules
- **Decided by the owner:** a member falls back to their general proxies just when no chain of first choices leads from them to an active person, as README.md describes.
- **Also decided:** that holds even where one member's unused instruction moves another's weight. Cy and Di are active. Ann names Bo for the budget and Cy in general, and Bo names Di in general, so Ann's chain is Ann > Bo > Di. If Bo now names an absentee for the budget, or just himself, his own chain is still Bo > Di, but Ann's becomes Ann > Cy.
- **Also decided:** it's enough that an importer can show that it can't panic in the ways that README.md gives.
- **Also decided:** the chair's limits cover blank members, who come last, in the order of the members. One who doesn't fit is displaced from the chair, stranded, and left out of the minutes.
- **Also decided:** the order of placing stays, even where another order, or a lower limit, would leave less weight unused.
- **Also decided:** a personal pair replaces the one for everyone whole, so a limit that it leaves out is lifted.
- Without limits, whoever is handed weight passes it on the same way as their own, so a chain's tail is the next person's chain. Under limits it needn't be.
- A member who has no chain without limits is stranded, but isn't displaced.
- A chair who isn't active gets nothing, and nor do that chair's proxies. A chair who isn't a member is refused, even if nobody is blank.
- In `chains()`, chains of the same length come in no promised order.
- If the input has several faults, only one is reported.
