# Notes

## Open questions
None.

## Rules that must always hold
These hold with or without limits or a chair. README.md defines their words, and without limits every active person has room.

1. The weight wielded and the weight unused add up exactly to the total.
2. If I act directly, I keep my own weight, whomever I've named and whatever my limits are.
3. My weight goes unused only when no chain of topic or general proxies leads from me to a first active person who still has room for me at the end. If I'm blank and the chair is active, it goes unused only when the chair has no room for me at the end.
4. My weight counts once, for the active person at the end of my chain. Nobody is on that chain twice, and only the last is active. If I'm blank, it goes straight from me to the chair. Otherwise everyone on it named the next, so it passes through nobody who is blank.
5. Unless I'm blank, my chain is the shortest that the applicable proxies allow, and at each step a tie goes to the proxy who was ranked higher. If I'm displaced, that's judged as if every active person who lacks room for me at my turn were absent and had named no proxies.
6. Nobody on my chain passes over their topic proxies while a chain of first choices leads from one of those to an active person. If I'm displaced, such a chain counts only if its first active person has room for me at my turn.
7. Nobody is given weight that leaves them over a limit.
8. Limits that nobody would exceed change nothing.
9. Naming a chair changes only the blank members' chains, and whether their weight is used. So it changes nobody's total but the chair's, which grows by exactly the weight of the members listed for the minutes.
10. A topic is refused just when no member has a list for it, but one has for a topic that differs only in the capitals A to Z and in spaces at the ends.

## Other rules
- An instruction that its own member doesn't use can still move another's weight. Cy and Di are active. Ann names Bo for the budget and Cy in general, and Bo names Di in general, so Ann's chain is Ann > Bo > Di. If Bo now names an absentee for the budget, or just himself, his own chain is still Bo > Di, but Ann's becomes Ann > Cy.
- A member who has no chain without limits is stranded under them too, but isn't displaced.
- Raising a limit can leave more weight unused, since an earlier member may then take the room that a later one needed.
