# Notes

## Open question
**How strong is "preferring topic-specific instructions to general ones"?** The spec could mean that a member's topic proxies replace their general ones, or just that they win a tie. The first would waste weight that a general proxy could have carried. The second would pass over a topic proxy whenever a general one is a step nearer. So this package does what lies between:

1. A member's *first choices* are their proxies for the topic, or their general proxies if they have none for it.
2. If a chain made only of first choices leads from a member to an active person, just that member's first choices *apply*.
3. Otherwise the member *falls back*: their topic proxies apply, and their general proxies too, ranked after them.

So a member can't keep their general proxies out of a topic altogether. And if a member's topic proxies only reach an active person by someone's fallback, that member falls back too, and a general proxy with a shorter chain wins.

**That lets one member's unused instruction move another's weight.** Cy and Di are active. Ann names Bo for the budget and Cy in general, and Bo names Di in general. On the budget, Ann's chain is Ann > Bo > Di. If Bo now names an absentee for the budget, or just himself, his own chain is still Bo > Di, but Ann's becomes Ann > Cy.

Should Ann stay with Bo? The rule could be that a member falls back only after their topic proxies have done so and still reach nobody. It would then have to say who falls back in a loop of topic proxies, such as everyone on it. If topic proxies only won ties, Ann's weight would go to Cy both times.

## Rules that must always hold
1. The weight wielded and the weight unused add up exactly to the total.
2. If I act directly, I keep my own weight, whomever I've named.
3. My weight goes unused only when no chain of topic or general proxies reaches an active person.
4. My weight counts once, for the active person at the end of my chain, and everyone on that chain named the next.
5. My chain is the shortest that the applicable proxies allow, and a tie goes to the proxy that I ranked higher.
6. My general proxies aren't used while a chain of first choices leads from my topic proxies to an active person.

## Other rules
- Whoever is handed weight passes it on the same way as their own, so a chain's tail is the next person's chain.
- In `chains()`, chains of the same length come in no promised order.
- If the input has several faults, only one is reported.
