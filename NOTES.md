# Notes

## Open questions
SPEC.md is silent on these. Each says what the program does today.

- **How many points does a pair get?** Closer cousins get more: 3, 2 or 1 for each partner. Landing between a pair earns nothing, since the spec gives points only to pairs.
- **Who are partners?** Two players who choose each other. The rest are drawn for each round, and an odd one out plays as everyone's rival. So a round needs three players.
- **Which spelling has to meet the letter restriction?** The name or synonym that the player used, as the tree spells it. "Aubergine" has a B, and "eggplant" doesn't.
- **How long may an ambiguous spelling hold up the reveal?** Until 20 seconds after the round's time is up. An author who hasn't chosen by then has no answer.
- **When does a game end?** It doesn't. A server has one table, whose scores run until it stops.

## Rules that must always hold
1. Nobody learns anything about my answer before the reveal, except that I've given one.
2. My partner and I score when the smallest category that holds both our answers has no rival's answer in it, and never otherwise.
3. If we name the same thing, even by different synonyms, we score nothing.
4. If my spelling could mean several things, the server never picks for me. It asks me alone, and gives me time to choose before anything is revealed.
5. An answer counts only if it's in the round's branch and meets its letter restriction.
6. I have one seat in a round, and at most one partner.
7. A player who goes quiet, stops reading or leaves can't hold up the game.
