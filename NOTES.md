# Notes

## Open questions
Each says what the program does today.

- **Should a thing that's listed twice count once when a challenge is chosen?** It counts once for each place, since such a tree has to load. So a round can be drawn in which the only two things that a pair could be alone with are the same thing, and nobody can score.
- **Is ß the same letter as ss, apart from case?** It is, as Unicode has it, so "Weißkohl" and "WEISSKOHL" are the same thing for partners. But then so are "Maße" and "Masse". By the same rules, Turkish ı and İ don't pair with I and i.

## Rules that must always hold
1. Nobody learns anything about my answer before the reveal, not even whether I've given one. Only the moment of the reveal can show anything.
2. My partner and I score when the smallest category that holds both our answers has no rival's answer in it, and never otherwise.
3. If we name the same thing, even by different synonyms, we score nothing, wherever the host listed it.
4. If my spelling could mean several things, the server never picks for me. It asks me alone, and gives me time to choose before anything is revealed. That includes a misspelling that's as near to one thing in the branch as to another, by a name or its plural.
5. An answer counts only if it's in the round's branch and meets its letter restriction.
6. I have one seat in a round, and at most one partner.
7. A player who goes quiet, stops reading or leaves can't hold up the game.
8. An answer that stands when the time is up is revealed, unless I pick one of the things that I was offered.

## Other rules
- A round starts when everyone is ready, or 20 seconds after three are. The rest watch. It ends as soon as all its players are done: each has answered, passed or left, and has no open question. So the last to answer can't undo a correction, as of "batter" to butter.
- Who is done stays hidden: nobody is announced as done, and `/who` says only who is playing. But players who know that they're all done can tell that someone else isn't. If a round runs past its time, they can tell that someone was asked what they meant, but not what about.
- Two players who choose each other are partners. The rest are drawn for each round, and an odd one out plays as everyone's rival.
- Choosing a partner outlasts that partner's connection. Whoever next has the name, in the same case, only has to agree, and isn't told of the wish.
- An answer stands until a new one is clear, or its author passes before the time is up.
- An open question holds up the reveal until 20 seconds after the time is up. Only a player who has one can act in those seconds, by picking an option or passing. Such a pass drops just the question: the reply names any earlier answer, which stands, and the round stops waiting for that player.
- A rival's answer gets in the way even if that rival can't score, or has left. Landing between a pair earns nothing.
- Spellings ignore case, accents, spaces, hyphens, periods and apostrophes, and whether a letter is one Unicode character or several. An exact name comes first, then an English plural or singular, and then the nearest misspelling.
- Slips are counted from a name, its plural and its singular, and a name is as near as the nearest of those. A word of three to five letters may have one slip, and a longer word two.
- A misspelling is taken without a question only if it has five or more letters, is one slip from a name as the tree spells it, and no other thing in the branch is as near. Any other is put back to its author, so "fries" doesn't quietly become brie. A question lists first the names that are near as the tree spells them.
- A word that isn't in the tree, or that the round rules out, is refused in private, and the player can try again.
- A player who types a name that only an accent or a period tells from another is asked which they mean, as for any name that several things share. A shared name isn't ambiguous if just one of them is in the branch.
- A restriction is to start with a letter, have it or not have it. It applies to the name or synonym that the player used, as the tree spells it: "aubergine" has a B, and "eggplant" doesn't.
- If any of a tree's challenges has both room for two pairs to score and a restriction that rules out a quarter of its branch, only those are used, however few. Otherwise any that one pair could win is used. So with README.md's animals, most rounds have room for one pair.
- A larger table gets larger branches, and where those allow, a round has a new branch. So with the built-in tree, a round of 14 or more players always has all of foods.
- The odd one out is whoever was alone longest ago, of those with no chosen partner. That goes by name, as a score does, and is forgotten in the same way. Someone who has never been alone comes first.
- A player's name is up to 20 letters or digits, and is unique apart from case. A client gets five tries, and a minute for each.
- A game doesn't end. A server has one table, whose scores run until it stops.
- A score belongs to a name, so whoever comes back under that name has it, but not its seat in a round. Once over 500 names have scores, those of players who have left are forgotten. Nothing is saved when the server stops.
- A table holds 100 players, and a line 512 bytes. A client is disconnected if it falls 1 MiB behind, or leaves the server's output unread for a minute.
- A tree may have 1 MiB, 32 levels and names of 100 bytes. The server doesn't start with one in which no letter restriction would let a pair score against a rival, such as one with no letters. For that, a thing that's listed twice counts as two.
- A tree may be indented with any kind of blank. A no-break space counts as a space, and an invisible character as nothing. Other kinds, such as tabs and spaces, never line up with each other.
- `/tree` shows the round's branch, or between rounds the whole tree. A category with over 500 entries is shown a level at a time.
