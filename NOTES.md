# Notes

## Open questions
Each says what the program does today.

- **What should a late `/pass` get from a player who came back and has no question open?** There's nothing to drop, so it gets "Time is up.", as anyone's does, whether or not the seat has an answer. "Your question is dropped. …" is only for a pass on a question.
- **Should strangers be able to disconnect a slow reader between rounds?** Only news of arrivals, departures and choices of partner may be left out. So strangers who keep joining, getting ready or proposing a match, and leaving can still put a watcher 1 MiB behind, which disconnects them. Someone who is ready stays connected instead, and misses what's said between rounds while they're that far behind.
- **May a choice of partner be forgotten when there's no score to forget with it?** A name that has never scored doesn't count toward the 500, so passers-by could fill the memory with choices. So among names that are away, have no score, and have no partner who is here or has one, only the 500 oldest choices are kept. A later flood can't push a choice out, but after an earlier one, a pair with no points that's away together has to choose again.

## Rules that must always hold
1. Nobody learns anything about my answer before the reveal, not even whether I've given one, and not even by taking my name. Only the moment of the reveal can show anything.
2. My partner and I score when the smallest category that holds both our answers has no rival's answer in it, and never otherwise.
3. If we name the same thing, even by different synonyms, we score nothing, wherever the host listed it.
4. If my spelling could mean several things, the server never picks for me. It asks me alone, and gives me time to choose before anything is revealed. That includes a misspelling that's as near to one thing in the branch as to another, by a name or its plural.
5. An answer counts only if it's in the round's branch and meets its letter restriction.
6. I have one seat in a round, and at most one partner.
7. A player who goes quiet, stops reading or leaves can't hold up the game.
8. An answer that stands when the time is up is revealed, unless I pick one of the things that I was offered.
9. If nobody misses a round of a match, then in each whole turn I partner every other rotating player exactly once, and am alone as often as each of them.
10. My match points are just what I earned in its rounds, and the winners are exactly those with the most, if that's above zero.
11. Players who go quiet or leave can't keep a match from ending.
12. If I'm back before the time is up and the round is still on, I have my own seat and partner, and earn what that seat earns.
13. Leaving and coming back never gives anyone a second seat, or extra time.
14. While I play in a round and read at 100 KB a second or more, nothing that others send can disconnect me. My own replies, and the round's announcement, warnings and reveal, all reach me.
15. Reconnecting never ends a partnership that two players have chosen.

The rules about a round hold in matches too. There are no passwords, so a seat, a score, a choice of partner and a place in a match go to whoever has my name. But an answer is secret from every connection except the one that gave it.

## Other rules
- A round starts when everyone is ready, or 20 seconds after three are. The rest watch. It ends as soon as all its players are done: each has answered or passed, or is away, and has no open question. So the last to answer can't undo a correction, as of "batter" to butter.
- Who is done stays hidden: nobody is announced as done, and `/who` says only who is playing. But players who know that they're all done can tell that someone else isn't. If a round runs past its time, they can tell that someone was asked what they meant, but not what about.
- Outside a match, two players who choose each other are partners. The rest are drawn for each round, and an odd one out plays as everyone's rival.
- A choice of partner, by me or of me, goes by name, apart from case, even if it isn't returned. Whoever next has either name isn't told of it. Only someone who's connected can be chosen. When the scores of those who have left are forgotten, so are their choices, unless their partner is here.
- An answer stands until a new one is clear, or its author passes before the time is up.
- An open question holds up the reveal until 20 seconds after the time is up. Only a player who has one can act in those seconds, by picking an option or passing. Such a pass drops just the question: the reply names any earlier answer, which stands, and the round stops waiting for that player. If the connection has neither answered nor passed since it took its seat back, the reply says only that any answer from before stands.
- A rival's answer gets in the way even if that rival can't score, or has left. Landing between a pair earns nothing.
- Spellings ignore case, accents, spaces, hyphens, periods and apostrophes, and whether a letter is one Unicode character or several. An exact name comes first, then an English plural or singular, and then the nearest misspelling.
- Slips are counted from a name, its plural and its singular, and a name is as near as the nearest of those. A word of three to five letters may have one slip, and a longer word two.
- A misspelling is taken without a question only if it has five or more letters, is one slip from a name as the tree spells it, and no other thing in the branch is as near. Any other is put back to its author, so "fries" doesn't quietly become brie. A question lists first the names that are near as the tree spells them.
- "Apart from case" follows Unicode, so ß is ss: for partners, "Weißkohl" is "WEISSKOHL", and "Maße" is "Masse". Turkish ı and İ don't pair with I and i.
- For partners, anything that's commonly written for an apostrophe is one, including ‘, ʼ, a prime, an accent on its own and a Hebrew geresh. Having one or not still tells two first names apart, as do periods, hyphens, spaces, plurals and the order of synonyms.
- A word that isn't in the tree, or that the round rules out, is refused in private, and the player can try again.
- A player who types a name that only an accent or a period tells from another is asked which they mean, as for any name that several things share. A shared name isn't ambiguous if just one of them is in the branch.
- A restriction is to start with a letter, have it or not have it. It applies to the name or synonym that the player used, as the tree spells it: "aubergine" has a B, and "eggplant" doesn't. Each of Hebrew's five final forms counts as its ordinary letter, which is the one that a round announces. In a spelling, they're still different letters.
- If any of a tree's challenges has both room for two pairs to score and a restriction that rules out a quarter of its branch, only those are used, however few. Otherwise any that one pair could win is used. So with README.md's animals, most rounds have room for one pair.
- A larger table gets larger branches, and where those allow, a round has a new branch. So with the built-in tree, a round of 14 or more players always has all of foods.
- The odd one out is whoever was alone longest ago, of those with no chosen partner. That goes by name, as a score does, and is forgotten in the same way. A match's rounds count too. Someone who has never been alone comes first.
- A player's name is up to 20 letters or digits, and is unique apart from case. A client gets five tries, and a minute for each.
- A server has one table, whose running scores last until it stops, through any matches.
- A seat in a round belongs to a name, apart from case, so whoever joins under that name before the time is up has it back. An answer or a pass stands, and a question stays dropped. Catching up doesn't say whether there's an answer.
- "Ann is back in the round." spells the name as it's now connected, as `/who` does. The heading, the line that names a partner, the family tree and the verdicts spell it as it was when the round began.
- A score belongs to a name, so whoever comes back under that name has it. Once over 500 names have scores, those of players who have left are forgotten. Nothing is saved when the server stops.
- A full table keeps no room for anyone who is away, even if they have a seat in the round or a place in the match. They can't come back until someone leaves.
- A table holds 100 players, and a line 512 bytes. A client is disconnected if it leaves the server's output unread for a minute, or falls 1 MiB behind while it's neither ready nor playing.
- A client that's over 256 KiB behind may miss news of arrivals, departures and others' choices of partner, and isn't told so. Nobody is slowed for flooding.
- A tree may have 1 MiB, 32 levels and names of 100 bytes. The server doesn't start with one in which no letter restriction would let a pair score against a rival, such as one with no letters. For that, and when a challenge is chosen, a thing that's listed twice counts as two. So a round can be drawn in which nobody can score.
- A tree may be indented with any kind of blank. A no-break space counts as a space, and an invisible character as nothing. Other kinds, such as tabs and spaces, never line up with each other.
- `/tree` shows the round's branch, or between rounds the whole tree. A category with over 500 entries is shown a level at a time.
- Between rounds, `/match` or `/match N` (1 to 99, in digits) proposes a match and makes its author ready. The next round to start is its first, and that round's players are its players. The proposal lapses if its author leaves first. A bad N, a second proposal or one during a round is refused in private, and changes nothing.
- Two of a match's players who have chosen each other at its start stay together, even if one reconnects. A later `/partner` takes effect after the match, and its reply says so. The rest rotate by a schedule that's drawn at the start, and every turn of it is the same. Plain `/match` plays the fewest whole turns that make five rounds or more.
- When someone misses a match's round, each scheduled pair that's there sits together, and the rest are drawn as if they had chosen nobody. The schedule doesn't shift.
- In a match, "everyone" is its players who are connected. Anyone else watches, is told so on joining, and can't be ready until it ends.
- A place in a match and its points belong to a name, apart from case, and are never forgotten while it lasts. The standings spell a name as its player is connected, or if they're away, as it was at the start.
- From two minutes after a reveal, a match ends early whenever no round is on and fewer than three are ready, even if all its players left long before. Whoever is ready stays ready. There's one warning, at 90 seconds, and only if fewer than three are ready at that moment.
- In a match, the standings replace the scoreboard after a reveal, and plain `/match` shows them in private. Until the first reveal they're "after round 0". `/who` still shows the running scores.
