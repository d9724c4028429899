# Notes

## Open questions
There are none.

## Rules that must always hold
1. Nobody learns anything about my answer before the reveal, not even whether I've given one, and not even by taking my name. Only the moment of the reveal can show anything.
2. My partner and I score when the smallest category that holds both our answers has no rival's answer in it, and never otherwise.
3. If we name the same thing, even by different synonyms, we score nothing, wherever the host listed it.
4. If my spelling could mean several things, the server never picks for me. It asks me alone, and gives me time to choose before anything is revealed. That includes a misspelling that's as near to one thing in the branch as to another, by a name or its plural.
5. An answer counts only if it's in the round's branch and meets its letter restriction.
6. I have one seat in a round, and at most one partner.
7. A player who goes quiet, stops reading or leaves can't hold up the game.
8. An answer that stands when the time is up is revealed, unless I pick one of the things that I was offered.
9. If nobody misses a round of a match, then in each whole turn I partner every other rotating player exactly once, and am alone as often as each of them.
10. My match points are just what I earned in its rounds, and the winners are exactly those with the most, if that's above zero.
11. Players who go quiet or leave can't keep a match from ending.
12. If I'm back before the time is up and the round is still on, I have my own seat and partner, and earn what that seat earns.
13. Leaving and coming back never gives anyone a second seat, or extra time.
14. While I play in a round and read at 100 KB a second or more, nothing that others send can disconnect me. My own replies, and the round's announcement, warnings and reveal, all reach me.
15. Reconnecting never ends a partnership that two players have chosen. The exception is the limit of 500 on strangers' choices: a pair with no points can lose its choice while both are away. A choice is also forgotten along with old scores, as "Names" says below.

The rules about a round hold in matches too. On a very large tree, rule 1 has the limit that README.md gives: others can notice the time that a misspelling takes.

## Other rules

### Names
- A player's name is up to 20 letters or digits, and is unique apart from case. A client gets five tries, and a minute for each.
- A seat, a score, a choice of partner (by me or of me, even if it isn't returned), the record of when I was last alone, and a place in a match with its points all belong to my name, apart from case. Whoever next has the name has them, and isn't told of any choice on joining. But an answer is secret from every connection except the one that gave it.
- "Apart from case" follows Unicode, for players and for things. So ß is ss, and "Maße" is "Masse". Turkish ı and İ don't pair with I and i.
- A round's heading, the line that names a partner, the family tree and the verdicts spell a name as it was when the round began. Everything else spells it as it's now connected. The standings spell an absent player's as it was when the match began.
- Once over 500 names have scores, those of players who have left are forgotten, and so are their choices, unless their partner is here. The record of who was alone is forgotten in the same way, once it has over 500 names. A place in a match and its points are never forgotten while it lasts.
- A stranger is a name that's away, has no score, and has no partner who is here or has one. Only the 500 oldest of strangers' choices are kept, so a flood of passers-by can't push out a choice that was made before it.

### Rounds
- A round ends with its last answer, so whoever gives that can't undo a correction, as of "batter" to butter.
- Nobody is announced as done, and `/who` says only who is playing.
- Only someone who's connected can be chosen as a partner.
- The odd one out is whoever was alone longest ago, of those with no chosen partner, and a match's rounds count too. Someone who has never been alone comes first.
- An answer stands until a new one is clear, or its author passes before the time is up. A word that isn't in the tree, or that the round rules out, is refused in private, and the player can try again.
- Once the time is up, only a player who has a question open can act. A late pass with no question open gets "Time is up.", whether or not the player came back, and whether or not the seat has an answer.
- A late pass on a question ends the wait for that player, and the reply names any earlier answer. If the connection has neither answered nor passed since it took its seat back, the reply says only that any answer from before stands.
- A rival's answer gets in the way even if that rival can't score, or has left. Landing between a pair earns nothing.
- `/tree` shows the round's branch, or between rounds the whole tree. A category with over 500 entries is shown a level at a time.

### Spellings and things
- Spellings ignore case, accents, spaces, hyphens, periods and apostrophes, and whether a letter is one Unicode character or several. An exact name comes first, then an English plural or singular, and then the nearest misspelling.
- A name is as near as the nearest of itself, its plural and its singular. But a slip in a plural is always put back to its author, so "fries" doesn't quietly become brie. A question lists first the names that are near as the tree spells them.
- A player who types a name that only an accent or a period tells from another is asked which they mean. A shared name isn't ambiguous if just one of its things is in the branch.
- For partners, anything that's commonly written for an apostrophe is one, including ‘, ʼ, a prime, an accent on its own and a Hebrew geresh. Having one or not still tells two first names apart, as do periods, hyphens, spaces, plurals and the order of synonyms.

### Challenges
- A restriction is to start with a letter, have it or not have it. It applies to the name or synonym that the player used, as the tree spells it: "aubergine" has a B, and "eggplant" doesn't.
- In a restriction, each of Hebrew's five final forms counts as its ordinary letter, which is the one that a round announces. In a spelling, they're different letters.
- If any of a tree's challenges has both room for two pairs to score and a restriction that rules out a quarter of its branch, only those are used, however few. Otherwise any that one pair could win is used. So with README.md's animals, most rounds have room for one pair.
- The server doesn't start with a tree in which no restriction would let a pair score against a rival, such as one with no letters. For that, and when a challenge is chosen, a thing that's listed twice counts as two. So a round can be drawn in which nobody can score.
- A larger table gets larger branches, and where those allow, a round has a new branch. So with the built-in tree, a round of 14 or more players always has all of foods.

### Matches
- The N of `/match N` is in digits. A bad N, a second proposal or one during a round is refused in private, and changes nothing.
- The schedule is drawn at the start, and every turn of it is the same. It doesn't shift when someone misses a round, and those who are left over are drawn as if they had chosen nobody.
- The reply to a `/partner` during a match says that it takes effect after the match.
- A match's round waits only for its own players who are connected. Anyone else is told on joining that they can watch.
- A match's two minutes run from its last reveal, even if all its players left long before. When it ends early, whoever is ready stays ready. There's at most one warning after each reveal.
- A plain `/match` shows the standings in private, and until the first reveal they're "after round 0". `/who` shows the running scores, even during a match.

### Limits
- A server has one table, whose running scores last through any matches. Nothing is saved when the server stops.
- A table holds 100 players. Once it's full, even someone with a seat in the round or a place in the match can't come back until another leaves.
- A line may have 512 bytes. A client is disconnected if it leaves the server's output unread for a minute. Nobody is slowed for flooding.
- A client that's over 256 KiB behind may miss news of arrivals, departures and others' choices of partner, and isn't told so.
- A watcher who is 1 MiB behind may be disconnected, whoever caused it. Someone who is ready stays connected instead, and misses what's said between rounds while they're that far behind.
- A tree may have 1 MiB, 32 levels and names of 100 bytes.
- A tree may be indented with any kind of blank. A no-break space counts as a space, and an invisible character as nothing. Other kinds, such as tabs and spaces, never line up with each other.
