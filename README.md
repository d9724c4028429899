# Close Cousins

A word game for three or more players, served over TCP. Each round announces a branch of a tree of categories and a letter restriction, and everyone names one thing in secret. Partners try to land near each other, and rivals try to land between them.

    vegetables  [cy + di]
    ├─ underground vegetables
    │  └─ roots  [ann + bo]
    │     ├─ beet  <- ann
    │     └─ rutabaga  <- bo
    ├─ greens
    │  └─ cabbage family
    │     └─ broccoli  <- cy
    └─ fruiting vegetables
       └─ nightshades
          └─ eggplant  <- di ("aubergine")

    ann + bo: siblings, alone in roots. 3 points each!
    cy + di: met in vegetables, but ann, bo got in too. No points.

A pair scores if the smallest category that holds both its things has no rival's thing in it. Each partner gets 3 points if both things are directly in that category, 2 if they're at most two levels down, and otherwise 1. Partners who name the same thing get nothing, even by different synonyms.

For partners, two things are the same if their first names match letter for letter, apart from case, invisible characters, the shape of an apostrophe and how Unicode composes a letter. So a tomato under fruits is the same as one under vegetables, but pâte isn't pâté, and a shared synonym doesn't make two things the same. A player who types a name that's in several places in the branch is asked which they mean. Their answer is drawn there, and gets in their rivals' way there.

## Hosting

    stet build
    tmp/main --listen 127.0.0.1:9000

`--listen :9000` lets other machines in. There are no passwords or encryption, so host it on a network that you trust. `--seconds 45` changes a round's length from 90 seconds, and `--tree animals.txt` replaces the built-in foods with a tree of your own:

    # Indent each line under its category. Commas separate synonyms.
    animals
      cats
        lion
        puma, cougar, panther
        leopard, panther
      birds
        crow
        budgerigar, budgie

A line with nothing under it is a thing. [src/foods.txt](src/foods.txt) is a larger example.

Give different things different first names, such as "orange fruit" and "orange paint", or partners who name one each will get nothing. Names that differ only by an accent or a period, such as "dưa" and "dừa" or "1.5" and "15", are one spelling. They can't be first names in one category, and the server won't start if they are.

## Playing

Connect with any line-by-line client, as in `nc 127.0.0.1 9000`, and give a name.

| Type | To |
|-|-|
| `/ready` | play in the next round |
| `/match`, `/match N` | propose a match, of N rounds if you like |
| `/match`, during a match | see the standings |
| a thing's name | give your answer, or change it |
| a number | say what you meant, when the server asks |
| `/pass` | give no answer, or once the time is up, drop a question and keep any earlier answer |
| `/partner NAME` | choose a partner, who has to choose you too |
| `/partner` | go back to having a partner drawn for each round |
| `/tree`, `/tree CATEGORY` | see the categories and what's in them |
| `/who`, `/help`, `/quit` | see the scores, see the rules, or leave |

## Coming back

If your connection drops or you type `/quit` during a round, join again under the same name, in any case, before the time is up. You get your seat and your partner back, as often as it takes, and are caught up in private:

    ann is back in the round.

    === Round 1: ann + bo  vs  cy ===
    The branch is fruits: citrus, berries.
    Name one thing in it. The name must not have the letter E.
    /tree shows what's there. You have 61 seconds.
    Your partner is bo. Get close, but don't name the same thing.

An answer or a pass from before you left stands until you change it, and a question that was open is dropped. If you had neither answered nor passed, the round waits for you again.

There are no passwords, so the name alone gets the seat. While you're away, anyone who gives your name plays as you, and can change your answer. They aren't told what it is, or whether you gave one, so you aren't reminded of it either. A name that's still connected is taken.

Nobody can flood you out of a round, so long as you read at 100 KB a second or more. If you fall far behind during one, you miss only news of who came, left or chose a partner.

A choice of partner outlasts your connection too, during a round or between rounds. While your partner is away you're drawn with the rest, and either of you can end it with `/partner`.

A round doesn't wait for you while you're away, so it may be over when you return. If you join after the time is up, you watch. A full table keeps no room for anyone who is away.

## Matches

Between rounds, `/match` proposes a match and makes you ready. Whoever plays in the next round is in it, and everyone else watches until it ends. The proposal lapses if you leave first.

Players who have chosen each other by then stay together, and any later `/partner` takes effect after the match. The rest rotate: in each turn of the schedule, each partners each of the others once, and is alone once if their number is odd. Plain `/match` plays the fewest whole turns that make at least five rounds, and `/match N` plays 1 to 99 rounds. If you miss a round, the scheduled pairs that are there still sit together, and the rest are drawn.

Match points start at zero, and go on the running scores too. After each reveal, the standings replace the scores:

    === Match: after round 6 of 6 ===
    ann  8
    di   5  away
    bo   3
    cy   0
    ann wins the match with 8 points!

The most points win, if that's above zero, and a tie is shared. Your place and your points belong to your name, so you can leave and come back, or win while you're away.

Type `/ready` for each round. Once two minutes have passed since a reveal, the match ends early whenever no round is on and fewer than three of its players are ready. If that's so 30 seconds beforehand, everyone is warned.

## What's proved, and what's tested

The rules below are proved of the game's own steps, such as taking an answer or ending a round. Four gaps apply to all of them:

- Reading what you type, and handing it to the right step, are only tested. So is noticing that your connection has dropped.
- The wording of what you're told is only tested, unless a rule says otherwise. That includes whether the branch, restriction, partner and seconds that you're told are the round's own.
- The clock and the timer are only tested. "In time" goes by when the server gets to your line, and a busy server may get to it late.
- The proofs don't rule out a crash or a slow reply.

**Secrecy** ([src/game/secrecy.stet](src/game/secrecy.stet))
- While a round goes on, the others are told just what they would be if you had given no answer, whatever they type and whoever comes or goes.
- Two things aren't secret. A round that goes on after the others are done shows that you aren't, and one that runs past its time shows that someone was asked a question.
- The same goes for whoever takes your seat under your name. Once you've left it, what they're told while the round goes on, including the replies to their own answers and passes, doesn't depend on anything that you answered, passed or were asked.
- The text that's put together for you has only what's meant for you or for everyone. Sending it to the right connection, and what's left out when you're far behind, are only tested.

**Spellings**
- The search finds just the names that are closest to what you typed, counting their plurals and singulars. It allows one slip in a word of three to five letters, and two in a longer one.
- A thing is taken without a question exactly when it's the only one found in the branch, the round allows its name, and your spelling is sure. Sure means that you spelled the name, its plural or its singular right, or typed five or more letters with one slip from the name itself.
- Otherwise you're offered each allowed thing that was found, or refused if there's none.
- Only tested: ignoring case, accents and punctuation, the list of plural endings, and that slips are counted as in the textbook edit distance.

**Answers**
- A name is allowed exactly when its thing is in the branch and its letters meet the restriction. A round holds no other answers. Which characters count as the same letter is only tested.
- A clear word that's given in time becomes your answer, an option's number picks that option, and a pass withdraws your answer.
- After the time is up, you can only pick a thing that you were offered, or pass, which leaves any earlier answer standing.
- Nobody's answer, pass or departure changes another seat, no other command changes any, and the reveal gives each seat its own answer.

**Points**
- You earn points exactly when you and your partner named things with different first names, and some category holds both and no rival's answer. You then both get 3, 2 or 1, as described above.
- Each pair's printed verdict starts with their names and ends with those points.
- At the reveal, each connected player's score goes up by just what their seat earned. Scores change at no other time.
- Only tested: which differences between two first names are ignored, the drawing, and the scores of players who have left.

**Seats**
- A round has one seat for each player who was ready, and none for one who wasn't.
- Outside a match, two of a round's players whose names are on record as having chosen each other are partners.
- Of the rest, the draw's odd one out is whoever was alone longest ago, by a record that changes only when a round starts.
- Only tested: that `/partner` records the right choice, that the draw is given the right record of who was alone, and that its odd one out is the round's.

**Coming back**
- You can join exactly when your name is valid, nobody connected has it, and the table has room. Which names are valid is only tested.
- You get a seat back exactly when it has your name, apart from case, and its round is still on and the time isn't up.
- Leaving and coming back keep its answer or pass, and drop any question. The round then waits for you as for anyone else, and the others are told only that you're back.
- Joining changes nobody's choice of partner. Nor does leaving, unless it ends a round. When choices are forgotten, and which, is only tested.
- Nobody has two seats, and no seat has two players. A round's seats, and the moment that its time is up, never change.

**Time**
- The reveal waits until the time is up for any connected player who has neither answered nor passed, and 20 seconds longer for one who has a question open.
- It waits for nobody else, so not for a player who has left. It comes with the first command, departure or alarm that finds nobody to wait for.
- A round always has an alarm set, for at most 20 seconds after its time is up.
- While three players are ready, nobody can extend their countdown.

**A match's partners**
- A match's players are those of its first round, and nobody else can be ready or play while it lasts. Its schedule and length never change.
- Two players who are due to be partners sit together if both are in the round. A chosen pair is due in every round.
- If nobody misses a round, then in each whole turn any two who rotate are partners exactly once. Each is alone once if their number is odd, and otherwise never ([src/full_rounds.stet](src/full_rounds.stet)).
- A plain `/match` has the fewest whole turns that make at least five rounds.
- Only tested: that the match is given the right choices of partner, that its schedule is random, and the rules for proposals.

**A match's points**
- They start at zero, and change only at a reveal, by just what your seat earned, even if you've left.
- The standings have each of the match's players once, with those points, highest first, and marked away exactly if they aren't connected. The order of a tie is only tested.
- The winners are exactly those with the most points, if that's above zero.

**A match's end**
- Each reveal uses up a round, and the last one ends the match.
- Between rounds, the match checks whether to end early. It does so exactly when two minutes have passed since the last reveal and fewer than three are ready.
- An alarm is always set between rounds, for the countdown or for no later than the end of those two minutes.
- Only tested: that every command, departure and alarm makes that check, that nothing else ends a match early, and the warning.

Everything else is only tested, including reading a tree, choosing a round's challenge, the limits in NOTES.md, players who act at once, flood, read slowly or stop reading, and a table of 100 with a tree of the largest size. Indexes, arithmetic and plain `require` lines that the compiler can't prove safe are checked at run time.
