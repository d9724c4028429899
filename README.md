# Close Cousins

Close Cousins is a word game for three or more people. One of them runs this server, and everyone connects to it with a plain line-by-line client, such as `nc`.

Each round announces a branch of a tree of categories and a letter restriction, and everyone names one thing in secret. Partners try to land near each other in the tree, and rivals try to land between them. The server then draws a family tree of the answers, and gives points to each pair that has a category to itself.

## Hosting a game

Build the server and start it:

    stet build
    tmp/main --listen 127.0.0.1:9000

That serves a built-in tree of foods to this machine alone. `--listen :9000` lets other machines in. There are no passwords or encryption, so host it on a network that you trust. A round lasts 90 seconds, unless you give another length, as in `--seconds 45`.

To play with a tree of your own, save it in a file such as animals.txt, and add `--tree animals.txt`:

    # Indent each line under its category. Commas separate synonyms.
    animals
      cats
        lion
        puma, cougar, panther
        leopard, panther
      birds
        crow
        budgerigar, budgie

A line with nothing under it is a thing. [src/foods.txt](src/foods.txt) is a larger example.

Give different things different first names, such as "orange fruit" and "orange paint", or partners who name one each will get nothing. Names that differ only by an accent or a period, such as "dưa" and "dừa" or "1.5" and "15", are one spelling. They can't be first names in one category, and the server won't start if they are.

## Playing a round

Connect with `nc 127.0.0.1 9000`, give a name, and type `/ready`. A round needs three players. Once three are ready, it starts as soon as everyone is, or after 20 seconds, and the rest watch. Two players who choose each other with `/partner` are partners, and the others are paired by a draw. An odd one out plays as everyone's rival.

Here is a whole round as ann sees it, on a new server that was started with `--tree animals.txt`. What she types is marked with `>`. Bo types `/partner ann`, `/ready` and `cougar`, and cy types `/ready` and `crow`.

    Welcome to Close Cousins.
    What's your name?
    > ann
    ann joined.
    Type /help for the rules. Type /ready to play.
    bo joined.
    cy joined.
    > /partner bo
    You've asked bo.
    bo and ann are partners from the next round on.
    > /ready
    ann is ready. A round needs 2 more.
    bo is ready. A round needs 1 more.
    cy is ready.

    === Round 1: ann + bo  vs  cy ===
    The branch is animals: cats, birds.
    Name one thing in it. The name must have the letter R.
    /tree shows what's there. You have 90 seconds.
    Your partner is bo. Get close, but don't name the same thing.
    > /tree
    animals
    ├─ cats: lion, puma/cougar/panther, leopard/panther
    └─ birds: crow, budgerigar/budgie
    > lion
    You can't use "lion": the name must have the letter R.
    > panther
    Did you mean:
      1. puma ("panther"), in animals > cats
      2. leopard ("panther"), in animals > cats
    Type its number, or another answer. Only you can see this.
    > 2
    Your answer is leopard ("panther"), in animals > cats.

    === The family tree ===
    animals
    ├─ cats  [ann + bo]
    │  ├─ puma  <- bo ("cougar")
    │  └─ leopard  <- ann ("panther")
    └─ birds
       └─ crow  <- cy

    ann + bo: siblings, alone in cats. 3 points each!

    === Scores ===
    ann  3
    bo   3
    cy   0
    Type /ready for the next round.

Two parts of this are drawn at random: the letter restriction, and whether the pair is written "ann + bo" or "bo + ann". So you'll usually get another restriction, which may allow other names. In a larger tree the branch is drawn too.

A round ends when the time is up, or as soon as everyone who is there has answered or passed and has no question open. If you've been asked what you meant, you get 20 seconds more to say.

These are all the things that you can type:

| Type | To |
|-|-|
| `/ready` | play in the next round |
| `/match`, `/match N` | propose a match, of N rounds if you like |
| `/match`, during a match | see the standings |
| a thing's name | give your answer, or change it |
| a number | say what you meant, when the server asks |
| `/pass` | give no answer, or once the time is up, drop a question and keep any earlier answer |
| `/partner NAME` | choose a partner, who has to choose you too |
| `/partner` | go back to having a partner drawn for each round |
| `/tree`, `/tree CATEGORY` | see the categories and what's in them |
| `/who`, `/help`, `/quit` | see the scores, see the rules, or leave |

## Scoring

A pair scores if the smallest category that holds both its things has no rival's thing in it. Each partner gets 3 points if both things are directly in that category, 2 if they're at most two levels down, and otherwise 1. If cy had named a cat above, ann and bo would have had no points. Partners who name the same thing get nothing, even by different synonyms.

For partners, two things are the same if their first names match letter for letter, apart from case, invisible characters, the shape of an apostrophe and how Unicode composes a letter. So a tomato under fruits is the same as one under vegetables, but pâte isn't pâté, and a shared synonym doesn't make two things the same. A player who types a name that's in several places in the branch is asked which they mean. Their answer is drawn there, and gets in their rivals' way there.

## Coming back

If your connection drops or you type `/quit` during a round, join again under the same name, in any case, before the time is up. You get your seat and your partner back, as often as it takes, and are caught up in private. Had ann dropped in the round above, and come back 29 seconds after it began, she would have seen this:

    ann is back in the round.

    === Round 1: ann + bo  vs  cy ===
    The branch is animals: cats, birds.
    Name one thing in it. The name must have the letter R.
    /tree shows what's there. You have 61 seconds.
    Your partner is bo. Get close, but don't name the same thing.

An answer or a pass from before you left stands until you change it, and a question that was open is dropped. If you had neither answered nor passed, the round waits for you again.

There are no passwords, so the name alone gets the seat. While you're away, anyone who gives your name plays as you, and can change your answer. They aren't told what it is, or whether you gave one, so you aren't reminded of it either. A name that's still connected is taken.

Nobody can flood you out of a round, so long as you read at 100 KB a second or more. If you fall far behind during one, you miss only news of who came, left or chose a partner.

A choice of partner outlasts your connection too, during a round or between rounds. While your partner is away you're drawn with the rest, and either of you can end it with `/partner`.

A round doesn't wait for you while you're away, so it may be over when you return. If you join after the time is up, you watch. A full table keeps no room for anyone who is away.

## Matches

Between rounds, `/match` proposes a match and makes you ready. Whoever plays in the next round is in it, and everyone else watches until it ends. The proposal lapses if you leave first.

Players who have chosen each other by then stay together, and any later `/partner` takes effect after the match. The rest rotate: in each turn of the schedule, each partners each of the others once, and is alone once if their number is odd. Plain `/match` plays the fewest whole turns that make at least five rounds, and `/match N` plays 1 to 99 rounds. If you miss a round, the scheduled pairs that are there still sit together, and the rest are drawn.

Match points start at zero, and go on the running scores too. After each reveal, the standings replace the scores, as at the end of this match of four:

    === Match: after round 6 of 6 ===
    ann  8
    di   5  away
    bo   3
    cy   0
    ann wins the match with 8 points!

The most points win, if that's above zero, and a tie is shared. Your place and your points belong to your name, so you can leave and come back, or win while you're away.

Type `/ready` for each round. Once two minutes have passed since a reveal, the match ends early whenever no round is on and fewer than three of its players are ready. If that's so 30 seconds beforehand, everyone is warned.

## Limits to know about

A connection that dies silently, as when Wi-Fi drops, keeps its name until the server notices. Until then its player is told that the name is taken, which can last longer than a round.

On a very large tree, looking up a misspelling takes long enough for others to notice, so they can tell that someone has typed one. The server does nothing else meanwhile, so it can also make their answers late.

[NOTES.md](NOTES.md) has the limits on sizes, and the finer rules.

## What's proved, and what's only tested

A rule that's proved has been checked by Stet's prover for every possible input, while one that's tested has been tried on examples. `stet prove --thorough` checks the proofs, and `stet test --thorough --scripts` runs the tests.

The rules in the lists below are proved of the game's own steps, such as taking an answer or ending a round. The paragraph after each list says what's only tested. Four gaps apply to all of them:

- Reading what you type, and handing it to the right step, are only tested. So is noticing that your connection has dropped.
- The wording of what you're told is only tested, unless a rule says otherwise. That includes whether the branch, restriction, partner and seconds that you're told are the round's own.
- The clock and the timer are only tested. "In time" goes by when the server gets to your line, and a busy server may get to it late.
- The proofs don't rule out a crash or a slow reply.

### Secrecy
- While a round goes on, the others are told just what they would be if you had given no answer, whatever they type and whoever comes or goes.
- Once you've left your seat, whoever takes it under your name learns no more. What they're told while the round goes on, including the replies to their own answers and passes, doesn't depend on anything that you answered, passed or were asked.
- The text that's put together for you has only what's meant for you or for everyone.

Sending that text to the right connection is only tested, and so is what's left out when you're far behind. The length of a round isn't secret: one that goes on after the others are done shows that you aren't, and one that runs past its time shows that someone was asked a question. The argument is in [src/game/secrecy.stet](src/game/secrecy.stet).

### Spellings
- The search finds just the names that are closest to what you typed, counting their plurals and singulars. It allows one slip in a word of three to five letters, and two in a longer one.
- A thing is taken without a question exactly when it's the only one found in the branch, the round allows its name, and your spelling is sure. Sure means that you spelled the name, its plural or its singular right, or typed five or more letters with one slip from the name itself.
- Otherwise you're offered each allowed thing that was found, or refused if there's none.

Ignoring case, accents and punctuation is only tested. So are the list of plural endings, and that slips are counted as in the textbook edit distance.

### Answers
- A name is allowed exactly when its thing is in the branch and its letters meet the restriction. A round holds no other answers.
- A clear word that's given in time becomes your answer, an option's number picks that option, and a pass withdraws your answer.
- After the time is up, you can only pick a thing that you were offered, or pass, which leaves any earlier answer standing.
- Nobody's answer, pass or departure changes another seat, and no other command changes any. The reveal gives each seat its own answer.

Which characters count as the same letter is only tested.

### Points
- You earn points exactly when you and your partner named things with different first names, and some category holds both and no rival's answer. You then both get 3, 2 or 1, as described above.
- Each pair's printed verdict starts with their names and ends with those points.
- At the reveal, each connected player's score goes up by just what their seat earned. Scores change at no other time.

Which differences between two first names are ignored is only tested. So are the drawing of the family tree, and the scores of players who have left.

### Seats
- A round has one seat for each player who was ready, and none for one who wasn't.
- Outside a match, two of a round's players are partners if they're on record as having chosen each other.
- Of the rest, the draw leaves out whoever was alone longest ago. The record of that changes only when a round starts.

It's only tested that `/partner` records the right choice, that the draw is given the right record of who was alone, and that the player it leaves out is the round's odd one out.

### Leaving and returning
- You can join exactly when your name is valid, nobody connected has it, and the table has room.
- You get a seat back exactly when it has your name, apart from case, and its round is still on and the time isn't up.
- Leaving and coming back keep its answer or pass, and drop any question. The round then waits for you as for anyone else, and the others are told only that you're back.
- Joining changes nobody's choice of partner. Nor does leaving, unless it ends a round.
- Nobody has two seats, and no seat has two players. A round's seats, and the moment that its time is up, never change.

Which names are valid is only tested, and so is which choices of partner are forgotten, and when.

### Time
- The reveal waits until the time is up for any connected player who has neither answered nor passed, and 20 seconds longer for one who has a question open.
- It waits for nobody else, so not for a player who has left. It comes with the first command, departure or alarm that finds nobody to wait for.
- A round always has an alarm set, for at most 20 seconds after its time is up.
- While three players are ready, nobody can extend their countdown.

The reminders of how much time is left are only tested.

### A match's partners
- A match's players are those of its first round, and nobody else can be ready or play while it lasts. Its schedule and length never change.
- Two players who are due to be partners sit together if both are in the round. A chosen pair is due in every round.
- If nobody misses a round, then in each whole turn any two who rotate are partners exactly once. Each is alone once if their number is odd, and otherwise never.
- A plain `/match` has the fewest whole turns that make at least five rounds.

It's only tested that the match is given the right choices of partner, and that its schedule is random. The rules for proposals are only tested too. The argument about whole turns is in [src/full_rounds.stet](src/full_rounds.stet).

### A match's points
- Match points start at zero. They change only at a reveal, by just what your seat earned, even if you've left.
- The standings have each of the match's players once, with those points, highest first. A player is marked as away exactly if they aren't connected.
- The winners are exactly those with the most points, if that's above zero.

The order of players who are tied is only tested.

### A match's end
- Each reveal uses up a round, and the last one ends the match.
- When the match checks between rounds whether to end early, it ends exactly if two minutes have passed since the last reveal and fewer than three players are ready.
- An alarm is always set between rounds, for the countdown or for no later than the end of those two minutes.

It's only tested that every command, departure and alarm makes that check, that nothing else ends a match early, and that the warning comes when it should.

### Everything else
Everything else is only tested. That includes reading a tree, choosing a round's challenge and the limits in NOTES.md. The tests also have players who act at once, flood the table, read slowly or stop reading, and a table of 100 with a tree of the largest size. Any index, arithmetic or requirement that the compiler can't prove safe is checked as the server runs.
