# Close Cousins

A word game for three or more players, served over TCP. Each round announces a branch of a tree of categories and a letter restriction, and everyone names one thing in secret. Partners try to land near each other, and rivals try to land between them.

    vegetables  [cy + di]
    ├─ underground vegetables
    │  └─ roots  [ann + bo]
    │     ├─ beet  <- ann
    │     └─ rutabaga  <- bo
    ├─ greens
    │  └─ cabbage family
    │     └─ broccoli  <- cy
    └─ fruiting vegetables
       └─ nightshades
          └─ eggplant  <- di ("aubergine")

    ann + bo: siblings, alone in roots. 3 points each!
    cy + di: met in vegetables, but ann, bo got in too. No points.

A pair scores if the smallest category that holds both its things has no rival's thing in it. Each partner gets 3 points if both things are directly in that category, 2 if they're at most two levels down, and otherwise 1. Partners who name the same thing get nothing, even by different synonyms.

For partners, two things are the same if their first names match letter for letter, apart from case and from how Unicode composes a letter. So a tomato under fruits is the same as one under vegetables, but pâte isn't pâté, and a shared synonym doesn't make two things the same. A player who types a name that's in several places in the branch is asked which they mean. Their answer is drawn there, and gets in their rivals' way there.

## Hosting

    stet build
    tmp/main --listen 127.0.0.1:9000

`--listen :9000` lets other machines in. There are no passwords or encryption, so host it on a network that you trust. `--seconds 45` changes a round's length from 90 seconds, and `--tree animals.txt` replaces the built-in foods with a tree of your own:

    # Indent each line under its category. Commas separate synonyms.
    animals
      cats
        lion
        puma, cougar, panther
        leopard, panther
      birds
        crow
        budgerigar, budgie

A line with nothing under it is a thing. [src/foods.txt](src/foods.txt) is a larger example.

Give different things different first names, such as "orange fruit" and "orange paint", or partners who name one each will get nothing. Names that differ only by an accent or a period, such as "dưa" and "dừa" or "1.5" and "15", are one spelling. They can't be first names in one category, and the server won't start if they are.

## Playing

Connect with any line-by-line client, as in `nc 127.0.0.1 9000`, and give a name.

| Type | To |
|-|-|
| `/ready` | play in the next round |
| `/match`, `/match N` | propose a match, of N rounds if you like |
| `/match`, during a match | see the standings |
| a thing's name | give your answer, or change it |
| a number | say what you meant, when the server asks |
| `/pass` | give no answer, or once the time is up, drop a question and keep any earlier answer |
| `/partner NAME` | choose a partner, who has to choose you too |
| `/partner` | go back to having a partner drawn for each round |
| `/tree`, `/tree CATEGORY` | see the categories and what's in them |
| `/who`, `/help`, `/quit` | see the scores, see the rules, or leave |

## Coming back

If your connection drops or you type `/quit` during a round, join again under the same name, in any case, before the time is up. You get your seat and your partner back, as often as it takes, and are caught up in private:

    ann is back in the round.

    === Round 1: ann + bo  vs  cy ===
    The branch is fruits: citrus, berries.
    Name one thing in it. The name must not have the letter E.
    /tree shows what's there. You have 61 seconds.
    Your partner is bo. Get close, but don't name the same thing.

An answer or a pass from before you left stands until you change it, and a question that was open is dropped. If you had neither answered nor passed, the round waits for you again.

There are no passwords, so the name alone gets the seat. While you're away, anyone who gives your name plays as you, and can change your answer. A name that's still connected is taken.

A round doesn't wait for you while you're away, so it may be over when you return. If you join after the time is up, you watch. A full table keeps no room for anyone who is away.

## Matches

Between rounds, `/match` proposes a match and makes you ready. Whoever plays in the next round is in it, and everyone else watches until it ends. The proposal lapses if you leave first.

Players who have chosen each other by then stay together, and any later `/partner` takes effect after the match. The rest rotate: in each turn of the schedule, each partners each of the others once, and is alone once if their number is odd. Plain `/match` plays the fewest whole turns that make at least five rounds, and `/match N` plays 1 to 99 rounds. If you miss a round, the scheduled pairs that are there still sit together, and the rest are drawn.

Match points start at zero, and go on the running scores too. After each reveal, the standings replace the scores:

    === Match: after round 6 of 6 ===
    ann  8
    di   5  away
    bo   3
    cy   0
    ann wins the match with 8 points!

The most points win, if that's above zero, and a tie is shared. Your place and your points belong to your name, so you can leave and come back, or win while you're away.

Type `/ready` for each round. Once two minutes have passed since a reveal, the match ends early whenever no round is on and fewer than three of its players are ready. If that's so 30 seconds beforehand, everyone is warned.

## What's proved, and what's tested

Each item says what's proved, and then where the proof stops. The proofs are about calls that finish, so they don't rule out a crash, and they say nothing of how long a reply takes.

- **Secrecy.** For as long as a round goes on, the game tells the others just what it would if you had given no answer, whatever they type and whoever comes or goes ([src/secrecy.stet](src/secrecy.stet)). Whoever takes your seat back under your name counts as you: catching up tells them nothing of your answer, but they get your replies from then on. When a round ends does depend on you: a round that goes on after the others are done shows that you aren't, and one that runs past its time shows that someone was asked a question. The text that's put together for a player has the notices for them or for everyone, and no others. Carrying that text to the right connection is only tested.
- **Spellings.** The search finds every name in the tree that ties for closest to what you typed, counting slips from its plural and singular too, and no other. A thing is taken without a question exactly when it's the only thing found in the branch, and by a name that the round allows and that's sure: you spelled it, its plural or its singular right, or typed five or more letters with one slip from the name itself. So nothing is picked for you while another thing in the branch is as near. Otherwise you're offered each allowed thing that was found, or refused if there's none. Ignoring case, accents and punctuation, the list of plural endings, that slips are counted as in the textbook edit distance, and the question's wording are only tested.
- **Answers.** A name is allowed exactly when it's of a thing in the branch and its letters meet the restriction, and a round holds no other answers. A clear word that's typed in time becomes your answer, and an option's number picks that option. After the time is up, you can only take a thing that you were offered, or pass on your question, which leaves any earlier answer standing. A pass before that withdraws your answer. Nobody's answer, pass or departure changes another seat, and the reveal gives each seat its own answer. Telling answers from commands, handing a number or a pass to your seat, and the reply's words are only tested.
- **Points.** You earn points exactly when you and your partner named things with different first names, and some category holds both and no rival's answer. Then you both get 3, 2 or 1, as described above. Each pair's printed verdict starts with its names and ends with those points. At the reveal, the score of each player at the table goes up by just what the seat with their name earned, and scores change at no other time. That first names are compared apart from case and composition, the rest of a verdict's words, the drawing, the printed scoreboard and the scores of players who have left are only tested.
- **Seats.** A round has one seat for each player who was ready, and none for one who wasn't. In the draw, two players who want each other sit together, and if some players have no partner, any odd one out is the one of them who was alone longest ago. The record of who was alone changes only when a round starts. That the draw gets the right record and wishes, that an ordinary round's seats follow the draw, and that you're told the right partner are only tested.
- **Coming back.** You can join exactly when your name is valid, nobody connected has it and the table has room. If a round is on, its time isn't up and a seat has your name, apart from case, you get that seat, and otherwise none. Its answer or pass is as you left it, with no question open, and the round waits for you as for anyone else. Nobody has two seats, no seat has two players, and a round's seats and the moment that its time is up never change. The others are told only that you're back. The words that catch you up, including the seconds and your partner's name, are only tested, as is reading the clock when you join.
- **Time.** A round's answers aren't revealed while someone has time left to answer or to say what they meant. Once nobody has, they're revealed at the end of the command, departure or alarm that finds it so. A round never waits for a player who has left, and always has an alarm that's due at most 20 seconds after its time is up. While three players are ready, their countdown isn't extended. The timer that rings the alarms is only tested.
- **A match's partners.** A match's players are those of its first round, nobody else can be ready or play while it lasts, and its schedule and length never change. Every pair that's due in a round, and is in it, sits together. A chosen pair is due in every round. If nobody misses a round, then in each whole turn any two who rotate sit together exactly once, and each is alone exactly once if their number is odd, and otherwise never ([src/full_rounds.stet](src/full_rounds.stet)). A plain match has the fewest whole turns that make five rounds. That the match is given the right choices of partner, that the schedule is random, and the rules for proposals are only tested.
- **A match's points.** They start at zero, and change only at a reveal, by just what the seat with your name earned, even if you've left. The standings have each of the match's players once, with those points, highest first, and away exactly if they aren't connected. The winners are exactly those with the most, if that's above zero. The order of a tie, and putting the standings and the winners into words, are only tested.
- **A match's end.** Each reveal uses up a round, and the last one ends the match. Between rounds there's always an alarm, for the countdown or at most two minutes after the reveal, and only another reveal puts those two minutes off. The check between rounds ends the match exactly when they're up and fewer than three are ready. That every command, departure and alarm makes that check, that nothing else ends a match early, and the warning are only tested.

Everything else is only tested, including reading a tree, choosing a round's challenge, the limits in NOTES.md, players who act at once or stop reading, and a table of 100 with a tree of the largest size. Indexes, arithmetic and plain `require` lines that the compiler can't prove safe are checked at run time.
