# Close Cousins

A word game for three or more players, served over TCP. Each round announces a branch of a tree of categories and a letter restriction, and everyone names one thing in secret. Partners try to land near each other, and rivals try to land between them.

    vegetables  [cy + di]
    ├─ underground vegetables
    │  └─ roots  [ann + bo]
    │     ├─ beet  <- ann
    │     └─ rutabaga  <- bo
    ├─ greens
    │  └─ cabbage family
    │     └─ broccoli  <- cy
    └─ fruiting vegetables
       └─ nightshades
          └─ eggplant  <- di ("aubergine")

    ann + bo: siblings, alone in roots. 3 points each!
    cy + di: met in vegetables, but ann, bo got in too. No points.

A pair scores if the smallest category that holds both its things has no rival's thing in it. Each partner gets 3 points if both things are directly in that category, 2 if they're at most two levels down, and otherwise 1. Partners who name the same thing get nothing, even by different synonyms.

## Hosting

    stet build
    tmp/main --listen 127.0.0.1:9000

`--listen :9000` lets other machines in. There are no passwords or encryption, so host it on a network that you trust. `--seconds 45` changes a round's length from 90 seconds, and `--tree animals.txt` replaces the built-in foods with a tree of your own:

    # Indent each line under its category. Commas separate synonyms.
    animals
      cats
        lion
        puma, cougar, panther
        leopard, panther
      birds
        crow
        budgerigar, budgie

A line with nothing under it is a thing. [src/foods.txt](src/foods.txt) is a larger example.

## Playing

Connect with any line-by-line client, as in `nc 127.0.0.1 9000`, and give a name.

| Type | To |
|-|-|
| `/ready` | play in the next round |
| a thing's name | give your answer, or change it |
| a number | say what you meant, when the server asks |
| `/pass` | give no answer |
| `/partner NAME` | choose a partner, who has to choose you too |
| `/partner` | go back to having a partner drawn for each round |
| `/tree`, `/tree CATEGORY` | see the categories and what's in them |
| `/who`, `/help`, `/quit` | see the scores, see the rules, or leave |

## What's proved, and what's tested

Proved:
- A player earns points exactly when they and their partner named different things, and some category holds both and no rival's answer. The category that's worked out for a pair is the smallest that holds both. Whether that's 1, 2 or 3 points, and adding them to the scores, are only tested.
- Unless it ends the round, your answer or pass causes just a reply that's addressed to you alone, and any reminder of the time that was due. Delivering the notices, and that nothing else gives an answer away before the reveal, are only tested.
- If the closest spellings include two things that the round allows, the server doesn't pick one. Finding the closest spellings is only tested.
- A round doesn't give up its answers while someone has time left to answer or to say what they meant, and always does if asked 20 seconds after its time is up. The timer that asks is only tested.
- Every answer that a round holds is in its branch, and has passed its letter check. That check itself is only tested.
- Drawing partners loses nobody and seats nobody twice. That chosen partners sit together is only tested.

Everything else is only tested, including reading a tree, choosing a round's challenge, the drawings, players who act at once or stop reading, and a table of 100 with a tree of the largest size.
