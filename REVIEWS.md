# Reviews

## 2027-01-08, of commit 9ffa7c6

Everything here was seen on the built server, over loopback sockets.

### What I tried
- 60 matches of 3 to 9 players (350 rounds) against a separate model, with synonyms, slips, questions, passes and 2,638 returns. Seats, the moment of each reveal, the drawn answers, points, schedules and winners all agreed, and a watcher heard nothing early.
- 600 instant returns after `/quit`, a close or a reset, a return after the time was up, a line cut short by a drop, a shutdown during a round, and a match's warning and early end in real time.
- Odd names, numbers and long lines, and trees in 13 languages.
- A 1 MiB tree with 100 players, a reveal of 880 KB, and one client flooding the server with misspellings or `/tree`, which delayed the others by about 0.1 s at most.

### Bugs

**1. A watcher can throw a connected player out of a round, and then take her seat.**

- Input: the built-in tree, in a round of foods where the name must have the letter R. Ann answers crab, and her partner bo answers lobster. Ann stays connected, and her client reads without stopping at 1 MB a second, as over an 8 Mbit link. A stranger joins under a name of 20 letters, and sends the two lines `/partner ann` and `/partner` over and over, as fast as he can, while reading his own replies. When he sees "ann left.", he joins as ann and types `/pass`. Cy answers carrot.
- Right answer: ann keeps her connection and her seat, and she and bo get 3 points each. README.md puts a seat at risk only "while you're away", and says that a name that's still connected is taken. Ann neither left nor stopped reading. NOTES.md does drop a client that falls 1 MiB behind, but here another player decides that she does.
- What happened: ann got an endless run of "… wants to be your partner", and was disconnected after 3 to 4 seconds (10 seconds at 1 Mbit). The others saw only "ann left." and "ann is back in the round." The verdict was "ann + bo: no answer from ann. No points."
- It happened in all 7 runs at those two speeds. It didn't with a client that read at full loopback speed, nor within 11 seconds at 8 Mbit when the stranger's name had 3 letters.

**2. In a Hebrew tree, a letter at the end of a word escapes the restriction.** This is minor. Hebrew writes five letters differently at the end of a word, as Greek does sigma.

- Input: a tree whose root אוכל has two categories, פירות (לימון, תפוח, אגס, בננה) and ירקות (גזר, כרוב, נענע, בצל). Pass until a round says "The name must not have the letter נ", and answer לימון.
- Right answer: it's refused, by rule 5 of NOTES.md, since its last letter is that letter, nun, in its final form ן.
- What happened: "Your answer is לימון". בננה was refused, as it should be.

### For the owner to decide
README.md or NOTES.md names or allows each of these, so I don't count them as bugs. Each can hurt a player.

- **A rival can read an absent player's answer and use it.** This goes further than the open question in NOTES.md. Ann answers crab and drops, and bo answers lobster. Cy joins as ann on a second connection and types "fries", and on his own types "crebs", so that both are asked. After the time is up, his `/pass` as ann is told "Your earlier answer stands: crab". He then picks crab as his own answer, and ann and bo lose their 3 points.
- **A connection that dies silently keeps its player out.** While the old socket is open, the player is told "That name is taken." Keepalive first probes after about 80 idle seconds, and a round has 90, so someone whose Wi-Fi drops will seldom be back in time. I held the old socket open to try this, and didn't cut a real link.
- **Coming back ends a chosen partnership, and nobody is told.** Ann and bo choose each other, and ann drops and returns. They're partners for the rest of that round, and are drawn from then on. Bo's `/partner ann` gets "You've chosen ann already.", and ann isn't asked.
- **On the largest tree, an answer that's sent in time can be lost.** With 100 players on a 1 MiB tree, 97 misspellings at once kept the table busy for about 4 seconds. An exact name that was sent just after them, 1.9 seconds before the time was up, missed the reveal. With 20 misspellings it was taken.
- **A thing that's listed twice with its names in another order counts as two.** With "eggplant, aubergine" in one place and "aubergine, eggplant" in another, partners who both typed "eggplant" and picked one each got 2 points. README.md allows that, but rule 3 of NOTES.md reads as if it didn't.
- **A question that's too large disconnects its player without a word.** I gave 26,402 things one synonym, 31 levels down under names of nearly 100 bytes. Typing it took that connection past its memory limit. The others played on. The limits allow such a tree, but I doubt that a host would write one.
- Already settled, and as described: watchers can fill the table and keep a seated player from coming back, and the last to answer can't undo "batter" becoming butter.

## 2027-01-08, second review, of commit c6937ac

The code is the same as in the review above, so I looked elsewhere and didn't retry its findings. Everything here was seen on the built server, over loopback sockets.

### What I tried
- 400 random trees against a separate model, with repeated names, synonyms, mixed indentation, comments, CRLF and byte-order marks. They agreed on which trees start, on `/tree`, on which challenges may be drawn, on the reading of 138,912 words (31,982 of them questions), and on the points and the whole drawing in 2,984 rounds.
- The built-in tree with real foods that it lacks, and its branches for tables of 3 to 30. Trees of numbers, and the restrictions in nine languages.
- A tree through a link or a pipe, one that's empty, cut inside a character or in UTF-16, a second server on the same port, and a restart.
- Lines around 512 bytes that arrive in pieces, half a line while news arrives, a half-closed connection, telnet's opening bytes, and names and lines that look like HTTP.
- Rounds of 1, 15 and 16 seconds, and a server that was suspended past the end of a round's time, with a question open.
- 18,000 rounds, 18,000 visitors and 180,000 commands on one server, whose memory stayed at 3 to 4 MB.

### Bugs

**1. Partners score with the same thing, if its two listings differ by an invisible character or by the shape of an apostrophe.** This is minor. It needs a host who lists a thing twice, as when pasting from two sources.

- Input: this tree, whose second shepherd’s pie has a curly apostrophe (U+2019). Pass until a round of foods says "The name must have the letter P". Partners ann and bo both type `shepherd's pie`, and are asked. Ann picks 1 and bo picks 2. Cy answers pear.

      foods
        dinners
          pies
            shepherd's pie
            quiche
          bakes
            shepherd’s pie
            lasagne
        fruits
          apple
          pear
          plum

- Right answer: "the very same thing! No points.", by SPEC.md and rule 3 of NOTES.md. The first names match letter for letter, as README.md asks. With both in one category, the server itself refuses the tree for having "something of that name" already.
- What happened: "close cousins, alone in dinners. 2 points each!"
- The same happened with two straight apostrophes, when the second listing had a zero-width space (U+200B) at its end or a soft hyphen (U+00AD) inside it. The host can't see those. With two identical listings, the pair rightly got nothing.

### For the owner to decide
README.md or NOTES.md names or allows each of these, or you could fairly want it, so I don't count them as bugs.

- **A short drop between a match's rounds costs a whole round.** In a match of four, ann and bo have chosen each other, and everyone but ann is ready. The countdown has just said 20 seconds. Ann drops, and the round starts at once without her. She's back 0.05 s later and can only watch, and bo is on his own. This is TICKET.md's complaint, a moment earlier.
- **In a match of three, whoever leads can end it and win.** Cy and bo scored in round 1 of 6, and cy quit. The others were both ready. Two minutes later cy and bo shared the match, and ann had never had a partner.
- **A passer-by can commit the table to 99 rounds.** Three players are ready for an ordinary round. A fourth types `/match 99`, which starts it at once, and quits. Nobody was asked, and newcomers can only watch. The way out is for fewer than three to be ready two minutes after a reveal.
- **On a large tree, a watcher can tell when someone misspells an answer.** With 79,185 things, a watcher who kept sending a command saw one reply take 8 to 10 ms for each of 30 answers with a slip. With an exact answer or none, no reply took 1 ms. It doesn't show who or what, but rule 1 says that only the moment of the reveal shows anything.
- **Danish æ counts as an A and an E.** "blåbær" is taken when the name must have the letter E. That suits French œ, but in Danish æ is a letter of its own. NOTES.md mentions only accents and ß.
- **"ice cream" and "ice-cream" are one spelling, but two things.** With each in its own category, partners who picked one each got 2 points. So did partners who named "tomato" and "tomatoes".
- **In a tree of numbers, a reply to a question can be misread.** While a question is open, "2" picks option 2, though 2 is a thing too. And "1.", as the list prints it, becomes the thing 1 and not option 1. The reply says what was taken, but that's too late for the last to answer.
