// These tests run the real main on a simulated network and clock.
import tasks
import server/scenarios { checkpoint, close, send_sigterm, wait, write_bytes }
import ./samples { syllables_outline }

const greeting = "Welcome to Close Cousins.\nWhat's your name?\n"

fn with_server(scenario: fn()) {
  scenarios.run(main, settings: ["--listen", "127.0.0.1:8090"], scenario)
}

fn with_small_tree(scenario: fn()) {
  scenarios.run(
    main,
    settings: ["--listen", "127.0.0.1:8090", "--tree", "tree.txt", "--seconds", "60"],
    files: [("tree.txt", syllables_outline)],
    scenario,
  )
}

// Sends a line on the named connection, and returns all that has arrived since the last call.
fn say(connection: Str, line: Str) -> Text {
  write_bytes(connection, "{line}\n", 200ms).bytes().utf8_lossy()
}

fn hear(connection: Str) -> Text { write_bytes(connection, "", 200ms).bytes().utf8_lossy() }

// Connects each player under their own name, and discards the greetings.
fn join_all(names: [Str]) {
  for name in names { _ = say(name, name) }
  for name in names { _ = hear(name) }
}

fn start_round(names: [Str]) {
  for name in names { _ = say(name, "/ready") }
  for name in names { _ = hear(name) }
}

test "players see each other come and go" with scenarios {
  with_server(() => {
    expect say("ann", "ann\r").starts_with("{greeting}ann joined.\n")
    join_all(["bo", "cy"])
    expect hear("ann") == "bo joined.\ncy joined.\n"
    expect write_bytes("bo", "/quit\n", 1s).is_closed()
    close("cy")
    expect hear("ann") == "bo left.\ncy left.\n"
  })
}

test "a name that is taken or could pass for a message is asked for again" with scenarios {
  with_server(() => {
    join_all(["ann"])
    expect say("other", "ANN") == "{greeting}That name is taken.\nWhat's your name?\n"
    for name in ["bo left.", "\u{1b}[2J", "x".repeat(21)] {
      expect say("other", name).starts_with("A name is one word")
    }

    expect say("other", "").ends_with("Goodbye.\n")
    expect hear("ann") == ""
  })
}

test "only one of several clients gets a name that they all ask for at once" with scenarios {
  with_server(() => {
    replies = simulate(only: [], () => tasks.map_index(3, i => say("client-{i}", "ann")))
    expect replies.count(reply => reply.contains("ann joined.")) == 1
    expect replies.count(reply => reply.contains("That name is taken.")) == 2
  })
}

test "a bad line doesn't cost a player their place" with scenarios {
  with_server(() => {
    join_all(["ann"])
    expect say("ann", "/dance") == "That isn't a command. /help lists them.\n"
    expect say("ann", "x".repeat(2000)) == "That line is too long.\n"
    expect write_bytes("ann", [0xff, '\n'], 1s).bytes() == "That line isn't UTF-8 text.\n"
    expect say("ann", "/who").contains("ann")
  })
}

test "a line may have 512 bytes" with scenarios {
  with_server(() => {
    join_all(["ann"])
    expect say("ann", "/who".pad_end(512)) == "ann  0\n"
    expect say("ann", "/who".pad_end(513)) == "That line is too long.\n"
  })
}

test "a client has a minute to give a name, and can then stay quiet for good" with scenarios {
  with_server(() => {
    join_all(["ann"])
    expect hear("shy") == greeting
    wait(58s)
    expect hear("shy") == ""
    wait(3s)
    expect hear("shy") == "You took too long. Goodbye.\n"
    wait(2h)
    expect say("ann", "/who") == "ann  0\n"
  })
}

test "a round lasts 90 seconds unless the host says otherwise" with scenarios {
  with_server(() => {
    join_all(["ann", "bo", "cy"])
    start_round(["ann", "bo", "cy"])
    wait(88s)
    expect hear("ann") == "15 seconds left.\n"
    wait(2s)
    expect hear("ann").contains("The family tree")
  })
}

test "a shutdown doesn't wait for an idle player" with scenarios {
  with_server(() => {
    join_all(["ann"])
    since = checkpoint()
    send_sigterm()
    expect since.exit_codes() == [0]
    expect checkpoint().at - since.at < 1000
  })
}

test "a player can look through the built-in tree" with scenarios {
  with_server(() => {
    join_all(["ann"])
    expect say("ann", "/tree").starts_with("foods\n├─ fruits\n│  ├─ citrus: lemon, lime")
    expect say("ann", "/tree Pip Fruits") == "pip fruits: apple, pear, quince, medlar, loquat\n"
    expect say("ann", "/tree apple") == "There's no such category.\n"
  })
}

test "the host can supply a tree" with scenarios {
  with_small_tree(() => {
    join_all(["ann"])
    expect say("ann", "/tree aab") == "aab: ab3/aaab, ab4\n"
  })
}

test "an ambiguous spelling goes back to its author alone, before the reveal" with scenarios {
  with_small_tree(() => {
    join_all(["ann", "bo", "cy"])
    start_round(["ann", "bo", "cy"])
    expect say("bo", "ab01") == "Your answer is ab1 (\"ab01\"), in abab > abb.\n"
    expect say("cy", "/pass") == "You passed.\n"
    expect say("ann", "aaab") == """
      Did you mean:
        1. ab2 ("aaab"), in abab > abb
        2. ab3 ("aaab"), in abab > aab
      Type its number, or another answer. Only you can see this.

      """
    expect say("bo", "/who") == "ann  0  playing\nbo   0  playing\ncy   0  playing\n"

    _ = say("ann", "2")
    expect hear("bo").contains("ab3  <- ann")
  })
}

test "a question after an answer looks like silence, until the time is up" with scenarios {
  lines = each("", "aaab", "ab1\naaab", "/pass\naaab")
  with_small_tree(() => {
    join_all(["ann", "bo", "cy"])
    start_round(["ann", "bo", "cy"])
    _ = say("ann", lines)
    _ = say("cy", "ab4")
    expect say("bo", "/pass") == "You passed.\n"
    wait(55s)
    expect hear("bo") == "15 seconds left.\n"
    expect say("bo", "/who") == "ann  0  playing\nbo   0  playing\ncy   0  playing\n"
  })
}

test "a round ends on time when nobody types anything" with scenarios {
  with_small_tree(() => {
    join_all(["ann", "bo", "cy"])
    for _ in 0..2 {
      start_round(["ann", "bo", "cy"])
      wait(58s)
      expect not hear("ann").contains("The family tree")
      wait(2s)
      expect hear("ann").contains("The family tree")
    }
  })
}

test "players who answer at once get one reveal, with every answer" with scenarios {
  with_small_tree(() => {
    names: List<Str> = ["ann", "bo", "cy", "di"]
    join_all(names)
    start_round(names)
    heard = simulate(only: [], () => tasks.map_index(4, i => say(names[i], "ab{i + 1}")))
    for index, name in names {
      everything = heard[index] + hear(name)
      expect everything.count("The family tree") == 1 and everything.count("<-") == 4
    }
  })
}

test "questions, answers and a departure at once reach only their own players" with scenarios {
  with_small_tree(() => {
    names: List<Str> = ["ann", "bo", "cy", "di"]
    join_all(names)
    start_round(names)
    join_all(["ed"])
    lines: List<Str> = ["aaab", "ab1", "ab4", "/quit"]
    heard = simulate(only: [], () => tasks.map_index(4, i => say(names[i], lines[i])))
    expect heard.map(text => text.contains("Did you mean")) == [true, false, false, false]
    expect heard.map(text => text.contains("ab1")) == [false, true, false, false]
    expect heard.map(text => text.contains("ab4")) == [false, false, true, false]
    expect hear("ed") == "di left.\n"

    close("ann")
    expect hear("ed").starts_with("ann left.\n\n=== The family tree ===")
  })
}

test "a question that is never answered holds up the reveal for 20 seconds" with scenarios {
  with_small_tree(() => {
    join_all(["ann", "bo", "cy"])
    start_round(["ann", "bo", "cy"])
    _ = say("ann", "aaab")
    wait(77s)
    expect hear("bo") == """
      15 seconds left.
      Time is up. Anyone who was asked what they meant has 20 seconds to say.

      """
    expect say("bo", "ab1\n/pass") == "Time is up.\nTime is up.\n"
    expect say("ann", "ab1").ends_with("You can only type one of the numbers, or /pass.\n")
    wait(2800ms)
    expect hear("bo").contains("=== The family tree ===\nabab\n\n")
  })
}

test "players who pass at once in overtime each keep their own answer" with scenarios {
  with_small_tree(() => {
    names: List<Str> = ["ann", "bo", "cy"]
    join_all(names)
    start_round(names)
    for index, name in names { _ = say(name, "ab{index + 1}\naaab") }
    wait(60s)
    heard = simulate(only: [], () => tasks.map_index(3, i => say(names[i], "/pass")))
    for index, name in names {
      everything = heard[index] + hear(name)
      expect everything.count("stands") == 1 and everything.contains("stands: ab{index + 1},")
      expect everything.contains("ab{index + 1}  <- {name}")
    }
  })
}

test "a round starts without a player who isn't ready, who then watches" with scenarios {
  with_small_tree(() => {
    join_all(["ann", "bo", "cy", "di"])
    start_round(["ann", "bo", "cy"])
    expect hear("di").ends_with("The round starts in 20 seconds. Type /ready to be in it.\n")
    wait(20s)
    expect hear("di").contains("=== Round 1")
    expect say("di", "ab1").starts_with("You aren't in a round.")
    expect say("di", "/ready") == "Wait for this round to end.\n"
  })
}

test "a countdown stops if too few players are left" with scenarios {
  with_small_tree(() => {
    join_all(["ann", "bo", "cy", "di"])
    start_round(["ann", "bo", "cy"])
    close("cy")
    wait(30s)
    expect hear("ann") == "cy left.\nToo few players are ready now.\n"
  })
}

test "a player who stops reading delays nobody, and is dropped after a minute" with scenarios {
  with_small_tree(() => {
    pest = "𠀀".repeat(20)
    join_all(["ann", pest, "deaf"])
    start_round(["ann", pest, "deaf"])

    // This sends the deaf player more than their socket and their outbox hold. It begins halfway
    // through the round, so that the listener's write timeout doesn't drop them first.
    wait(30s)
    for _ in 0..14 { _ = say(pest, "/partner deaf\n/partner\n".repeat(500)) }
    wait(30s)
    heard = hear("ann")
    expect heard.contains("The family tree") and not heard.contains("deaf left.")
    wait(30s)
    expect hear("ann") == "deaf left.\n"
  })
}

test "a watcher who falls 1 MiB behind is dropped" with scenarios {
  with_small_tree(() => {
    join_all(["deaf"])
    _ = tasks.map_index(20, number => {
      name = "𠀀".repeat(18) + "{number}"
      for _ in 0..200 {
        _ = say(name, "{name}\n/match\n/quit")
        close(name)
      }
    })

    expect hear("deaf").ends_with("You fell too far behind.\n")
  })
}

test "a player who leaves their output unread for a minute is dropped" with scenarios {
  with_server(() => {
    join_all(["ann", "deaf"])

    // This fills the deaf player's socket, but not their outbox.
    for _ in 0..4 { _ = say("ann", "/partner deaf\n/partner\n".repeat(500)) }
    wait(55s)
    expect not hear("ann").contains("deaf left.")
    wait(6s)
    expect hear("ann") == "deaf left.\n"
  })
}

test "a match ends early without a silent player, and then a watcher can play" with scenarios {
  with_small_tree(() => {
    join_all(["ann", "bo", "cy"])
    _ = say("ann", "/match 3")
    start_round(["bo", "cy"])
    join_all(["ed"])
    for name in ["cy", "bo", "ann"] { _ = say(name, "/pass") }
    start_round(["ann", "bo"])
    _ = hear("ed")
    wait(88s)
    expect hear("ed") == ""
    wait(1s)
    expect hear("ed").starts_with("The match ends early in 30 seconds")
    wait(28s)
    expect hear("ed") == ""
    wait(2s)
    expect hear("ed") == """
      The match ended early, after 1 of 3 rounds.
      === Match: after round 1 of 3 ===
      ann  0
      bo   0
      cy   0
      Nobody scored, so nobody wins the match.
      Type /ready for the next round.

      """
    expect say("ed", "/ready")
      == "ed is ready.\nThe round starts in 20 seconds. Type /ready to be in it.\n"
  })
}

test "players who propose at once get one match, and one result" with scenarios {
  with_small_tree(() => {
    names: List<Str> = ["ann", "bo", "cy"]
    join_all(names)
    replies = simulate(only: [], () => tasks.map_index(3, i => say(names[i], "/match 1")))
    expect replies.count(reply => reply.contains("has proposed a match already.")) == 2
    start_round(names)
    heard = simulate(only: [], () => tasks.map_index(3, i => say(names[i], "/pass")))
    for index, name in names {
      expect (heard[index] + hear(name)).count("Nobody scored, so nobody wins the match.") == 1
    }
  })
}

test "a player who drops or quits gets their seat back, and only they are caught up"
    with scenarios {
  has_quit = each(false, true)
  with_small_tree(() => {
    join_all(["ann", "bo", "cy"])
    _ = say("ann", "/partner bo")
    _ = say("bo", "/partner ann")
    start_round(["ann", "bo", "cy"])
    if has_quit { _ = say("ann", "/quit") } else { close("ann") }
    wait(28500ms)
    caught_up = say("again", "Ann")
    expect caught_up.starts_with("{greeting}Ann is back in the round.\n\n=== Round 1: ")
    expect caught_up.contains("You have 31 seconds.")
    expect caught_up.ends_with("Your partner is bo. Get close, but don't name the same thing.\n")
    expect hear("bo") == "ann left.\nAnn is back in the round.\n"

    _ = say("bo", "ab1")
    _ = say("cy", "/pass")
    wait(28s)
    expect say("again", "ab2").contains("ab2  <- ann")
  })
}

test "of several clients that come back for one seat at once, just one gets it" with scenarios {
  with_small_tree(() => {
    join_all(["ann", "bo", "cy"])
    start_round(["ann", "bo", "cy"])
    for name in ["ann", "bo"] { _ = say(name, "/quit") }
    names: List<Str> = ["ann", "Ann", "bo", "BO"]
    replies = simulate(only: [], () => tasks.map_index(4, i => say("client-{i}", names[i])))
    for rivals in replies.chunks(2) {
      expect rivals.count(reply => reply.contains("=== Round 1")) == 1
      expect rivals.count(reply => reply.contains("That name is taken.")) == 1
    }

    expect say("cy", "/who").count("playing") == 3
  })
}

test "a return and the last answer at once give either a seat or a reveal" with scenarios {
  with_small_tree(() => {
    join_all(["ann", "bo", "cy"])
    start_round(["ann", "bo", "cy"])
    _ = say("ann", "/quit")
    _ = say("cy", "/pass")
    lines: List<(Str, Str)> = [("bo", "ab1"), ("again", "ann")]
    _ = simulate(only: [], () => tasks.map(lines, ((client, line)) => say(client, line)))
    heard = hear("cy")
    expect heard == "ann is back in the round.\n"
      or (heard.starts_with("\n=== The family tree ===") and heard.ends_with("ann joined.\n"))
  })
}

test "a player who falls behind a stranger's flood keeps her seat, and gets the reveal"
    with scenarios {
  with_small_tree(() => {
    join_all(["ann", "bo", "cy"])
    _ = say("ann", "/partner bo")
    _ = say("bo", "/partner ann")
    start_round(["ann", "bo", "cy"])
    _ = say("ann", "ab1")
    _ = say("bo", "ab2")

    // In a few seconds, this sends ann more than her socket and her outbox hold.
    pest = "𠀀".repeat(20)
    join_all([pest])
    for _ in 0..14 { _ = say(pest, "/partner ann\n/partner\n".repeat(500)) }
    wait(45s)
    expect say("ann", "/who").ends_with(" 0\n")
    expect say("thief", "ann").contains("That name is taken.")
    expect not say("cy", "ab3").contains("ann left.")
    expect hear("ann").contains("siblings, alone in abb. 3 points each!")
  })
}
