import ../samples { at, pantry }
import ../steps { SlowStep, Who, some_names }
import ../tree_file

// Proposals

test "a bad length is refused, and changes nothing" {
  var game = table_of(3)
  line = each(
    "/match 0",
    "/match 100",
    "/match two",
    "/match -1",
    "/match 2 3",
    "/match {"9".repeat(30)}",
  )
  expect game.say("ann", line) == [tell("ann", "A match has 1 to 99 rounds, as in /match 4")]
  expect game.mode is :ordinary and game.ready_count() == 0
}

test "a length may have leading zeros, and a bad one is refused as such during a match" {
  var game = table_of(3)
  game.say("ann", "/match 007")
  expect game.all_say("/ready").has("Match round 1 of 7.")
  expect game.say("ann", "/match 0") == [tell("ann", "A match has 1 to 99 rounds, as in /match 4")]
  expect game.say("ann", "/match 2") == [tell("ann", "A match is under way already.")]
}

test "a proposal lapses when its author leaves, and a second one is refused" {
  var game = table_of(5)
  expect game.say("ann", "/match 4")
    .has(tell_all("ann proposes a match of 4 rounds, for whoever plays in the next round."))
  expect game.say("bo", "/match 2") == [tell("bo", "ann has proposed a match already.")]
  expect game.ready_count() == 1
  expect game.leave("ed", at(0s)) == [tell_all("ed left.").as_news()]
  expect game.leave("ann", at(0s))
    == [tell_all("ann left.").as_news(), tell_all("ann's proposal of a match has lapsed.")]
  expect not game.all_say("/ready").any(line => line.contains("Match"))
  expect game.phase is :playing(_)
}

test "a match can be proposed during a countdown, but not during a round or a match" {
  var game = table_of(4)
  game.all_say("/ready")
  expect game.say("ann", each("/match", "/match 2")) == [tell("ann", "Wait for this round to end.")]
  game.all_say("/pass")
  for name in ["ann", "bo", "cy"] { game.say(name, "/ready") }
  expect game.say("ann", "/match 1", at(19s))
    == [tell_all("ann proposes a match of 1 round, for whoever plays in the next round.")]
  expect public_lines(game.advance(at(20s))).has("Match round 1 of 1.")
  expect game.say("di", "/match 2", at(20s)) == [tell("di", "A match is under way already.")]
}

test "a plain match has the fewest whole turns that make five rounds" {
  (players, rounds) = each((3, 6), (5, 5), (6, 5), (8, 7), (100, 99))
  names = List.filled_by(players, i => "p{i}")
  var game = game_of(names, pantry())
  game.say("p0", "/match")
  expect game.all_say("/ready").has("Match round 1 of {rounds}.")
}

test "a newcomer watches a match, and isn't waited for" {
  var game = table_of(3)
  game.say("ann", "/match 2")
  game.all_say("/ready")
  expect game.join("ed", at(0s))
    .has(tell("ed", "Type /help for the rules. A match is under way, and you can watch."))
  for line in ["/pass", "/ready", "/pass"] {
    expect game.say("ed", "/ready") == [tell("ed", "You aren't in this match. Wait for it to end.")]
    for name in ["ann", "bo", "cy"] { game.say(name, line) }
    expect (game.phase is :playing(_)) == (line == "/ready")
  }

  expect game.say("ed", "/ready") == [tell_all("ed is ready. A round needs 2 more.")]
}

// The schedule

test "four players meet in every pair twice, and then play an ordinary round" (seed: u8) {
  var game = table_of(4, seed)
  expect game.say("ann", "/match") == [
    tell_all("ann proposes a match, for whoever plays in the next round."),
    tell_all("ann is ready. A round needs 2 more."),
  ]

  for turn in 0..2 {
    var teams = List<Text>()
    for round in 1..=3 {
      announcement = game.all_say("/ready")
      expect announcement.has("Match round {3 * turn + round} of 6.")
      teams.append(teams_in(announcement))
      has_result = game.all_say("/pass").has("Nobody scored, so nobody wins the match.")
      expect has_result == (turn == 1 and round == 3)
    }

    expect teams.sorted() == ["ann + bo", "ann + cy", "ann + di", "bo + cy", "bo + di", "cy + di"]
  }

  expect not game.all_say("/ready").any(line => line.contains("Match"))
  expect game.all_say("/pass").has("=== Scores ===")
}

test "five players meet in every pair once, and each is alone once" (seed: u8) {
  var game = table_of(5, seed)

  // It makes no difference who was alone before, or that a wish isn't returned.
  for _ in 0..2 { game.pass_a_round() }
  game.say("ann", "/partner bo")
  game.say("ann", "/match")
  teams = game.teams_over(5)
  expect teams.size == 15 and Set.of(teams).size == 15
  expect teams.filter(team => not team.contains("+")) == some_names
}

test "a chosen pair stays together, and is parted only after the match" (seed: u8) {
  var game = table_of(5, seed)
  game.pair_up("ann", "bo")
  game.say("ann", "/match")
  first_round = game.teams_over(1)
  expect game.say("bo", "/partner") == [
    tell("ann", "bo no longer chooses you as a partner. That takes effect after the match.")
      .as_news(),
    tell("bo", "Your partner will be drawn for each round. That takes effect after the match."),
  ]

  teams = first_round + game.teams_over(5)
  expect ["ann + bo", "cy", "di", "ed"].map(team => teams.count(each => each == team))
    == [6, 2, 2, 2]
  expect game.mode is :ordinary

  // Ann and bo have never been alone, so once they're in the draw, it's their turn.
  expect game.teams_over(1).any(team => team == "ann" or team == "bo")
}

test "a partner who is chosen during a match is for after it" (seed: u8) {
  var game = table_of(4, seed)
  game.say("ann", "/match 3")
  game.all_say("/ready")
  note = "That takes effect after the match."
  expect game.say("ann", "/partner bo").has(tell("ann", "You've asked bo. {note}"))
  expect game.say("ann", "/partner bo") == [tell("ann", "You've chosen bo already. {note}")]
  expect game.say("bo", "/partner ann")
    == [tell_all("bo and ann have chosen each other. {note}").as_news()]
  game.all_say("/pass")
  expect Set.of(game.teams_over(2)).size == 4
  expect game.teams_over(2) == ["ann + bo", "ann + bo", "cy + di", "cy + di"]
}

test "a chosen pair outlasts a connection, and a missed round" (seed: u8) {
  var game = table_of(5, seed)
  game.pair_up("ann", "bo")
  game.say("ann", "/match")
  game.pass_a_round()
  _ = game.leave("bo", at(0s))
  expect game.teams_over(1).map(team => team.contains("+")) == [true, true]
  expect game.join("BO", at(0s)).has(tell("BO", "Type /help for the rules. Type /ready to play."))
  expect game.teams_over(4).count(team => team == "BO + ann") == 4
}

test "a player whose chosen partner isn't in the match rotates" {
  var game = table_of(4)
  game.pair_up("ann", "di")
  for (name, line) in [("ann", "/match"), ("bo", "/ready"), ("cy", "/ready")] {
    game.say(name, line)
  }

  expect public_lines(game.advance(at(20s))).has("Match round 1 of 6.")
}

// Two tables draw the same schedule. At one, nobody misses a round, and at the other, up to two do.
test "whoever misses a round, scheduled pairs sit together, and the rest are drawn as usual" (
  absences: List<(Who?, Who?)>,
  has_chosen_pair: Bool,
  seed: u8,
) {
  var full = table_of(5, seed)
  full.say("ann", "/partner bo")
  if has_chosen_pair { full.say("bo", "/partner ann") }
  full.say("ann", "/match 99")
  var last_alone = Map<Text, Int>()
  for team in full.teams_over(1) { last_alone[team] = -1 }

  var game = copy full
  for round, (one, other) in absences.first_items(20) {
    absent = Set.of([one, other].filter_map(who => who.map(index => some_names[index])))
    for name in absent { _ = game.leave(name, at(0s)) }
    teams = game.teams_over(1)
    for name in absent { _ = game.join(name, at(0s)) }

    var left_over = some_names.filter(name => not absent.has(name))
    for team in full.teams_over(1) {
      if not team.contains("+") or absent.any(name => team.contains(name)) { continue }
      expect teams.has(team)
      left_over.retain(name => not team.contains(name))
    }

    alone = teams.first_where(team => not team.contains("+")) else continue
    expect (last_alone.get(alone) else -2)
      == left_over.map(name => last_alone.get(name) else -2).min()
    last_alone[alone] = round
  }
}

// Points and standings

// Ann and her partner name these things, and the others pass. Returns all that the table is told.
fn Game.let_ann_name(edit self, teams: [Text], mine: Str, theirs: Str) -> List<Text> {
  partner = partner_in(teams, "ann") else panic("ann is alone")
  public_lines(
    names_of(@players).flat_map(
      name => @say(
        name,
        if name == "ann" { mine } else if name == partner { theirs } else { "/pass" },
      )
    )
  )
}

test "match points start at zero, and also go on the running scores" (seed: u8) {
  var game = table_of(4, seed)
  game.scores["ann"] = 4
  game.say("ann", "/match 2")
  teams = teams_in(game.all_say("/ready"))
  first = partner_in(teams, "ann") else panic("ann is alone")
  halfway = game.let_ann_name(teams, "ab1", "ab2")
  expect not halfway.has("=== Scores ===")
  expect after_reveal(halfway)
    .starts_with("=== Match: after round 1 of 2 ===\nann  3\n{first}   3\n")

  next_teams = teams_in(game.all_say("/ready"))
  second = partner_in(next_teams, "ann") else panic("ann is alone")
  other =
    some_names[1..4].first_where(name => name != first and name != second) else panic("nobody")
  expect after_reveal(game.let_ann_name(next_teams, "ab1", "ab3")) == """
    === Match: after round 2 of 2 ===
    ann  5
    {first}   3
    {second}   2
    {other}   0
    ann wins the match with 5 points!
    """
  expect game.reply_to("bo", "/who").starts_with("ann  9\n")
}

test "a match can be shared, or won by nobody" {
  outline = "abab\n abb\n  aab\n   ab1\n  ab2\n ab3"
  var game = game_of(["cy", "bo", "ann"], tree_file.parse(outline))
  game.pair_up("ann", "bo")
  game.say("ann", "/match 1")
  teams = teams_in(game.all_say("/ready"))
  expect after_reveal(game.let_ann_name(teams, "ab1", "ab3")) == """
    === Match: after round 1 of 1 ===
    ann  1
    bo   1
    cy   0
    ann, bo share the match with 1 point each!
    """

  game.say("cy", "/match 1")
  game.all_say("/ready")
  expect after_reveal(game.all_say("/pass")) == """
    === Match: after round 1 of 1 ===
    ann  0
    bo   0
    cy   0
    Nobody scored, so nobody wins the match.
    """
}

test "a player who misses a round keeps their points, and their place in the schedule" (seed: u8) {
  var game = table_of(4, seed)
  game.say("ann", "/match 3")
  teams = teams_in(game.all_say("/ready"))
  absent = partner_in(teams, "ann") else panic("ann is alone")
  _ = game.let_ann_name(teams, "ab1", "ab2")
  _ = game.leave(absent, at(0s))
  _ = game.join("ed", at(0s))

  // Ed's /ready is refused, and the round doesn't wait for it.
  second = partner_in(teams_in(game.all_say("/ready")), "ann") else panic("ann is alone")
  expect game.all_say("/pass").has("{absent}   3  away")
  _ = game.join(absent, at(0s))
  expect partner_in(teams_in(game.all_say("/ready")), absent) == second
  expect game.all_say("/pass").has("ann, {absent} share the match with 3 points each!")
}

test "a player who is away can win, even if their running score is forgotten" {
  var game = table_of(4)
  for number in 0..500 { game.scores[key_of("gone{number}")] = 1 }
  game.say("ann", "/match 1")
  partner = partner_in(teams_in(game.all_say("/ready")), "ann") else panic("ann is alone")
  game.say("ann", "ab1")
  _ = game.leave("ann", at(0s))
  lines = public_lines(game.say(partner, "ab2")) + public_lines(game.advance(at(60s)))
  expect lines.has("ann  3  away")
    and lines.has("ann, {partner} share the match with 3 points each!")
  expect not game.scores.has("ann")
}

test "during a match, anyone can see the standings in private, and they give no answer away" {
  var game = table_of(3)
  game.say("ann", "/match 2")
  game.all_say("/ready")
  _ = game.join("ed", at(0s))
  for name, thing in Map.of_pairs([("ann", "ab1"), ("bo", "ab2")]) { game.say(name, thing) }
  asker = each("cy", "ed")
  rows = "ann  0\nbo   0\ncy   0"
  expect game.say(asker, "/match") == [tell(asker, "=== Match: after round 0 of 2 ===\n{rows}")]
  game.all_say("/pass")
  expect game.say(asker, "/match") == [tell(asker, "=== Match: after round 1 of 2 ===\n{rows}")]
  expect game.ready_count() == 0
}

// The end

const match_warning = "The match ends early in 30 seconds, unless three of its players are ready."

// The first of three rounds was revealed at 0s. Ann and bo are ready, and cy and di aren't.
fn match_on_hold() -> Game {
  var game = table_of(4)
  game.say("ann", "/match 3")
  game.pass_a_round()
  for name in ["ann", "bo"] { game.say(name, "/ready") }
  game
}

test "a match that is short of players warns once, and ends two minutes after the reveal" {
  var game = match_on_hold()
  expect game.advance(at(89999ms)).is_empty()
  expect game.wait_until(at(90s)) == [match_warning]

  // Coming, going and getting ready again put nothing off.
  _ = game.leave("bo", at(100s))
  _ = game.join("bo", at(100s))
  expect game.say("bo", "/ready", at(119999ms)).size == 1
  _ = game.leave("di", at(119999ms))
  expect game.wait_until(at(120s)).join("\n") == """
    The match ended early, after 1 of 3 rounds.
    === Match: after round 1 of 3 ===
    ann  0
    bo   0
    cy   0
    di   0  away
    Nobody scored, so nobody wins the match.
    Type /ready for the next round.
    """
  expect game.ready_count() == 2 and game.alarm() is none
}

test "a countdown may run past the two minutes, and the next reveal starts them again" {
  var game = match_on_hold()
  game.wait_until(at(119s))
  game.say("cy", "/ready", at(119s))
  expect game.advance(at(120s)).is_empty()
  expect game.wait_until(at(139s)).has("Match round 2 of 3.")
  game.all_say("/pass", at(140s))
  expect game.wait_until(at(259s)) == [match_warning]
  expect game.wait_until(at(260s)).has("The match ended early, after 2 of 3 rounds.")
}

test "a match ends at once if its countdown stops after the two minutes" {
  var game = match_on_hold()
  game.wait_until(at(110s))
  game.say("cy", "/ready", at(110s))
  expect public_lines(game.leave("cy", at(125s)))[..3]
    == ["cy left.", "Too few players are ready now.", "The match ended early, after 1 of 3 rounds."]
}

test "there's a warning only if too few are ready 30 seconds before the end" {
  (leaves_at, is_warned) = each((89s, true), (91s, false))
  var game = match_on_hold()
  game.say("cy", "/ready", at(80s))
  heard = game.wait_until(at(leaves_at))
    + public_lines(game.leave("cy", at(leaves_at)))
    + game.wait_until(at(120s))
  expect heard.has(match_warning) == is_warned
  expect heard.has("The match ended early, after 1 of 3 rounds.")
}

test "a match ends even if all its players leave during a round" {
  var game = table_of(3)
  game.say("ann", "/match")
  game.all_say("/ready")
  for name in ["ann", "bo", "cy"] { _ = game.leave(name, at(5s)) }
  expect game.wait_until(at(125s)).has("The match ended early, after 1 of 6 rounds.")
}

// The standings and the result, worked out from the verdicts that the table was told.
fn expected_ending(players: [Text], heard: [Text], connected: [Text]) -> List<Text> {
  verdicts = heard.filter(line => line.contains(", alone in "))
  totals = players.map(
    name => (
      name,
      verdicts
        .filter(line => line.cut(':').0.words().has(name))
        .sum(
          line => line.words().list().reversed()[2].to_int() else panic("no points in a verdict")
        ),
    )
  )

  var lines = List<Text>(), leaders = List<Text>(), best = 0
  for points in reverse 0..=9 {
    for (name, total) in totals {
      if total != points { continue }
      lines.push("{name} {points}{if connected.has(name) { "" } else { " away" }}")
      best = max(best, points)
      if points == best { leaders.push(name) }
    }
  }

  amount = if best == 1 { "1 point" } else { "{best} points" }
  lines.push(
    if best == 0 {
      "Nobody scored, so nobody wins the match."
    } else if leaders.size == 1 {
      "{leaders[0]} wins the match with {amount}!"
    } else {
      "{leaders.join(", ")} share the match with {amount} each!"
    }
  )

  lines
}

test "whatever its players do, a match ends, and its result follows from its verdicts" (
  steps: List<(SlowStep, Who?)>,
) {
  var game = round_among(4, is_match: true), now = at(0s), heard = List<Text>()
  for (step, answerer) in steps {
    if answerer is some(who) and game.find_player(some_names[who]) is not none {
      heard.append(public_lines(game.say(some_names[who], "ab{who % 4 + 1}", now)))
    }

    if game.mode is :in_match(_) { heard.append(public_lines(game.take_step(step, edit now))) }
    if game.mode is not :in_match(_) { break }
  }

  // If everyone goes quiet, a countdown, a round with its overtime and two minutes are the most
  // that's left.
  if game.mode is :in_match(_) { heard.append(game.wait_until(now + 20s + 80s + 2m)) }
  expect game.mode is :ordinary

  reveals = heard.count(line => line == "=== The family tree ===")
  expect reveals <= 3
  expect heard.has("The match ended early, after {reveals} of 3 rounds.") == (reveals < 3)
  heading = heard.find_last_where(line => line == "=== Match: after round {reveals} of 3 ===")
    else panic("no standings")
  expect heard[heading + 1..heading + 6].map(line => line.words().list().join(" "))
    == expected_ending(some_names[..4], heard, names_of(game.players))
}
