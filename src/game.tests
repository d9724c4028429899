// The helpers that the tests in game/ share, and the tests of the game as a whole.
import ./challenge { Challenge, Restriction }
import ./samples { at, node, syllables_outline }
import ./steps { Step, picked, some_names }
import ./tree_file

// Setting a table

fn game_of(names: [Text], take tree: Tree, seed: u64 = 1, round_time: Duration = 60s) -> Game {
  var game = Game.new(tree, round_time, seed) else panic("the tree can't be won")
  for name in names { _ = game.join(name, at(0s)) }
  game
}

// A table of the first few of ann, bo, cy, di and ed, where any round allows every thing.
fn table_of(count: Size, seed: u64 = 1, round_time: Duration = 60s) -> Game {
  game_of(some_names[..count], tree_file.parse(syllables_outline), seed, round_time)
}

// Starts a round at such a table, perhaps as the first of a match of three. Ann and bo are
// partners, as are cy and di if di is there.
fn round_among(count: Size, is_match: Bool = false, round_time: Duration = 60s) -> Game {
  var game = table_of(count, round_time: round_time)
  if is_match { game.say("ann", "/match 3") }
  for team in some_names[..count].chunks(2) {
    if team is [one, other] { game.pair_up(one, other) }
  }

  game.all_say("/ready")
  game
}

// Starts a round with this challenge, in which ann and bo play cy.
fn round_of(outline: Str, restriction: Restriction, branch: Str = "foods") -> Game {
  names = some_names[..3]
  var game = game_of(names, tree_file.parse(outline))
  game.all_say("/ready")
  seat_players(edit game.players, names)
  challenge = Challenge { branch: node(game.tree, branch), restriction }
  game.phase = :playing(Round.new(game.tree, challenge, names, at(60s)))
  game
}

// Playing

// Returns the notices that a line causes.
fn Game.say(
  edit self,
  name: Str,
  line: Str,
  now: MonotonicTime = at(0s),
) -> ignorable List<Notice> {
  :command(order) = command.parse(line) else panic("not a command")
  @obey(name, order, now)
}

// Returns the reply to a line that causes no other notice.
fn Game.reply_to(edit self, name: Str, line: Str) -> Text {
  notices = @say(name, line)
  if notices is [reply] and reply.is_message_to(name) {
    reply.text
  } else {
    panic("not just a reply")
  }
}

// Has everyone who's connected type a line, and returns what the whole table is told.
fn Game.all_say(edit self, line: Str, now: MonotonicTime = at(0s)) -> ignorable List<Text> {
  public_lines(names_of(@players).flat_map(name => @say(name, line, now)))
}

// Two players choose each other. The second types the name in capitals, which makes no difference.
fn Game.pair_up(edit self, one: Str, other: Str) {
  @say(one, "/partner {other}")
  @say(other, "/partner {one.upper_ascii()}")
}

// How a name is spelled by whoever is connected under it.
fn Game.connected_as(self, name: Str) -> Text? { @players[try @find_player(name)].name }

// A player leaves and joins again at once. Returns the notices of the joining.
fn Game.reconnect(edit self, name: Str, now: MonotonicTime) -> ignorable List<Notice> {
  _ = @leave(name, now)
  @join(name, now)
}

// Rings each alarm that's due by then, as the hub does, and returns what the table is told.
fn Game.wait_until(edit self, end: MonotonicTime) -> ignorable List<Text> {
  var lines = List<Text>()
  while @alarm() is some(due) and due <= end {
    lines.append(public_lines(@advance(due)))
    if @alarm() == due { panic("an alarm would ring forever") }
  }

  lines
}

// Plays a round in which everyone passes, and returns the notices up to its start.
fn Game.pass_a_round(edit self) -> ignorable List<Notice> {
  notices = names_of(@players).flat_map(name => @say(name, "/ready"))
  @all_say("/pass")
  notices
}

// Plays several such rounds, and returns all their teams.
fn Game.teams_over(edit self, rounds: Size) -> List<Text> {
  var teams = List<Text>()
  for _ in 0..rounds { teams.append(teams_in(public_lines(@pass_a_round()))) }
  teams.sorted()
}

// Reading what was said

fn announced(notice: Notice) -> Text {
  if notice.is_announcement() { notice.text } else { panic("not an announcement") }
}

fn public_lines(notices: [Notice]) -> List<Text> {
  notices.flat_map(notice => if notice.audience is :everyone {
    notice.text.lines().map(line => copy line)
  } else {
    []
  })
}

// The teams that a round was announced with, in order, as in ["ann + cy", "bo"].
fn teams_in(lines: [Text]) -> List<Text> {
  heading = lines.first_where(line => line.starts_with("=== Round")) else panic("no round began")
  lineup = (heading.cut_text(": ").1 else panic("no lineup")).trim_suffix(" ===")
  lineup.split_text("  vs  ")
    .map(team => team.split_text(" + ").list().sorted().join(" + "))
    .sorted()
}

fn partner_in(teams: [Text], name: Str) -> Text? {
  team = try teams.first_where(team => team.split_text(" + ").has(name))
  try team.split_text(" + ").first_where(other => other != name)
}

// The family tree and the verdicts, if the notices have a reveal.
fn reveal_in(notices: [Notice]) -> Text? {
  for notice in notices {
    if notice.is_announcement() and notice.text.contains("=== The family tree ===") {
      return notice.text
    }
  }

  none
}

// What follows the family tree and its verdicts, up to the call to get ready.
fn after_reveal(lines: [Text]) -> Text {
  start = lines.find_where(line => line.starts_with("=== Match")) else panic("no standings")
  lines[start..].join("\n").trim_suffix("\nType /ready for the next round.")
}

// Generated play

const some_lines: List<Text> = [
  "/ready", "/pass", "/who", "/partner", "/partner ann", "/partner ed", "ab1", "ab3", "aaab", "1",
  "/match", "/match 2",
]

fn Game.take_step(edit self, step: Step, edit now: MonotonicTime) -> List<Notice> {
  match step {
    :come_or_go(who) | :type_line(who, _) if @find_player(some_names[who]) is none =>
      @join(some_names[who], now)
    :come_or_go(who) => @leave(some_names[who], now)
    :type_line(who, pick) => @say(some_names[who], picked(some_lines, pick), now)
    :all_ready => names_of(@players).flat_map(name => @obey(name, :ready, now))
    :all_pass => names_of(@players).flat_map(name => @obey(name, :pass, now))
    :wait(seconds) => {
      now += Duration.from_seconds(seconds % 32)
      @advance(now)
    }
  }
}

test "whatever the players do, seats stay distinct and the clock ends the round" (
  steps: List<Step>,
  is_match: Bool,
) {
  var game = round_among(4, is_match), now = at(0s)
  for step in steps {
    notices = game.take_step(step, edit now)
    for notice in notices {
      if notice.audience is :player(name) { expect game.players.any(player => player.name == name) }
    }

    seats = game.players.filter_map(player => if player.status is :playing(seat) {
      some(seat)
    } else {
      none
    })

    expect Set.of(seats).size == seats.size
  }

  // Two reminders and the deadline are all the alarms that a round has.
  for _ in 0..3 {
    if game.phase is not :playing(_) { break }
    due = game.alarm() else panic("a round has no alarm")
    expect due <= now + 80s
    _ = game.advance(due)
  }

  expect game.phase is not :playing(_)
}

// README.md's examples

const readme: Str = embed "../README.md"

// Returns the rest of an indented block from this line on, without its indentation.
fn readme_example(first_line: Str) -> Text {
  lines = readme.lines()
  start = lines.find("    {first_line}") else panic("README.md has no such example")
  size = lines[start..].find_where(line => not line.is_empty() and not line.starts_with("    "))
    else panic("README.md ends with an example")
  lines[start..start + size - 1].map(line => "{line.trim_prefix("    ")}\n").join("")
}

fn shown_to_ann(notices: [Notice]) -> Text {
  notices.filter(notice => notice.is_for("ann")).map(notice => "{notice.text}\n").join("")
}

test "some draw gives README.md's round, and its return to that round" {
  tree = tree_file.parse(
    readme_example("# Indent each line under its category. Commas separate synonyms.")
  )
  turns = [
    ("ann", "/partner bo"),
    ("bo", "/partner ann"),
    ("ann", "/ready"),
    ("bo", "/ready"),
    ("cy", "/ready"),
    ("bo", "cougar"),
    ("cy", "crow"),
    ("ann", "/tree"),
    ("ann", "lion"),
    ("ann", "panther"),
    ("ann", "2"),
  ]

  var examples = Set<(Text, Text)>()
  for seed in 0..300 {
    var game = game_of([], tree, u64(seed), 90s), screen = "", on_return = ""
    for name in some_names[..3] { screen.add(shown_to_ann(game.join(name, at(0s)))) }
    for (name, line) in turns {
      if name == "ann" { screen.add("> {line}\n") }
      screen.add(shown_to_ann(game.say(name, line)))
      if name == "cy" and line == "/ready" {
        var dropped = copy game
        on_return = shown_to_ann(dropped.reconnect("ann", at(29s)))
      }
    }

    examples.add((screen, on_return))
  }

  expect examples.has((readme_example("ann joined."), readme_example("ann is back in the round.")))
}
