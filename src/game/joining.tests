import ../samples { at }
import ../steps { Who, some_names }
import ../tree_file

expect is_valid_name("Zoë") and is_valid_name("प्रिया")
expect not is_valid_name("ann\u{3164}") and not is_valid_name("\u{301}")

test "a table holds 100 players, who get the largest branch" {
  names = List.filled_by(100, i => "p{i}")
  var game = game_of(names, tree_file.parse(tree_file.built_in), each(1, 2, 3))
  expect game.join("late", at(0s)) fails :table_full
  for name in names { game.say(name, "/ready") }
  expect game.round().challenge.branch == root
}

test "a round doesn't wait for a player who has left, even one who was asked a question" {
  var game = round_among(4)
  game.say("ann", each("/who", "aaab"))
  for name in ["bo", "cy", "di"] { game.say(name, "/pass") }
  expect game.phase is :playing(_)
  _ = game.leave("ann", at(1s))
  expect game.phase is :gathering
}

const with_bo = "Your partner is bo. Get close, but don't name the same thing."

test "a player who comes back is caught up in private, is waited for, and scores" {
  var game = round_among(3, round_time: 90s)
  task = wording.task(game.tree, game.round().challenge)
  _ = game.leave("ann", at(10s))
  expect game.join("ann", at(29500ms)) == [
    tell_all("ann is back in the round.").as_news(),
    tell("ann", "\n=== Round 1: {wording.lineup(game.round().lineup())} ==="),
    tell("ann", "{task} You have 61 seconds."),
    tell("ann", with_bo),
  ]

  expect game.scoreboard() == "bo   0  playing\ncy   0  playing\nann  0  playing"
  expect reveal_in(game.say("bo", "ab1", at(30s)) + game.say("cy", "/pass", at(30s))) is none
  expect reveal_in(game.say("ann", "ab2", at(31s))) is some(text)
    and text.contains("siblings, alone in abb. 3 points each!")
  expect game.scoreboard() == "bo   3\nann  3\ncy   0"
}

test "the seconds that are left are rounded up" {
  (elapsed, seconds) = each((0s, 90), (1us, 90), (30s, 60), (90s - 1us, 1))
  var game = round_among(3, round_time: 90s)
  expect "{game.reconnect("ann", at(elapsed))}".contains("You have {seconds} second")
}

test "a player who comes back in the last second is told of 1 second" {
  var game = round_among(3, round_time: 90s)
  expect "{game.reconnect("ann", at(89500ms))}".contains("You have 1 second.")
}

test "an earlier answer stands, and is revealed under the name in the round's heading" {
  var game = round_among(3, round_time: 90s)
  game.say("ann", "ab1")
  _ = game.leave("ann", at(1s))
  notices = game.join("Ann", at(2s))
  expect public_lines(notices) == ["Ann is back in the round."]
  expect notices.has(tell("Ann", with_bo)) and not "{notices}".contains("ab1")
  expect game.reconnect("bo", at(2s)).last() is some(role)
    and role.is_message_to("bo")
    and role.text.starts_with("Your partner is ann.")
  game.say("bo", "ab2", at(3s))
  expect reveal_in(game.say("cy", "ab3", at(3s))) is some(text)
    and text.contains("ab1  <- ann")
    and not text.contains("Ann")
  expect game.scoreboard() == "Ann  3\nbo   3\ncy   0"
}

test "a player who comes back can change their answer" {
  var game = round_among(3, round_time: 90s)
  game.say("ann", "ab4")
  game.reconnect("ann", at(1s))
  game.say("ann", "ab1", at(2s))
  game.say("bo", "ab2", at(3s))
  expect reveal_in(game.say("cy", "ab3", at(3s))) is some(text)
    and text.contains("ab1  <- ann")
    and not text.contains("ab4")
}

test "coming back again and again gives the same seat, and no more time" {
  var game = round_among(3, round_time: 90s)
  for elapsed in [10s, 40s, 70s] {
    expect game.reconnect("cy", at(elapsed))
      .has(tell("cy", "You're on your own this round. Try to land between a pair!"))
  }

  game.say("ann", "ab1", at(71s))
  game.say("bo", "ab2", at(71s))
  expect game.wait_until(at(89999ms)) == ["15 seconds left."]
  expect reveal_in(game.advance(at(89999ms))) is none
  expect game.wait_until(at(90s)).has("=== The family tree ===")
}

test "a player who comes back in a match earns match points, and a newcomer still watches" {
  var game = round_among(3, is_match: true, round_time: 90s)
  game.all_say("/pass")
  game.all_say("/ready")
  _ = game.leave("ann", at(1s))
  expect game.join("ed", at(2s)) == [
    tell_all("ed joined.").as_news(),
    tell("ed", "Type /help for the rules. A match is under way, and you can watch."),
  ]

  expect game.join("ann", at(3s)).has(tell("ann", "Match round 2 of 3."))
  for (name, line) in [("ed", "ab1"), ("bo", "ab2"), ("cy", "/pass")] {
    game.say(name, line, at(4s))
  }

  expect after_reveal(public_lines(game.say("ann", "ab1", at(5s))))
    == "=== Match: after round 2 of 3 ===\nann  3\nbo   3\ncy   0"
}

test "a player who comes back after the reveal has only joined" {
  var game = round_among(3, round_time: 90s)
  _ = game.leave("ann", at(1s))
  game.say("bo", "ab2", at(2s))
  expect reveal_in(game.say("cy", "ab3", at(2s))) is some(text)
    and text.contains("no answer from ann.")
  expect game.join("ann", at(3s)) == [
    tell_all("ann joined.").as_news(),
    tell("ann", "Type /help for the rules. Type /ready to play."),
  ]
}

test "a player who comes back once the time is up watches" {
  var game = round_among(3, round_time: 90s)
  _ = game.leave("ann", at(1s))
  game.say("bo", "aaab", at(2s))
  now = at(each(90s, 95s))
  game.wait_until(now)
  expect game.join("ann", now) == [
    tell_all("ann joined.").as_news(),
    tell("ann", "Type /help for the rules. A round is under way."),
  ]
  expect game.say("ann", "ab1", now)
    == [tell("ann", "You aren't in a round. /help says how to play.")]
}

test "a player who comes back too late has their score, but can't see or change their answer" {
  var game = round_among(4)
  game.say("ann", "ab1")
  _ = game.leave("ann", at(0s))
  for (name, line) in [("bo", "ab2"), ("cy", "ab3"), ("di", "aaab")] { game.say(name, line) }
  game.wait_until(at(60s))
  expect not "{game.join("Ann", at(60s))}".contains("ab1")
  expect game.say("Ann", "ab4", at(60s))
    == [tell("Ann", "You aren't in a round. /help says how to play.")]
  game.say("di", "2", at(60s))
  expect game.scoreboard() == "bo   3\nAnn  3\ncy   0\ndi   0"
}

test "a match's player who has no seat in this round watches it" {
  var game = table_of(4)
  game.say("ann", "/match 3")
  game.pass_a_round()
  _ = game.leave("di", at(0s))
  game.all_say("/ready")
  expect game.join("di", at(1s)) == [
    tell_all("di joined.").as_news(),
    tell("di", "Type /help for the rules. A round is under way."),
  ]
}

test "a seat isn't given back while its name is connected, or the table is full" {
  var game = round_among(3, round_time: 90s)
  expect game.join("ANN", at(1s)) fails :name_taken
  _ = game.leave("ann", at(1s))
  for number in 0..98 { _ = game.join("p{number}", at(2s)) }
  expect game.join("ann", at(3s)) fails :table_full
  game.say("bo", "ab2", at(4s))
  expect reveal_in(game.say("cy", "ab3", at(4s))) is not none
}

type Move = come_or_go(in_capitals: Bool) | name_a_thing | be_asked | pass

// What the rules say of one of ann, bo, cy, di and ed during a round.
data Model {
  is_seated: Bool,
  has_answer: Bool = false,
  is_done: Bool = false,
  is_asked: Bool = false,
}

test "whoever comes and goes, a round waits, reveals and scores as a plain model does" (
  moves: List<(Who, Move, u8)>,
  is_match: Bool,
) {
  var game = round_among(4, is_match), now = at(0s), heard = List<Notice>()
  var models = List.filled_by(5, who => Model { is_seated: who < 4 })
  for (who, move, delay) in moves {
    now += Duration.from_seconds(delay % 8)
    heard.append(game.advance(now))
    if game.phase is not :playing(_) { break }

    is_in_time = now < at(60s)
    connected = game.connected_as(some_names[who])
    edit model = models[who]
    match (connected, move) {
      (none, _) => {
        name = if move is :come_or_go(true) {
          some_names[who].upper_ascii()
        } else {
          some_names[who]
        }

        model.is_seated = who < 4 and is_in_time
        notices = game.join(name, now)
        expect public_lines(notices)
          == [if model.is_seated { "{name} is back in the round." } else { "{name} joined." }]
        if model.is_seated {
          expect "{notices}".contains("Your partner is {some_names[who ^ 1]}.")
        }
      }
      (some(name), :come_or_go(_)) => {
        heard.append(game.leave(name, now))
        model = Model { ..model, is_seated: false, is_asked: false }
      }
      (some(name), :name_a_thing) if is_in_time => {
        heard.append(game.say(name, "ab{who % 4 + 1}", now))
        if model.is_seated {
          model = Model { is_seated: true, has_answer: true, is_done: true }
        }
      }
      (some(name), :be_asked) if is_in_time => {
        heard.append(game.say(name, "aaab", now))
        model.is_asked = model.is_seated
      }
      (some(name), _) => {
        heard.append(game.say(name, "/pass", now))
        if model.is_seated {
          model = Model {
            is_seated: true,
            has_answer: model.has_answer and not is_in_time,
            is_done: true,
          }
        }
      }
    }

    expect (game.phase is :playing(_))
      == models.any(each => each.is_asked or (each.is_seated and not each.is_done and is_in_time))
    if game.phase is not :playing(_) { break }
  }

  end = at(if models.any(each => each.is_asked) { 80s } else { 60s })
  if game.phase is :playing(_) { heard.append(game.advance(end)) }
  results = reveal_in(heard) else panic("no reveal")
  for who, name in some_names[..4] {
    expect results.contains("ab{who + 1}  <- {name}") == models[who].has_answer
    expect game.score(name)
      == if models[who].has_answer and models[who ^ 1].has_answer { 3 } else { 0 }
  }
}
