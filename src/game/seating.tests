import ../samples { at, pantry }
import ../steps { Who, some_names }
import ../tree_file

test "each player is told the partner that they're scored with" (seed: u8) {
  names: List<Text> = ["ann", "bo", "cy", "di", "ed", "flo", "gus"]
  var game = game_of(names, pantry(), seed)
  for name in names[1..] { game.say(name, "/ready") }
  announcement = game.say("ann", "/ready")
  results = announced(game.advance(at(60s))[0])
  verdicts = results.lines().filter(line => line.contains(" + "))
  expect verdicts.size == 3
  for line in verdicts {
    [one, "+", other] = line.cut(':').0.words().list() else panic("not a pair")
    for (name, partner) in [(one, other), (other, one)] {
      expect announcement.has(
        tell(name, "Your partner is {partner}. Get close, but don't name the same thing.")
      )
    }
  }
}

test "chosen pairs are announced in the order of their names as they're spelled" {
  var game = game_of(["ann", "bo", "cy", "Zed"], pantry())
  game.pair_up("ann", "bo")
  game.pair_up("cy", "Zed")
  game.all_say("/ready")
  expect game.round().lineup()[..2].sorted() == ["Zed", "cy"]
}

test "a round announces its length in plain digits, and one second in the singular" {
  (length, words) = each((1s, "1 second"), (2s, "2 seconds"), (24h, "86400 seconds"))
  var game = game_of(["ann", "bo", "cy"], pantry(), round_time: length)
  expect game.all_say("/ready").last() is some(line) and line.ends_with("You have {words}.")
}

test "no two rounds in a row have the same branch of the built-in tree" {
  var game = game_of(["ann", "bo", "cy"], tree_file.parse(tree_file.built_in))
  var branches = List<Text>()
  for _ in 0..60 {
    for notice in game.pass_a_round() {
      if notice.is_announcement() and notice.text.starts_with("The branch is") {
        branches.push(notice.text.cut(':').0)
      }
    }
  }

  branches.dedup()
  expect branches.size == 60
}

fn odd_one_out(notices: [Notice]) -> Text? {
  for notice in notices {
    if notice.audience is :player(name)
        and not notice.is_news
        and notice.text.starts_with("You're on your own") {
      return name
    }
  }

  none
}

test "each player is the odd one out in turn" (seed: u8) {
  var game = game_of(some_names, pantry(), seed), alone = List<Text>()
  for _ in 0..10 {
    alone.push(odd_one_out(game.pass_a_round()) else panic("nobody was alone"))
  }

  expect Set.of(alone).size == 5 and alone[..5] == alone[5..]
}

test "a player who was just alone isn't alone again for having reconnected" {
  var game = game_of(["ann", "bo", "cy"], pantry())
  for _ in 0..2 { game.pass_a_round() }
  name = odd_one_out(game.pass_a_round()) else panic("nobody was alone")
  game.reconnect(name, at(0s))
  expect odd_one_out(game.pass_a_round()) is some(next) and next != name
}

// Before a round, a player leaves if they're here, and may come back at once, perhaps in capitals.
data Visit { who: Who, comes_back: Bool, in_capitals: Bool }

test "whoever comes and goes, the odd one out is the one who was alone longest ago" (
  rounds: List<Visit?>,
  seed: u8,
) {
  var game = game_of(some_names, pantry(), seed)
  var last_alone = Map<Text, Int>()
  for number, visit in rounds {
    if visit is some(Visit { who, comes_back, in_capitals }) {
      name = some_names[who]
      if game.connected_as(name) is some(spelled) { _ = game.leave(spelled, at(0s)) }
      if comes_back or game.players.size < 3 {
        _ = game.join(if in_capitals { name.upper_ascii() } else { name }, at(0s))
      }
    }

    present = game.players.map(player => player.name)
    alone = odd_one_out(game.pass_a_round())
    expect (alone is not none) == (present.size % 2 == 1)
    key = (alone else continue).lower_ascii()
    longest_ago = present.map(name => last_alone.get(name.lower_ascii()) else -1).min()
    expect (last_alone.get(key) else -1) == longest_ago
    last_alone[key] = number
  }
}
