import ../samples { at, pantry }

test "only the scores of players who have left are ever forgotten" {
  var game = round_among(4)
  for number in 0..499 { game.scores[key_of("gone{number}")] = 1 }
  game.scores["ann"] = 5
  for index, name in ["ann", "bo", "cy", "di"] { game.say(name, "ab{index + 1}") }
  expect game.scores.size == 4 and game.score("ann") == 8
}

test "past 500 names, only the rounds alone of players who have left are forgotten" {
  var game = game_of(["ann", "bo", "cy"], pantry())
  for number in 0..498 { game.last_round_alone[key_of("gone{number}")] = 1 }
  for _ in 0..2 { game.pass_a_round() }
  expect game.last_round_alone.size == 500
  game.pass_a_round()
  expect game.last_round_alone.values().sorted() == [1, 2, 3]
}

// Pairs of strangers choose each other, and leave.
fn Game.let_couples_pass(edit self, count: Size, prefix: Str) {
  for number in 0..count {
    (one, other) = ("{prefix}{number}a", "{prefix}{number}b")
    for name in [one, other] { _ = @join(name, at(0s)) }
    @pair_up(one, other)
    for name in [one, other] { _ = @leave(name, at(0s)) }
  }
}

test "a choice is forgotten with a score, unless a partner is still here" {
  scores = each(500, 501)
  var game = table_of(4)
  game.pair_up("ann", "bo")
  game.let_couples_pass(1, "p")
  for number in 0..scores { game.scores[key_of("p{number}a")] = 1 }
  _ = game.leave("ann", at(0s))
  game.pass_a_round()
  expect game.choices.has("p0a", "p0b") == (scores == 500)
  expect game.choices.has("ann", "bo") and game.choices.has("bo", "ann")
}

test "passers-by don't push out an earlier choice, and only 500 of theirs are kept" {
  var game = table_of(4)
  game.pair_up("ann", "bo")
  game.say("cy", "/partner di")
  for name in ["ann", "bo", "cy"] { _ = game.leave(name, at(0s)) }
  game.let_couples_pass(300, "p")
  expect game.choices.has("ann", "bo") and game.choices.has("bo", "ann")
  expect game.choices.has("cy", "di")
  expect game.choices.has("p248a", "p248b") and not game.choices.has("p249a", "p249b")
}

test "after any number of passers-by, a pair is kept if one of them is here or has a score" {
  var game = table_of(4)
  game.let_couples_pass(250, "p")
  game.pair_up("ann", "bo")
  _ = game.leave("ann", at(0s))
  if each(false, true) {
    game.scores["bo"] = 1
    _ = game.leave("bo", at(0s))
  }

  game.let_couples_pass(2, "q")
  expect game.choices.has("ann", "bo") and game.choices.has("bo", "ann")
}
