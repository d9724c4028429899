import ../samples { at }
import ../tree_file

test "points go to the pair that is alone, and add up over rounds" {
  var game = round_among(4)
  for _ in 0..2 {
    for (name, thing) in [("ann", "ab1"), ("bo", "ab2"), ("cy", "ab3"), ("di", "ab3")] {
      game.say(name, thing)
    }

    for name in ["ann", "bo", "cy", "di"] { game.say(name, "/ready") }
  }

  expect game.players.map(player => game.score(player.name)) == [6, 6, 0, 0]
}

test "the points go to the seats' names, even that of a player who left before the reveal" {
  var game = round_among(4)
  for number in 0..498 { game.scores[key_of("gone{number}")] = 1 }
  game.say("cy", "ab3")
  _ = game.leave("cy", at(0s))
  for name in ["ann", "bo"] { game.say(name, "ab1") }
  [results, scores] =
    game.say("di", "ab4")[1..].map(notice => announced(notice)) else panic("no reveal")
  expect results.lines()
    .any(line => line.contains("cy") and line.contains("di") and line.ends_with("3 points each!"))
  expect scores == "=== Scores ===\ndi   3\nann  0\nbo   0\nType /ready for the next round."
  expect game.score("cy") == 3 and game.scores.size == 500
}

const tomato_twice = """
  foods
    plants
      fruits
        tomato, love apple
        plum
        pâte
      vegetables
        Tomato
        leek
        pâté
    meats
      ham
      lamb
      veal
  """

test "partners get nothing for a thing that the host listed twice" {
  var game = round_of(tomato_twice, :has('a'))
  game.say("ann", "love apple")
  expect game.reply_to("bo", "tomato").contains("2. Tomato, in foods > plants > vegetables")
  game.say("bo", "2")
  results = announced(game.say("cy", "ham")[1])
  expect results == """

    === The family tree ===
    foods
    ├─ plants
    │  ├─ fruits
    │  │  └─ tomato  <- ann ("love apple")
    │  └─ vegetables
    │     └─ Tomato  <- bo
    └─ meats
       └─ ham  <- cy

    ann + bo: the very same thing! No points.

    """
  expect game.scores.is_empty()
}

test "an accent tells two things apart, and a shared synonym doesn't make them one" {
  (outline, letter, branch, typed, rival, points) = each(
    (tomato_twice, 'a', "foods", "pate", "ham", 2),
    (tree_file.built_in, 'e', "vegetables", "pepper", "leek", 3),
  )
  var game = round_of(outline, :has(letter), branch)
  for (name, line) in [("ann", typed), ("ann", "1"), ("bo", typed), ("bo", "2"), ("cy", rival)] {
    game.say(name, line)
  }

  expect game.players.map(player => game.score(player.name)) == [points, points, 0]
}

// Ann and bo type one name and pick one of these two listings each. Returns their verdict.
fn verdict_on_listings(first: Str, second: Str) -> Text {
  outline = """
    foods
      dinners
        pies
          {first}
          quiche
        bakes
          {second}
          lasagne
      fruits
        apple
        pear
        plum
    """
  var game = round_of(outline, :has('p'))
  for (name, line) in [("ann", first), ("ann", "1"), ("bo", first), ("bo", "2")] {
    game.say(name, line)
  }

  results = reveal_in(game.say("cy", "pear")) else panic("no reveal")
  results.trim().cut_last('\n').1 else panic("no verdict")
}

test "an apostrophe's shape or an invisible character doesn't make one thing two" {
  second = each("shepherd’s pie", "shepherd's pie\u{200b}", "shep\u{ad}herd's pie")
  expect verdict_on_listings("shepherd's pie", second)
    == "ann + bo: the very same thing! No points."
}

expect verdict_on_listings("pâte", "pâté")
  == "ann + bo: close cousins, alone in dinners. 2 points each!"
