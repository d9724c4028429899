import ./samples { node, pantry }

// The players are p0, p1 and so on, and a dash stands for no answer.
fn results_of(answers: [Str]) -> Text {
  tree = pantry()
  var entries = List<Entry>()
  for seat, name in answers {
    answer: Term? = if name == "-" { none } else { Term { node: node(tree, name), name } }
    entries.push(Entry { name: "p{seat}", answer })
  }

  results(tree, 0, entries)
}

expect results_of(["lemon", "melon", "cherry", "grape", "eggplant", "aubergine", "pita"]) == """
  foods
  ├─ fruits  [p0 + p1]
  │  ├─ citrus
  │  │  └─ lemon  <- p0
  │  ├─ berries  [p2 + p3]
  │  │  ├─ cherry  <- p2
  │  │  └─ grape  <- p3
  │  └─ melon  <- p1
  ├─ vegetables
  │  └─ eggplant  <- p4, p5 ("aubergine")
  └─ breads
     └─ pita  <- p6

  p0 + p1: met in fruits, but p2, p3 got in too. No points.
  p2 + p3: siblings, alone in berries. 3 points each!
  p4 + p5: the very same thing! No points.
  """

expect results_of(["-", "-", "-"]) == "foods\n\np0 + p1: no answer from p0 or p1. No points."
expect results_of(["lemon", "-", "pita"]).ends_with("\np0 + p1: no answer from p1. No points.")

expect results_of(["lemon", "grape", "pita"])
  .ends_with("\np0 + p1: close cousins, alone in fruits. 2 points each!")

expect results_of(["lemon", "pita", "-"])
  .ends_with("\np0 + p1: distant cousins, alone in foods. 1 point each!")

expect lineup(["ann", "bo", "cy"]) == "ann + bo  vs  cy"

expect task(pantry(), Challenge { branch: 1, restriction: :lacks('e') }) == """
  The branch is fruits: citrus, berries.
  Name one thing in it. The name must not have the letter E.
  /tree shows what's there.
  """
expect requirement(:has('e')) == "have the letter E"
expect requirement(:starts_with('e')) == "start with E"

test "a branch with very many parts is announced briefly" {
  var tree = pantry()
  for number in 0..1000 {
    part = tree.add(0, ["part{number}"])
    _ = tree.add(part, ["thing"])
  }

  expect task(tree, Challenge { branch: 0, restriction: :has('e') }).contains("part8 and more.\n")
}

test "a refusal names the rule that the answer broke" {
  challenge = Challenge { branch: 1, restriction: :lacks('o') }
  expect refusal(pantry(), challenge, :outside_branch("pita"))
    == `You can't use "pita": it isn't in fruits.`
  expect refusal(pantry(), challenge, :wrong_letters("lemon"))
    == `You can't use "lemon": the name must not have the letter O.`
}
