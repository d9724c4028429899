import ./samples { grown, node, pantry }

// A dash stands for no answer.
fn points_for(names: [Str]) -> List<Size> {
  tree = pantry()
  answers: List<Node?> = names.map(name => if name == "-" { none } else { node(tree, name) })
  List.filled_by(answers.size, seat => points(tree, answers, seat))
}

test "closer cousins get more points" {
  expect points_for(["lemon", "lime", "cherry", "grape"]) == [3, 3, 3, 3]
  expect points_for(["lemon", "grape", "pita"]) == [2, 2, 0]
  expect points_for(["melon", "lemon", "pita"]) == [2, 2, 0]
  expect points_for(["lemon", "pita", "-"]) == [1, 1, 0]
}

test "a rival anywhere in the category spoils it" {
  expect points_for(["lemon", "lime", "mandarin"]) == [0, 0, 0]
  expect points_for(["lemon", "lime", "lemon"]) == [0, 0, 0]
  expect points_for(["lemon", "melon", "cherry", "grape"]) == [0, 0, 3, 3]
}

test "the same thing scores nothing, even by different synonyms" {
  expect points_for(["eggplant", "aubergine", "pita", "bagel"]) == [0, 0, 3, 3]
}

test "rivals who can't score still get in the way" {
  expect points_for(["lemon", "lime", "mandarin", "tangerine"]) == [0, 0, 0, 0]
  expect points_for(["lemon", "lime", "mandarin", "-"]) == [0, 0, 0, 0]
}

test "partners always get the same points" (shape: List<u8>, picks: List<u8?>) {
  tree = grown(shape)
  answers: List<Node?> = picks.map(pick => pick.map(number => Int(number) % tree.size()))
  for seat in 1..answers.size by 2 {
    expect points(tree, answers, seat) == points(tree, answers, seat - 1)
  }
}
