import ./samples { grown, node, pantry }

// A dash stands for no answer.
fn points_for(names: [Str]) -> List<Size> {
  tree = pantry()
  answers: List<Node?> = names.map(name => if name == "-" { none } else { node(tree, name) })
  List.filled_by(answers.size, seat => points(tree, answers, seat))
}

test "closer cousins get more points" {
  expect points_for(["lemon", "lime", "cherry", "grape"]) == [3, 3, 3, 3]
  expect points_for(["lemon", "grape", "pita"]) == [2, 2, 0]
  expect points_for(["melon", "lemon", "pita"]) == [2, 2, 0]
  expect points_for(["lemon", "pita", "-"]) == [1, 1, 0]
}

test "a rival anywhere in the category spoils it" {
  expect points_for(["lemon", "lime", "mandarin"]) == [0, 0, 0]
  expect points_for(["lemon", "lime", "lemon"]) == [0, 0, 0]
  expect points_for(["lemon", "melon", "cherry", "grape"]) == [0, 0, 3, 3]
}

test "the same thing scores nothing, even by different synonyms" {
  expect points_for(["eggplant", "aubergine", "pita", "bagel"]) == [0, 0, 3, 3]
}

test "rivals who can't score still get in the way" {
  expect points_for(["lemon", "lime", "mandarin", "tangerine"]) == [0, 0, 0, 0]
  expect points_for(["lemon", "lime", "mandarin", "-"]) == [0, 0, 0, 0]
}

test "partners always get the same points" (shape: List<u8>, picks: List<u8?>) {
  tree = grown(shape)
  answers: List<Node?> = picks.map(pick => pick.map(number => Int(number) % tree.size()))
  for seat in 1..answers.size by 2 {
    expect points(tree, answers, seat) == points(tree, answers, seat - 1)
  }
}

// Each row has ways to write one thing's first name.
const spellings: List<List<Text>> = [
  ["pate", "PATE"],
  ["pâte", "PÂTE", "Pa\u{302}te"],
  ["pâté", "pa\u{302}te\u{301}"],
  ["pa te"],
  ["pa.te"],
  ["pates"],
  ["йогурт", "ЙОГУРТ", "и\u{306}огурт"],
]

data Listing { parent: u8, row: u8, column: u8 }

test "wherever two things are listed, their first names say whether they're the same" (
  shape: List<u8>,
  listings: (Listing, Listing),
  rival: u8?,
) {
  var tree = grown(shape), answers = List<Node?>(), rows = List<Int>()
  categories = tree.size()
  for listing in [listings.0, listings.1] {
    row = Int(listing.row) % spellings.size
    name = spellings[row][Int(listing.column) % spellings[row].size]
    answers.push(tree.add(Int(listing.parent) % categories, [name, "pate", "only{tree.size()}"]))
    rows.push(row)
  }

  answers.push(rival.map(pick => Int(pick) % tree.size()))
  is_same = rows[0] == rows[1]
  for seat in 0..2 {
    expect (judge(tree, answers, seat) is :same_thing) == is_same
    if is_same or rival is none { expect (points(tree, answers, seat) == 0) == is_same }
  }
}

test "a thing that's listed twice gets in its rivals' way only where it was chosen" {
  var tree = pantry()
  in_citrus = tree.add(node(tree, "citrus"), ["tomato"])
  in_vegetables = tree.add(node(tree, "vegetables"), ["tomato"])
  in_breads = tree.add(node(tree, "breads"), ["tomato"])
  (lemon, lime) = (node(tree, "lemon"), node(tree, "lime"))
  expect points(tree, [lemon, lime, in_vegetables, in_citrus], 0) == 0
  expect points(tree, [lemon, lime, in_vegetables, in_breads], 0) == 3
  expect points(tree, [lemon, in_citrus, in_vegetables, in_breads], 0) == 3
}
