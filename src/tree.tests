import ./samples { grown, node, pantry }

test "the smallest shared category of two things" {
  tree = pantry()
  (first, second, shared) = each(
    ("lemon", "lime", "citrus"),
    ("lemon", "grape", "fruits"),
    ("melon", "lime", "fruits"),
    ("pita", "lime", "foods"),
  )
  expect tree.name(tree.smallest_shared(node(tree, first), node(tree, second))) == shared
}

test "a node is held by its ancestors and itself alone" (picks: List<u8>, pick: u8) {
  tree = grown(picks)
  chosen = Int(pick) % tree.size()
  for other in 0..tree.size() {
    expect tree.holds(other, chosen) == (other == chosen or tree.ancestors(chosen).has(other))
    expect tree.children_of(other).has(chosen) == (tree.ancestors(chosen).last() == other)
  }
}

fn are_same_thing(first: Str, second: Str) -> Bool {
  var tree = Tree.new(["foods"])
  one = tree.add(root, [first])
  other = tree.add(root, [second])
  tree.is_same_thing(one, other)
}

// A host can tell any two of these apart.
const plain_names: List<Text> = [
  "chef's pa\u{302}te",
  "chef's pate",
  "chefs pate",
  "chef's pates",
  "chef's-pate",
  "chef'spate",
  "chef's pate.",
  "chef\"s pate",
  "'chefs pate'",
  "צ'יפס",
]

const some_apostrophes: List<Text> = ["'", "’", "‘", "‛", "ʼ", "ʻ", "′", "`", "´", "＇", "׳"]

const some_invisibles: List<Text> = [
  "\u{ad}",
  "\u{34f}",
  "\u{200b}",
  "\u{200c}",
  "\u{200d}",
  "\u{2060}",
  "\u{3164}",
  "\u{fe0f}",
  "\u{feff}",
]

// How a name is written: with which apostrophe, and what's hidden where in it.
data Disguise { apostrophe: u8, hidden: List<(u8, u8)>, in_capitals: Bool }

fn Disguise.apply(self, name: Str) -> Text {
  apostrophe = some_apostrophes[Int(@apostrophe) % some_apostrophes.size]
  var pieces = name.char_list().map(c => if c == '\'' { apostrophe } else { "{c}" })
  for (place, pick) in @hidden {
    at = Int(place) % (pieces.size + 1)
    invisible = some_invisibles[Int(pick) % some_invisibles.size]

    // Beside a space, it may be a word of its own.
    pieces.insert(at, if pieces.get(at) == " " { " {invisible}" } else { invisible })
  }

  if @in_capitals { pieces.join("").upper_ascii() } else { pieces.join("") }
}

test "whatever their apostrophes and invisible characters, names are the same if they read the same" (
  one: Disguise,
  other: Disguise,
) {
  for first in plain_names {
    for second in plain_names {
      expect are_same_thing(one.apply(first), other.apply(second)) == (first == second)
    }
  }
}
