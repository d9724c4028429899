import ./samples { node, pantry }
import ./tree_file

fn is_allowed(branch: Str, restriction: Restriction, name: Str) -> Bool {
  tree = pantry()
  challenge = Challenge { branch: node(tree, branch), restriction }
  challenge.allows(tree, Term { node: node(tree, name), name })
}

expect is_allowed("veg", :has('b'), "aubergine")
expect not is_allowed("veg", :has('b'), "eggplant")
expect is_allowed("veg", :has('n'), "jalapeño")
expect is_allowed("fruits", :starts_with('l'), "lemon")
expect not is_allowed("fruits", :starts_with('l'), "melon")
expect is_allowed("fruits", :lacks('o'), "lime")
expect not is_allowed("fruits", :lacks('o'), "lemon")
expect not is_allowed("fruits", :lacks('o'), "pita")
expect not is_allowed("fruits", :lacks('o'), "citrus")

test "a restriction ignores case, accents and punctuation, in any alphabet" {
  (name, first, later) =
    each(("Éclair", 'e', 'r'), ("'Nduja", 'n', 'j'), ("bell PEPPER", 'b', 'p'), ("Лимон", 'л', 'н'))
  tree = tree_file.parse("foods\n {name}")
  for letter in [first, later, 'z', 'ж'] {
    has_it = letter == first or letter == later
    for (restriction, expected) in [
      (Restriction.starts_with(letter), letter == first),
      (Restriction.has(letter), has_it),
      (Restriction.lacks(letter), not has_it),
    ] {
      expect Challenge { branch: 0, restriction }.allows(tree, Term { node: 1, name }) == expected
    }
  }
}

// Each has a letter, and its form at the end of a word.
const two_forms: List<(Char, Char)> = [
  ('כ', 'ך'),
  ('מ', 'ם'),
  ('נ', 'ן'),
  ('פ', 'ף'),
  ('צ', 'ץ'),
  ('σ', 'ς'),
]

test "for every kind of restriction, a final form is its own letter, and no other" {
  (ordinary, final) = each(two_forms)
  name = each("{final}", "{final}א", "א{final}", "א{final} א", "א{ordinary}", "א{final}\u{5b0}")
  tree = tree_file.parse("foods\n {name}")
  for (letter, _) in two_forms {
    for (restriction, expected) in [
      (Restriction.starts_with(letter), letter == ordinary and not name.starts_with("א")),
      (Restriction.has(letter), letter == ordinary),
      (Restriction.lacks(letter), letter != ordinary),
    ] {
      expect Challenge { branch: 0, restriction }.allows(tree, Term { node: 1, name }) == expected
    }
  }
}

test "a round announces a letter's ordinary form, even if the tree has only its final one" {
  (ordinary, final) = each(two_forms)
  tree = tree_file.parse("0\n 1\n  2{final}\n  3{final}\n 4{final}")
  expect restrictions(tree) == [:starts_with(ordinary), :has(ordinary), :lacks(ordinary)]
  deck = Deck.of(tree) else panic("no deck")
  expect deck.cards.map(card => (card.challenge.restriction, card.allowed_things))
    == [(:has(ordinary), 3)]
}

fn allowed_things(tree: Tree, challenge: Challenge) -> List<Node> {
  var things = List<Node>()
  for thing in 0..tree.size() {
    if tree.names_of(thing).any(name => challenge.allows(tree, Term { node: thing, name })) {
      things.push(thing)
    }
  }

  things
}

test "every built-in challenge has room for two pairs to score" {
  tree = tree_file.parse(tree_file.built_in)
  deck = Deck.of(tree) else panic("no deck")
  expect deck.cards.size > 200
  for card in deck.cards {
    things = allowed_things(tree, card.challenge)
    expect things.size == card.allowed_things
    parts = tree.children_of(card.challenge.branch)
    expect parts.count(part => things.count(thing => tree.holds(part, thing)) >= 2) >= 2
  }
}

test "the built-in restrictions are of all three kinds, and each rules out a quarter of its branch" {
  tree = tree_file.parse(tree_file.built_in)
  deck = Deck.of(tree) else panic("no deck")
  expect deck.cards.any(card => card.challenge.restriction is :starts_with(_))
  expect deck.cards.any(card => card.challenge.restriction is :has(_))
  expect deck.cards.any(card => card.challenge.restriction is :lacks(_))
  for card in deck.cards {
    everything = allowed_things(tree, Challenge { ..card.challenge, restriction: :lacks('ж') })
    expect 4 * (everything.size - card.allowed_things) >= everything.size
  }
}

test "a drawn challenge is in a new branch, with enough things for the players" {
  tree = tree_file.parse(tree_file.built_in)
  deck = Deck.of(tree) else panic("no deck")
  players = each(3, 8)
  var rng = random.new(1), last: Node? = none
  for _ in 0..50 {
    challenge = deck.draw(players, last, edit rng)
    expect challenge.branch != last
    expect allowed_things(tree, challenge).size >= 3 * players
    last = challenge.branch
  }
}

test "the smallest tree that can be won is playable by any number" {
  tree = tree_file.parse("еда\n фрукты\n  лимон\n  лайм\n хлеб")
  deck = Deck.of(tree) else panic("no deck")
  var rng = random.new(1)
  expect allowed_things(tree, deck.draw(100, 0, edit rng)).size == 3
}

expect Deck.of(tree_file.parse("foods\n lemon\n lime\n pita")) is none
expect Deck.of(tree_file.parse("foods\n citrus\n  lemon\n  lime")) is none
