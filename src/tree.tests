import ./samples { grown, node, pantry }

test "the smallest shared category of two things" {
  tree = pantry()
  (first, second, shared) = each(
    ("lemon", "lime", "citrus"),
    ("lemon", "grape", "fruits"),
    ("melon", "lime", "fruits"),
    ("pita", "lime", "foods"),
  )
  expect tree.name(tree.smallest_shared(node(tree, first), node(tree, second))) == shared
}

test "a node is held by its ancestors and itself alone" (picks: List<u8>, pick: u8) {
  tree = grown(picks)
  chosen = Int(pick) % tree.size()
  for other in 0..tree.size() {
    expect tree.holds(other, chosen) == (other == chosen or tree.ancestors(chosen).has(other))
    expect tree.children_of(other).has(chosen) == (tree.ancestors(chosen).last() == other)
  }
}
