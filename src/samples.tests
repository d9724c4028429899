// Trees, times and a count of slips that the tests share.
import ./tree { Node, Tree }
import ./tree_file

pub const pantry_outline = """
  foods
    fruits
      citrus
        lemon
        lime
        mandarin, tangerine
      berries
        cherry
        grape
      melon
    vegetables, veg
      eggplant, aubergine
      bell pepper, pepper
      chili, pepper, jalapeño
      pea
    breads
      bagel
      pita
      pretzel
  """

pub fn pantry() -> Tree {
  tree_file.parse(pantry_outline) catch _ { panic("a bad sample") }
}

pub fn node(tree: Tree, name: Str) -> Node {
  for at in 0..tree.size() {
    if tree.names_of(at).any(each => each == name) { return at }
  }

  panic("the tree has no {name}")
}

// Makes a tree of any shape: each number picks the parent of one more node.
pub fn grown(picks: [u8]) -> Tree {
  var tree = Tree.new(["n0"])
  for pick in picks { _ = tree.add(Int(pick) % tree.size(), ["n{tree.size()}"]) }
  tree
}

pub fn at(elapsed: Duration) -> MonotonicTime { MonotonicTime.distant_past() + elapsed }

// Every name has the letters A and B and starts with A, so any round allows every thing.
pub const syllables_outline = """
  abab
    abb
      ab1, ab01
      ab2, aaab
    aab
      ab3, aaab
      ab4
  """

// The textbook table of edit distances, with swaps.
pub fn distance(a: [Char], b: [Char]) -> Int {
  var cost = List.filled_by(a.size + 1, i => List.filled_by(b.size + 1, j => i + j))
  for i in 1..=a.size {
    for j in 1..=b.size {
      change = if a[i - 1] == b[j - 1] { 0 } else { 1 }
      cost[i][j] = min(cost[i - 1][j - 1] + change, min(cost[i - 1][j], cost[i][j - 1]) + 1)
      if i > 1 and j > 1 and a[i - 1] == b[j - 2] and a[i - 2] == b[j - 1] {
        cost[i][j] = min(cost[i][j], cost[i - 2][j - 2] + 1)
      }
    }
  }

  cost[a.size][b.size]
}
