// Trees and times that the tests share.
import ./tree { Node, Tree }
import ./tree_file

pub const pantry_outline = """
  foods
    fruits
      citrus
        lemon
        lime
        mandarin, tangerine
      berries
        cherry
        grape
      melon
    vegetables, veg
      eggplant, aubergine
      bell pepper, pepper
      chili, pepper, jalapeño
      pea
    breads
      bagel
      pita
      pretzel
  """

pub fn pantry() -> Tree {
  tree_file.parse(pantry_outline) catch _ { panic("a bad sample") }
}

pub fn node(tree: Tree, name: Str) -> Node {
  for at in 0..tree.size() {
    if tree.names_of(at).any(each => each == name) { return at }
  }

  panic("the tree has no {name}")
}

// Makes a tree of any shape: each number picks the parent of one more node.
pub fn grown(picks: [u8]) -> Tree {
  var tree = Tree.new(["n0"])
  for pick in picks { _ = tree.add(Int(pick) % tree.size(), ["n{tree.size()}"]) }
  tree
}

pub fn at(elapsed: Duration) -> MonotonicTime { MonotonicTime.distant_past() + elapsed }

// Every name has the letters A and B and starts with A, so any round allows every thing.
pub const syllables_outline = """
  abab
    abb
      ab1, ab01
      ab2, aaab
    aab
      ab3, aaab
      ab4
  """
