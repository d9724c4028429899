// Draws parts of the tree as text.
import ./tree { Node, Tree }

const max_catalog_size = 500  // A category with more nodes than this is shown a level at a time.

// Draws `top`, and the nodes below it that are shown, one to a line.
fn draw(tree: Tree, top: Node, is_shown: fn(Node) -> Bool, label: fn(Node) -> Text) -> Text {
  var lines = List<Text>()

  // Each has a node, the prefix for its own line, and the prefix for the lines below it.
  var pending: List<(Node, Text, Text)> = [(top, "", "")]
  while pending.pop() is some((node, lead, indentation)) {
    lines.push(lead + label(node))
    children = tree.children_of(node).filter(child => is_shown(child))
    for index, child in reverse children {
      (twig, stem) = if index == children.size - 1 { ("└─ ", "   ") } else { ("├─ ", "│  ") }
      pending.push((child, indentation + twig, indentation + stem))
    }
  }

  lines.join("\n")
}

// Draws a category and those below it, each with the things that are directly in it.
pub fn catalog(tree: Tree, top: Node) -> Text {
  is_whole = subtree_size(tree, top) <= max_catalog_size
  draw(
    tree,
    top,
    node => not tree.is_thing(node) and (is_whole or tree.ancestors(node).last() == top),
    node => if is_whole or node == top { with_things(tree, node) } else { "{tree.name(node)} ..." },
  )
}

fn subtree_size(tree: Tree, node: Node) -> Int {
  // allow(may-not-terminate): each call goes down a level, and a tree has at most 32.
  1 + tree.children_of(node).sum(child => subtree_size(tree, child))
}

fn with_things(tree: Tree, category: Node) -> Text {
  things = tree.children_of(category).filter(child => tree.is_thing(child))
  if things.is_empty() { return tree.name(category) }
  "{tree.name(category)}: {things.map(thing => tree.names_of(thing).join("/")).join(", ")}"
}

// Draws the lines of descent from `top` to each node that has a note.
pub fn family_tree(tree: Tree, top: Node, notes: Map<Node, List<Text>>) -> Text {
  var shown = Set.of(notes.keys())
  for node, _ in notes { shown.extend(tree.ancestors(node)) }
  draw(
    tree,
    top,
    node => shown.has(node),
    node => {
      name = tree.name(node)
      note = (notes.get(node) else return "{name}").join(", ")
      if tree.is_thing(node) { "{name}  <- {note}" } else { "{name}  [{note}]" }
    },
  )
}
