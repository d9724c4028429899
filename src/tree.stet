// The tree of categories. A node with children is a category, and any other is a thing.
import ./spelling

// A node's position in its tree. A parent comes before its children.
pub type Node = Size

pub const root: Node = 0

// One of the names of a node.
pub data Term { node: Node, name: Text }

pub type Tree {
  parents: List<Node>,  // The root's entry isn't used.
  children: List<List<Node>>,
  names: List<List<Text>>,  // Each node's usual name, and then its synonyms.
  pub readonly terms_by_key: Index,
}
  claim @parents.size > 0
  claim every node in 1..@parents.size { @parents[node] < node }
  claim @children.size == @parents.size and @names.size == @parents.size

  // The lists of children agree with the parents.
  claim every node in 1..@parents.size { @children[@parents[node]].has(node) }
  claim every parent, children in @children {
    every child in children { 0 < child < @parents.size and @parents[child] == parent }
  }

  // The index has every name of every node under that name's key, and nothing else.
  claim every node, names in @names {
    every name in names { is_indexed(@terms_by_key, spelling.key(name), node, name) }
  }
  claim every key, terms in @terms_by_key {
    terms.size > 0 and every term in terms {
      term.node < @names.size
        and @names[term.node].has(term.name)
        and spelling.key(term.name) == key
    }
  }

type Index = Map<Text, List<Term>>

spec fn is_indexed(index: Index, key: Text, node: Int, name: Text) -> Bool {
  index.get(key) is some(terms) and any term in terms { term.node == node and term.name == name }
}

pub fn Tree.new(take root_names: List<Text>) -> Tree {
  require root_names.size > 0

  var terms_by_key: Index = Map()
  index_names(edit terms_by_key, root, root_names)
  Tree { parents: [root], children: [[]], names: [root_names], terms_by_key }
}

pub fn Tree.add(edit self, parent: Node, take names: List<Text>) -> Node {
  require parent < @size(), names.size > 0

  node = @size()
  @parents.push(parent)
  @children[parent].push(node)
  @children.push([])
  index_names(edit @terms_by_key, node, names)
  @names.push(names)
  node
}

fn index_names(edit index: Index, node: Node, names: [Text]) {
  claim every name in names { is_indexed(index, spelling.key(name), node, name) }
  claim every key, terms in old index { index.get(key) is some(now) and terms.is_prefix_of(now) }

  for name in names {
    index.get_or_insert(spelling.key(name), []).push(Term { node, name })
  }
}

pub fn Tree.size(self) -> Size { @parents.size }
pub fn Tree.name(self, node: Node) -> Str { @names[node][0] }
pub fn Tree.names_of(self, node: Node) -> [Text] { @names[node] }
pub fn Tree.children_of(self, node: Node) -> [Node] { @children[node] }
pub fn Tree.is_thing(self, node: Node) -> Bool { @children[node].is_empty() }

// Whether two nodes' first names read the same.
pub spec fn Tree.share_first_name(self, first: Int, second: Int) -> Bool {
  @names.get(first) is some([one, ..])
    and @names.get(second) is some([other, ..])
    and spelling.thing_key(one) == spelling.thing_key(other)
}

// A host may list one thing in several places. A shared synonym isn't enough.
pub fn Tree.is_same_thing(self, first: Node, second: Node) -> Bool {
  claim result == @share_first_name(first, second)

  spelling.thing_key(@name(first)) == spelling.thing_key(@name(second))
}

// How many levels below the root a node is.
pub spec fn Tree.depth(self, node: Int) -> Int {
  decreases max(node, 0)

  if 0 < node < @parents.size { 1 + @depth(@parents[node]) } else { 0 }
}

// Returns the categories that a node is in, from the root down to its parent.
pub fn Tree.ancestors(self, node: Node) -> List<Node> {
  claim result.size == @depth(node)

  var found = List<Node>(), at = node
  while at != root {
    at = @parents[at]
    found.push(at)
  }

  found.reversed()
}

// Whether `node` is `category` itself, or anywhere below it.
pub spec fn Tree.is_within(self, node: Int, category: Int) -> Bool {
  decreases max(node, 0)
  claim if result { category <= node }

  node == category or (0 < node < @parents.size and @is_within(@parents[node], category))
}

pub proof fn within_is_transitive(tree: Tree, node: Int, inner: Int, outer: Int) {
  decreases max(node, 0)
  claim if tree.is_within(node, inner) and tree.is_within(inner, outer) {
    tree.is_within(node, outer)
  }

  if 0 < node < tree.size() { within_is_transitive(tree, tree.parents[node], inner, outer) }
}

pub fn Tree.holds(self, category: Node, node: Node) -> Bool {
  require node < @size()
  claim result == @is_within(node, category)

  var at = node
  while at > category { at = @parents[at] }

  at == category
}

pub fn Tree.smallest_shared(self, first: Node, second: Node) -> Node {
  require first < @size(), second < @size()
  claim @is_within(first, result) and @is_within(second, result)

  // The categories that hold both are just the result and those above it.
  claim every category: Int {
    (@is_within(first, category) and @is_within(second, category)) == @is_within(result, category)
  }

  var left = first, right = second
  while left != right {
    invariant every category: Int {
      (@is_within(first, category) and @is_within(second, category))
        == (@is_within(left, category) and @is_within(right, category))
    }

    if left > right { left = @parents[left] } else { right = @parents[right] }
  }

  left
}
