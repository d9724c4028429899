import ./samples { node, pantry }
import ./tree { root }

expect catalog(pantry(), root) == """
  foods
  ├─ fruits: melon
  │  ├─ citrus: lemon, lime, mandarin/tangerine
  │  └─ berries: cherry, grape
  ├─ vegetables: eggplant/aubergine, bell pepper/pepper, chili/pepper/jalapeño, pea
  └─ breads: bagel, pita, pretzel
  """

test "a large category is shown a level at a time" {
  var tree = pantry()
  for number in 0..500 { _ = tree.add(node(tree, "citrus"), ["hybrid {number}"]) }
  expect catalog(tree, node(tree, "fruits")) == "fruits: melon\n├─ citrus ...\n└─ berries ..."
}

test "a category of 500 entries is shown whole, and one of 501 isn't" {
  var tree = Tree.new(["foods"])
  citrus = tree.add(root, ["citrus"])
  while tree.size() < 500 { _ = tree.add(citrus, ["hybrid {tree.size()}"]) }
  expect catalog(tree, root).ends_with("hybrid 499")
  _ = tree.add(citrus, ["lime"])
  expect catalog(tree, root) == "foods\n└─ citrus ..."
}
