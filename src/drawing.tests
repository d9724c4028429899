import ./samples { node, pantry }
import ./tree { root }

expect catalog(pantry(), root) == """
  foods
  ├─ fruits: melon
  │  ├─ citrus: lemon, lime, mandarin/tangerine
  │  └─ berries: cherry, grape
  ├─ vegetables: eggplant/aubergine, bell pepper/pepper, chili/pepper/jalapeño, pea
  └─ breads: bagel, pita, pretzel
  """

test "a large category is shown a level at a time" {
  var tree = pantry()
  for number in 0..500 { _ = tree.add(node(tree, "citrus"), ["hybrid {number}"]) }
  expect catalog(tree, node(tree, "fruits")) == "fruits: melon\n├─ citrus ...\n└─ berries ..."
}
