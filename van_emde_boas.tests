import ./tests/plain
import ./tests/trees { ForestRecipe, Recipe }

test "the order is the plain version's, however the work is shared" (recipe: Recipe, grain: u8) {
  tree = recipe.tree()
  expect order(Shape.of(tree.nodes, tree.root), Int(grain) + 1).map(index => Int(index))
    == plain.van_emde_boas(tree.nodes, tree.root, tree.nodes.size)
}

test "each tree of a forest is cut by its own height" (recipe: ForestRecipe, grain: u8) {
  forest = recipe.forest()
  nodes = forest.whole.nodes
  expect order(Shape.of_forest(nodes, forest.roots), Int(grain) + 1).map(index => Int(index))
    == forest.roots.flat_map(root => plain.van_emde_boas(nodes, root, nodes.size))
}
