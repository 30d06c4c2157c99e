import ./tests/plain
import ./tests/trees { Recipe }

test "the order is the plain version's, however the work is shared" (recipe: Recipe, grain: u8) {
  tree = recipe.tree()
  expect order(Shape.of(tree.nodes, tree.root), Int(grain) + 1).map(index => Int(index))
    == plain.van_emde_boas(tree.nodes, tree.root, tree.nodes.size)
}
