import ./tests/plain
import ./tests/trees { ForestRecipe, Recipe, Sizes }

test "lookups cost the same in batches and regions of any size" (
  recipe: Recipe,
  sizes: Sizes,
  picks: [u8],
  batch: u8,
  grain: u8,
) {
  tree = recipe.tree()
  lookups = tree.lookups(picks)
  paths = Sample.of(Shape.of(tree.nodes, tree.root), lookups, Int(grain) + 1, batch % 8 + 1)
  expect paths.blocks_touched(sizes.blocks(), none)
    == plain.blocks_touched(tree.nodes, tree.root, sizes.blocks(), lookups)
}

test "each tree of a forest is counted by itself" (
  recipe: ForestRecipe,
  sizes: Sizes,
  picks: [u8],
  batch: u8,
  grain: u8,
) {
  forest = recipe.forest()
  (nodes, lookups) = (forest.whole.nodes, forest.whole.lookups(picks))
  paths = Sample.of(Shape.of_forest(nodes, forest.roots), lookups, Int(grain) + 1, batch % 8 + 1)
  expect paths.blocks_by_tree(forest.roots, sizes.blocks(), none)
    == plain.blocks_by_tree(nodes, forest.roots, sizes.blocks(), lookups)
}
