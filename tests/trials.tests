// The generated input of most tests: an array, block sizes, lookups and visit counts.
import ./calls { Call }
import ./trees { ForestRecipe, Sizes, Tree }

pub data Trial { recipe: ForestRecipe, sizes: Sizes, picks: List<u8>, counts: List<u64> }

// Returns the recipe's tree, uncut, and a call for it. The test runs with each order.
pub fn Trial.tree(self, close_gaps: Bool) -> (Tree, Call) {
  tree = @recipe.tree.tree()
  (tree, @call_on(tree, [tree.root], close_gaps))
}

// The same for its forest, which has the roots that the call lists.
pub fn Trial.forest(self, close_gaps: Bool) -> (Tree, Call) {
  forest = @recipe.forest()
  (forest.whole, @call_on(forest.whole, forest.roots, close_gaps))
}

fn Trial.call_on(self, whole: Tree, roots: List<Int>, close_gaps: Bool) -> Call {
  Call {
    roots,
    blocks: @sizes.blocks(),
    lookups: whole.lookups(@picks),
    visits: each(none, some(whole.visits(@counts))),
    close_gaps,
  }
}
