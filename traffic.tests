import random
import ./grove
import ./tests/plain
import ./tests/trees { ForestRecipe, Recipe }

// Half of the counts are 0. The rest are small multiples of a power of two, so that many tie.
fn some_visits(size: Size, seed: u32, shift: Int) -> List<u64> {
  var rng = random.new(seed)
  List.filled_by(size, _ => u64(rng.below(2) * rng.below(8)) << shift)
}

// Unlike a Trial, this has blocks of up to 256 nodes, counts that tie, and arrays with no gaps.
data PackingCase {
  recipe: Recipe,
  is_solid: Bool,
  node: u8,
  block: u8,
  offset: u8,
  scale: u8,
  grain: u8,
}

fn PackingCase.tree_recipe(self) -> Recipe {
  Recipe { ..@recipe, outsiders: if @is_solid { 0 } else { @recipe.outsiders } }
}

fn PackingCase.blocks(self) -> Blocks {
  Blocks { node_bytes: @node % 8 + 1, block_bytes: Int(@block) + 1, offset: @offset }
}

test "the order is the plain version's, for any counts, blocks and jobs" (drawn: PackingCase) {
  (tree, blocks) = (drawn.tree_recipe().tree(), drawn.blocks())
  visits = some_visits(tree.nodes.size, drawn.recipe.seed, drawn.scale % 62)
  shape = Shape.of(tree.nodes, tree.root)
  var packing = Packing.of(shape, blocks, visits, false, Int(drawn.grain) + 1)
  expect packing.finish().map(index => Int(index))
    == plain.by_traffic(tree.nodes, tree.root, blocks, visits)
}

test "each tree of a forest is packed as it would be alone in its slots" (
  drawn: PackingCase,
  cuts: u8,
) {
  forest =
    ForestRecipe { tree: drawn.tree_recipe(), cuts, is_pooled: false, trades: false }.forest()
  (nodes, blocks, grain) = (forest.whole.nodes, drawn.blocks(), Int(drawn.grain) + 1)
  visits = some_visits(nodes.size, drawn.recipe.seed, each(0, drawn.scale % 62))
  shape = Shape.of_forest(nodes, forest.roots)
  close_gaps = each(false, true)
  order = in_order(shape, grove.tree_sizes(shape, grain), blocks, visits, close_gaps, grain)
  expect order.map(index => Int(index))
    == plain.shares(nodes, forest.roots, blocks, :by_traffic(visits), close_gaps)
      .flat_map(share => share.sources)
}
