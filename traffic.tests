import random
import ./tests/plain
import ./tests/trees { Recipe }

// Half of the counts are 0. The rest are small multiples of a power of two, so that many tie.
fn some_visits(size: Size, seed: u32, shift: Int) -> List<u64> {
  var rng = random.new(seed)
  List.filled_by(size, _ => u64(rng.below(2) * rng.below(8)) << shift)
}

data Trial { recipe: Recipe, is_solid: Bool, node: u8, block: u8, offset: u8, scale: u8, grain: u8 }

test "the order is the plain version's, for any counts, blocks and jobs" (trial: Trial) {
  tree = Recipe {
    ..trial.recipe,
    outsiders: if trial.is_solid { 0 } else { trial.recipe.outsiders },
  }.tree()

  blocks = Blocks {
    node_bytes: trial.node % 8 + 1,
    block_bytes: Int(trial.block) + 1,
    offset: trial.offset,
  }

  visits = some_visits(tree.nodes.size, trial.recipe.seed, trial.scale % 62)
  shape = Shape.of(tree.nodes, tree.root)
  var packing = Packing.of(shape, blocks, visits, Int(trial.grain) + 1)
  expect packing.finish().map(index => Int(index))
    == plain.by_traffic(tree.nodes, tree.root, blocks, visits)
}
