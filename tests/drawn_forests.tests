import random
import ../treelayout { Blocks, Order, count_forest_blocks, rearrange, rearrange_forest }
import ./plain
import ./trees { Forest, ForestRecipe, Recipe, Sizes, moved }

// Returns how many trees kept their layout.
fn check(forest: Forest, blocks: Blocks, lookups: [Int], order: Order, close_gaps: Bool) -> Int {
  (before, roots) = (forest.whole.nodes, forest.roots)
  expected = plain.forest_outcome(before, roots, blocks, lookups, order, close_gaps)
  var nodes = copy before
  report = rearrange_forest(edit nodes, roots, blocks, lookups, order, close_gaps)
  expect nodes == moved(before, expected.new_indexes) and report.trees == expected.trees
  expect List.filled_by(nodes.size, index => Int(report.new_index(index))) == expected.new_indexes

  // These have to hold even if the plain version has the rules wrong.
  new_roots = report.trees.map(tree => tree.root)
  expect new_roots.map(root => plain.outline(nodes[..report.length_in_use], root))
    == roots.map(root => plain.outline(before, root))
  new_lookups = lookups.map(index => Int(report.new_index(index)))
  expect report.blocks_before == plain.blocks_by_tree(before, roots, blocks, lookups).sum()
  expect report.blocks_after == plain.blocks_by_tree(nodes, new_roots, blocks, new_lookups).sum()
  expect report.blocks_after == count_forest_blocks(nodes, new_roots, blocks, new_lookups)
  expect report.blocks_after <= report.blocks_before
  expect report.length_in_use == plain.length_in_use(nodes, new_roots)

  var names = before.map(node => node.label)
  report.reorder(edit names)
  expect names == nodes.map(node => node.label)
  report.trees.count(tree => tree.kept_old_layout)
}

data Trial { recipe: ForestRecipe, sizes: Sizes, picks: List<u8>, counts: List<u64> }

test "any forest ends up as the plain version says" (trial: Trial) {
  forest = trial.recipe.forest()
  visits = forest.whole.visits(trial.counts)
  order = each(Order.van_emde_boas, :by_traffic(visits))
  _ = check(
    forest,
    trial.sizes.blocks(),
    forest.whole.lookups(trial.picks),
    order,
    each(false, true),
  )
}

test "so do small ones, where the old layout often wins or ties" {
  close_gaps = each(false, true)
  var rng = random.new(1), none_kept = 0, some_kept = 0, all_kept = 0
  for seed in 0..8000 {
    tree = Recipe {
      seed: u32(seed),
      size: u8(rng.below(14)),
      reach: 3,
      outsiders: u8(rng.below(3)),
    }

    forest =
      ForestRecipe { tree, cuts: 2, is_pooled: rng.chance(0.7), trades: rng.chance(0.5) }.forest()
    lookups = forest.whole.lookups(List.filled_by(rng.below(6), _ => u8(rng.below(256))))
    visits = forest.whole.visits([3, 0, 1, 7, 2])
    order: Order = if rng.chance(0.5) { :van_emde_boas } else { :by_traffic(visits) }
    blocks = Blocks { node_bytes: 2, block_bytes: 3 + rng.below(6) }
    kept = check(forest, blocks, lookups, order, close_gaps)
    none_kept += Int(kept == 0)
    some_kept += Int(0 < kept < forest.roots.size)
    all_kept += Int(1 < kept == forest.roots.size)
  }

  expect none_kept > 100 and some_kept > 100 and all_kept > 100
}

test "trees that lie one after another end up as with a call for each" (trial: Trial) {
  forest = ForestRecipe { ..trial.recipe, is_pooled: true, trades: false }.forest()
  (blocks, lookups) = (trial.sizes.blocks(), forest.whole.lookups(trial.picks))
  visits = forest.whole.visits(trial.counts)
  order = each(Order.van_emde_boas, :by_traffic(visits))

  var together = copy forest.whole.nodes, singly = copy together
  report = rearrange_forest(edit together, forest.roots, blocks, lookups, order)
  for at, root in forest.roots {
    members = trees.members_under(singly, root)
    alone = rearrange(edit singly, root, blocks, lookups.filter(end => members.has(end)), order)
    tree = report.trees[at]
    expect (tree.root, tree.blocks_before, tree.blocks_after, tree.kept_old_layout)
      == (alone.root, alone.blocks_before, alone.blocks_after, alone.kept_old_layout)
  }

  expect together == singly
}
