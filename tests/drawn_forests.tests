import random
import ../treelayout { Blocks, count_forest_blocks, rearrange, rearrange_forest }
import ./calls { Call }
import ./plain
import ./trees { ForestRecipe, Labeled, Recipe, moved }
import ./trials { Trial }

// Returns how many trees kept their layout.
fn check(before: [Labeled], call: Call) -> Int {
  Call { roots, blocks, lookups, close_gaps, .. } = call
  order = call.order()
  expected = plain.forest_outcome(before, roots, blocks, lookups, order, close_gaps)
  var nodes = copy before
  report = rearrange_forest(edit nodes, roots, blocks, lookups, order, close_gaps)
  expect nodes == moved(before, expected.new_indexes) and report.trees == expected.trees
  expect List.filled_by(nodes.size, index => Int(report.new_index(index))) == expected.new_indexes

  // These have to hold even if the plain version has the rules wrong.
  new_roots = report.trees.map(tree => tree.root)
  expect new_roots.map(root => plain.outline(nodes[..report.length_in_use], root))
    == roots.map(root => plain.outline(before, root))
  new_lookups = lookups.map(index => Int(report.new_index(index)))
  expect report.blocks_before == plain.blocks_by_tree(before, roots, blocks, lookups).sum()
  expect report.blocks_after == plain.blocks_by_tree(nodes, new_roots, blocks, new_lookups).sum()
  expect report.blocks_after == count_forest_blocks(nodes, new_roots, blocks, new_lookups)
  expect report.blocks_after <= report.blocks_before
  expect report.length_in_use == plain.length_in_use(nodes, new_roots)

  var names = before.map(node => node.label)
  report.reorder(edit names)
  expect names == nodes.map(node => node.label)
  report.trees.count(tree => tree.kept_old_layout)
}

test "any forest ends up as the plain version says" (trial: Trial) {
  (whole, call) = trial.forest(close_gaps: each(false, true))
  _ = check(whole.nodes, call)
}

test "so do small ones, where the old layout often wins or ties" {
  close_gaps = each(false, true)
  var rng = random.new(1), none_kept = 0, some_kept = 0, all_kept = 0
  for seed in 0..8000 {
    tree = Recipe {
      seed: u32(seed),
      size: u8(rng.below(14)),
      reach: 3,
      outsiders: u8(rng.below(3)),
    }

    forest =
      ForestRecipe { tree, cuts: 2, is_pooled: rng.chance(0.7), trades: rng.chance(0.5) }.forest()
    lookups = forest.whole.lookups(List.filled_by(rng.below(6), _ => u8(rng.below(256))))
    visits = if rng.chance(0.5) { none } else { some(forest.whole.visits([3, 0, 1, 7, 2])) }
    blocks = Blocks { node_bytes: 2, block_bytes: 3 + rng.below(6) }
    call = Call { roots: forest.roots, blocks, lookups, visits, close_gaps }
    kept = check(forest.whole.nodes, call)
    none_kept += Int(kept == 0)
    some_kept += Int(0 < kept < forest.roots.size)
    all_kept += Int(1 < kept == forest.roots.size)
  }

  expect none_kept > 100 and some_kept > 100 and all_kept > 100
}

test "trees that lie one after another end up as with a call for each" (trial: Trial) {
  recipe = ForestRecipe { ..trial.recipe, is_pooled: true, trades: false }
  (whole, call) = Trial { ..trial, recipe }.forest(close_gaps: false)
  (blocks, lookups, order) = (call.blocks, call.lookups, call.order())

  var together = copy whole.nodes, singly = copy together
  report = rearrange_forest(edit together, call.roots, blocks, lookups, order)
  for at, root in call.roots {
    members = trees.members_under(singly, root)
    alone = rearrange(edit singly, root, blocks, lookups.filter(end => members.has(end)), order)
    tree = report.trees[at]
    expect (tree.root, tree.blocks_before, tree.blocks_after, tree.kept_old_layout)
      == (alone.root, alone.blocks_before, alone.blocks_after, alone.kept_old_layout)
  }

  expect together == singly
}
