import ./tests/trees { Recipe, Sizes }
import ./work { usual_grain }

data Trial { recipe: Recipe, sizes: Sizes, picks: List<u8>, counts: List<u64>, grain: u8 }

test "a proposal is the same however the work is shared" (trial: Trial) {
  tree = trial.recipe.tree()
  blocks = trial.sizes.blocks()
  lookups = tree.lookups(trial.picks)
  visits = tree.visits(trial.counts)
  order: Order = if each(false, true) { :van_emde_boas } else { :by_traffic(visits) }
  (close_gaps, grain) = (each(false, true), Int(trial.grain) + 1)
  expect Proposal.of(
    Shape.of(tree.nodes, tree.root, grain),
    blocks,
    lookups,
    order,
    close_gaps,
    grain,
  ) == Proposal.of(Shape.of(tree.nodes, tree.root), blocks, lookups, order, close_gaps, usual_grain)
}
