import ./tests/trees { ForestRecipe, Sizes }
import ./work { usual_grain }

data Trial { recipe: ForestRecipe, sizes: Sizes, picks: List<u8>, counts: List<u64> }

fn Trial.proposal(self, is_by_traffic: Bool, close_gaps: Bool, grain: Grain) -> ForestProposal {
  forest = @recipe.forest()
  (lookups, visits) = (forest.whole.lookups(@picks), forest.whole.visits(@counts))
  order: Order = if is_by_traffic { :by_traffic(visits) } else { :van_emde_boas }
  shape = Shape.of_forest(forest.whole.nodes, forest.roots, grain)
  ForestProposal.of(shape, forest.roots, @sizes.blocks(), lookups, order, close_gaps, grain)
}

test "a forest's proposal is the same however the work is shared" (trial: Trial, grain: u8) {
  (is_by_traffic, close_gaps) = (each(false, true), each(false, true))
  expect trial.proposal(is_by_traffic, close_gaps, Int(grain) + 1)
    == trial.proposal(is_by_traffic, close_gaps, usual_grain)
}
