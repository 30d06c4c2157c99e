import ./tests/calls { Call }
import ./tests/trees { Labeled }
import ./tests/trials { Trial }
import ./work { usual_grain }

fn proposal_for(nodes: [Labeled], call: Call, grain: Grain) -> Proposal {
  shape = Shape.of(nodes, call.roots[0], grain)
  Proposal.of(shape, call.blocks, call.lookups, call.order(), call.close_gaps, grain)
}

test "a proposal is the same however the work is shared" (trial: Trial, grain: u8) {
  (tree, call) = trial.tree(close_gaps: each(false, true))
  expect proposal_for(tree.nodes, call, Int(grain) + 1)
    == proposal_for(tree.nodes, call, usual_grain)
}

fn forest_proposal_for(nodes: [Labeled], call: Call, grain: Grain) -> ForestProposal {
  shape = Shape.of_forest(nodes, call.roots, grain)
  ForestProposal.of(
    shape,
    call.roots,
    call.blocks,
    call.lookups,
    call.order(),
    call.close_gaps,
    grain,
  )
}

test "a forest's proposal is the same however the work is shared" (trial: Trial, grain: u8) {
  (whole, call) = trial.forest(close_gaps: each(false, true))
  expect forest_proposal_for(whole.nodes, call, Int(grain) + 1)
    == forest_proposal_for(whole.nodes, call, usual_grain)
}
