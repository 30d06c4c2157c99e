// The calls for an array that holds many trees.
part of treelayout

// Like `rearrange`, for all the listed trees at once. Their slots are pooled, and each tree in turn
// gets the lowest that are left. One that gets just the slots that it had keeps its old layout if
// that's better for its own lookups. If the total would then still rise, nothing changes.
//
// With `close_gaps`, they share the array's first slots instead, and the other nodes follow in the
// order that they had. If nothing changes, the gaps stay too, so only cut the array at the report's
// `length_in_use`. A node at 0 that's listed as the first root, such as a nil node, stays at 0.
pub fn rearrange_forest<T: Node>(
  edit nodes: [T],
  roots: [Int],
  blocks: Blocks,
  lookups: [Int],
  order: Order = :van_emde_boas,
  close_gaps: Bool = false,
) -> ForestReport fails NotATree | NotAForest | LookupOutsideTree | WrongVisitCount {
  spec graph = graph_of(old nodes)

  // Only a forest is ever rearranged. It's never refused, unless the lookups or visits don't fit
  // it.
  claim succeeds
    == (is_forest(graph, roots)
      and lookups.all(index => is_in_forest(graph, roots, index))
      and (if order is :by_traffic(visits) { visits.size == nodes.size } else { true }))
  claim if fails { identical(nodes, old nodes) }

  // Each node has a new index of its own, and the report has each root's.
  claim if succeeds {
    result.is_sound()
      and result.new_indexes().size == nodes.size
      and is_rearrangement(result.new_indexes())
      and result.trees.size == roots.size
      and every at, tree in result.trees { tree.root == result.new_indexes()[roots[at]] }
  }

  // There it has as many links as before, and each is still empty or leads to the same node,
  // whatever `set_link` does.
  claim if succeeds {
    every index, new_index in result.new_indexes() {
      has_right_links((old nodes)[index], nodes[new_index], result.new_indexes())
    }
  }

  // If `set_link` is proved, the node has the same contents too.
  claim if succeeds and is_set_link_proved<T>(result.new_indexes()) {
    every index, new_index in result.new_indexes() {
      are_alike((old nodes)[index], nodes[new_index])
    }
  }

  // So no node changes trees: any way down from a tree's root ends at the same node as before.
  claim if succeeds {
    every at, tree in result.trees {
      every route: graphs.Route {
        follow(graph_of(nodes), tree.root, route.turns)
          == redirected(follow(graph, roots[at], route.turns), result.new_indexes())
      }
    }
  }

  // A first root that's at 0 stays there.
  claim if succeeds and roots.first() == 0 { result.new_indexes()[0] == 0 }

  // The length in use is exact, and no way down from a root ever leads past it.
  claim if succeeds {
    0 <= result.length_in_use <= nodes.size
      and is_length_in_use(result.length_in_use, graph, roots, result.new_indexes())
  }

  claim if succeeds {
    every tree in result.trees {
      every route: graphs.Route {
        if follow(graph_of(nodes), tree.root, route.turns) is some(index) {
          index < result.length_in_use
        }
      }
    }
  }

  // The counts are true, for each tree and in total, and the total never rises.
  claim if succeeds {
    before = true_counts(graph, roots, blocks, lookups, none)
    after = true_counts(graph, roots, blocks, lookups, result.new_indexes())
    result.blocks_before == before.sum()
      and result.blocks_after == after.sum()
      and every at, tree in result.trees {
        tree.blocks_before == before[at] and tree.blocks_after == after[at]
      }
  }

  claim if succeeds { result.blocks_after <= result.blocks_before }

  // The proposal is taken unless its total is worse, and then nothing changes.
  claim if succeeds {
    proposed = ForestProposal.of(
      Shape.of_forest(old nodes, roots),
      roots,
      blocks,
      lookups,
      order,
      close_gaps,
      usual_grain,
    )
    if proposed.blocks_after.sum() > result.blocks_before {
      identical(nodes, old nodes)
        and every at, tree in result.trees { tree.kept_old_layout and tree.root == roots[at] }
    } else {
      result.new_indexes() == proposed.new_indexes
    }
  }

  check_visits(order, nodes.size)
  shape = Shape.of_forest(nodes, roots)
  proof shape.has_the_forest(graph, roots)
  proof graphs.routes_end_in_the_forest(graph, roots)
  sample.check_lookups(shape, lookups)
  spec forest = shape
  ForestProposal {
    new_indexes,
    spare,
    sizes,
    blocks_before,
    blocks_after,
    is_kept,
    length_before,
    length_after,
  } = ForestProposal.of(shape, roots, blocks, lookups, order, close_gaps, usual_grain)

  proof sample.the_forest_has_true_counts(
    blocks_before, forest, graph, roots, blocks, lookups, none,
  )

  (total_before, total_after) = (blocks_before.sum(), blocks_after.sum())
  if total_after > total_before {
    spec unmoved = range_list(0, nodes.size).map(index => u32(index))
    proof sample.staying_put_changes_no_counts(graph, roots, blocks, lookups, unmoved)
    proof forest.gives_the_length(graph, roots, length_before, none, unmoved)
    return ForestReport {
      trees: work.filled_by(roots.size, usual_grain, tree => TreeReport {
        root: roots[tree],
        node_count: sizes[tree],
        blocks_before: blocks_before[tree],
        blocks_after: blocks_before[tree],
        kept_old_layout: true,
      }),
      blocks_before: total_before,
      blocks_after: total_before,
      length_in_use: length_before,
      moves: Moves.unmoved(nodes.size),
    }
  }

  if roots.first() == 0 and new_indexes[0] != 0 { panic("the first root gets the lowest slot") }

  trees = work.filled_by(roots.size, usual_grain, tree => TreeReport {
    root: new_indexes[roots[tree]],
    node_count: sizes[tree],
    blocks_before: blocks_before[tree],
    blocks_after: blocks_after[tree],
    kept_old_layout: is_kept[tree],
  })

  spec taken = new_indexes
  made = Moves.make(edit nodes, new_indexes, spare)
  proof forest.gives_the_length(graph, roots, length_after, taken, taken)
  proof sample.the_forest_has_true_counts(
    blocks_after, forest, graph, roots, blocks, lookups, taken,
  )
  proof links.routes_follow_each_tree(old nodes, nodes, taken, roots)

  ForestReport {
    trees,
    blocks_before: total_before,
    blocks_after: total_after,
    length_in_use: length_after,
    moves: made,
  }
}

// Like count_blocks. A lookup may end in any of the trees, and starts at that one's root.
pub fn count_forest_blocks<T: Node>(nodes: [T], roots: [Int], blocks: Blocks, lookups: [Int]) -> Int
    fails NotATree | NotAForest | LookupOutsideTree {
  spec graph = graph_of(nodes)
  claim succeeds
    == (is_forest(graph, roots) and lookups.all(index => is_in_forest(graph, roots, index)))
  claim if succeeds {
    result == true_counts(graph, roots, blocks, lookups, none).sum()
  }

  shape = Shape.of_forest(nodes, roots)
  proof shape.has_the_forest(graph, roots)
  sample.check_lookups(shape, lookups)
  paths = Sample.of(shape, lookups, usual_grain)
  counts = paths.blocks_by_tree(roots, blocks, none)
  proof {
    paths.counts_trees_truly(counts, shape, roots, blocks, lookups, none)
    sample.the_forest_has_true_counts(counts, shape, graph, roots, blocks, lookups, none)
  }

  counts.sum()
}
