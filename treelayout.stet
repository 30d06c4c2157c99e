// Rearranges a tree or a forest in its array, so that its lookups touch fewer blocks of memory.

pub module

part forest, reports

import ./blocks as cache
import ./faults
import ./graphs {
  follow, graph_of, is_forest, is_in_forest, is_in_tree, is_length_in_use, is_tree, true_count,
  true_counts,
}
import ./links { has_right_links, is_set_link_proved, redirected }
import ./moves { Moves }
import ./node { are_alike }
import ./proposal { ForestProposal, Proposal }
import ./sample { Sample }
import ./shape { Shape }
import ./swaps { is_rearrangement }
import ./work { usual_grain }

pub type ByteCount = cache.ByteCount

pub trait Node = node.Node
pub type Blocks = cache.Blocks
pub type NotATree = faults.NotATree
pub type NotAForest = faults.NotAForest
pub type LookupOutsideTree = sample.LookupOutsideTree

pub type Order =
  // Groups nodes recursively by height. This suits every block size at once.
  | van_emde_boas
  // Packs the busiest paths into blocks of the given size. It takes how often the node at each
  // index was visited, and counts a node as at least as busy as its children together.
  | by_traffic(visits: [u64])

// There has to be one visit count for each node in the array.
pub data WrongVisitCount { nodes: Int, visits: Int }

WrongVisitCount is Shown {
  fn text(self) -> Text { "there are {@visits} visit counts for {@nodes} nodes" }
}

// Moves the nodes of the tree at `root` into a better order, and rewrites the links to them. The
// lookups judge the new layout, as in count_blocks, and the old one stays if it touches fewer
// blocks. Nodes that the root doesn't reach stay where they are. A call that fails changes nothing.
//
// With `close_gaps`, the new layout gives the tree the array's first slots, and the other nodes
// follow in the order that they had. If the old layout stays, so do its gaps, so only cut the array
// at the report's `length_in_use`.
pub fn rearrange<T: Node>(
  edit nodes: [T],
  root: Int,
  blocks: Blocks,
  lookups: [Int],
  order: Order = :van_emde_boas,
  close_gaps: Bool = false,
) -> Report fails NotATree | LookupOutsideTree | WrongVisitCount {
  spec graph = graph_of(old nodes)

  // Only a tree is ever rearranged. It's never refused, unless the lookups or visits don't fit it.
  claim succeeds
    == (is_tree(graph, root)
      and lookups.all(index => is_in_tree(graph, root, index))
      and (if order is :by_traffic(visits) { visits.size == nodes.size } else { true }))
  claim if fails { identical(nodes, old nodes) }

  // Each node has a new index of its own, and the report has the root's.
  claim if succeeds {
    result.is_sound()
      and result.new_indexes().size == nodes.size
      and is_rearrangement(result.new_indexes())
      and result.root == result.new_indexes()[root]
  }

  // There it has as many links as before, and each is still empty or leads to the same node,
  // whatever `set_link` does.
  claim if succeeds {
    every index, new_index in result.new_indexes() {
      has_right_links((old nodes)[index], nodes[new_index], result.new_indexes())
    }
  }

  // If `set_link` is proved, the node has the same contents too.
  claim if succeeds and is_set_link_proved<T>(result.new_indexes()) {
    every index, new_index in result.new_indexes() {
      are_alike((old nodes)[index], nodes[new_index])
    }
  }

  // So any way down from the root ends at the same node as before, or at none if it did before.
  claim if succeeds {
    every route: graphs.Route {
      follow(graph_of(nodes), result.root, route.turns)
        == redirected(follow(graph, root, route.turns), result.new_indexes())
    }
  }

  // The length in use is exact, and no way down from the root ever leads past it.
  claim if succeeds {
    0 < result.length_in_use <= nodes.size
      and is_length_in_use(result.length_in_use, graph, [root], result.new_indexes())
  }

  claim if succeeds {
    every route: graphs.Route {
      if follow(graph_of(nodes), result.root, route.turns) is some(index) {
        index < result.length_in_use
      }
    }
  }

  // The counts are true, for where the nodes were and where they are now.
  claim if succeeds {
    result.blocks_before == true_count(graph, root, blocks, lookups, none)
      and result.blocks_after == true_count(graph, root, blocks, lookups, result.new_indexes())
  }

  // The new layout is taken unless it's worse, and the sample lookups are never left worse off.
  claim if succeeds and lookups.is_empty() { not result.kept_old_layout }
  claim if succeeds {
    proposed =
      Proposal.of(Shape.of(old nodes, root), blocks, lookups, order, close_gaps, usual_grain)
    result.kept_old_layout == (proposed.blocks_after > proposed.blocks_before)
      and (result.kept_old_layout or result.new_indexes() == proposed.new_indexes)
      and proposed.blocks_before == result.blocks_before
      and (not is_rearrangement(proposed.new_indexes)
        or proposed.blocks_after == true_count(graph, root, blocks, lookups, proposed.new_indexes))
  }

  claim if succeeds { result.blocks_after <= result.blocks_before }
  claim if succeeds and result.kept_old_layout {
    identical(nodes, old nodes)
      and result.root == root
      and result.blocks_after == result.blocks_before
  }

  check_visits(order, nodes.size)
  shape = Shape.of(nodes, root)
  proof shape.has_the_forest(graph, [root])
  sample.check_lookups(shape, lookups)
  spec tree = shape
  Proposal { new_indexes, spare, blocks_before, blocks_after, length_before, length_after } =
    Proposal.of(shape, blocks, lookups, order, close_gaps, usual_grain)
  proof {
    sample.the_shape_gives_true_counts(tree, graph, root, blocks, lookups, none)
    sample.the_shape_gives_true_counts(tree, graph, root, blocks, lookups, new_indexes)
  }

  if blocks_after > blocks_before {
    spec unmoved = range_list(0, nodes.size).map(index => u32(index))
    proof {
      sample.staying_put_changes_no_count(graph, root, blocks, lookups, unmoved)
      tree.gives_the_length(graph, [root], length_before, none, unmoved)
    }

    return Report {
      root,
      blocks_before,
      blocks_after: blocks_before,
      kept_old_layout: true,
      length_in_use: length_before,
      moves: Moves.unmoved(nodes.size),
    }
  }

  new_root = new_indexes[root]
  spec taken = new_indexes
  made = Moves.make(edit nodes, new_indexes, spare)
  proof tree.gives_the_length(graph, [root], length_after, taken, taken)
  proof links.routes_follow_the_nodes(old nodes, nodes, taken, root)

  Report {
    root: new_root,
    blocks_before,
    blocks_after,
    kept_old_layout: false,
    length_in_use: length_after,
    moves: made,
  }
}

fn check_visits(order: Order, nodes: Size) fails WrongVisitCount {
  if order is :by_traffic(visits) and visits.size != nodes {
    fail WrongVisitCount { nodes, visits: visits.size }
  }
}

// Returns how many blocks the lookups touch in all. Each is given as the index of the node where
// it ends. It reads every node from the root to there, and pays once for each block among them.
pub fn count_blocks<T: Node>(nodes: [T], root: Int, blocks: Blocks, lookups: [Int]) -> Int
    fails NotATree | LookupOutsideTree {
  spec graph = graph_of(nodes)
  claim succeeds == (is_tree(graph, root) and lookups.all(index => is_in_tree(graph, root, index)))
  claim if succeeds { result == true_count(graph, root, blocks, lookups, none) }

  shape = Shape.of(nodes, root)
  proof shape.has_the_forest(graph, [root])
  sample.check_lookups(shape, lookups)
  paths = Sample.of(shape, lookups, usual_grain)
  proof {
    paths.counts_truly(shape, blocks, lookups, none)
    sample.the_shape_gives_true_counts(shape, graph, root, blocks, lookups, none)
  }

  paths.blocks_touched(blocks, none)
}
