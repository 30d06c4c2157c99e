// Rearranges a tree or a forest in its array, so that its lookups touch fewer blocks of memory.

pub module

part forest

import parallel
import ./blocks as cache
import ./faults
import ./forest_proposal { ForestProposal }
import ./graphs {
  follow, graph_of, is_forest, is_in_forest, is_in_tree, is_length_in_use, is_tree, true_count,
  true_counts,
}
import ./links { has_right_links, is_repaired, is_set_link_proved, redirected }
import ./node { are_alike, max_array_size }
import ./proposal { Proposal }
import ./sample { Sample }
import ./shape { Shape }
import ./swaps { Swaps, is_rearrangement }
import ./work { Grain, usual_grain }

pub type ByteCount = cache.ByteCount

pub trait Node = node.Node
pub type Blocks = cache.Blocks
pub type NotATree = faults.NotATree
pub type NotAForest = faults.NotAForest
pub type LookupOutsideTree = sample.LookupOutsideTree

pub type Order =
  // Groups nodes recursively by height. This suits every block size at once.
  | van_emde_boas
  // Packs the busiest paths into blocks of the given size. It takes how often the node at each
  // index was visited, and counts a node as at least as busy as its children together.
  | by_traffic(visits: [u64])

// There has to be one visit count for each node in the array.
pub data WrongVisitCount { nodes: Int, visits: Int }

WrongVisitCount is Shown {
  fn text(self) -> Text { "there are {@visits} visit counts for {@nodes} nodes" }
}

data Moves { new_indexes: List<u32>, swaps: Swaps }

pub type Report {
  // The root's index now.
  pub readonly root: Int,
  // How many blocks the lookups touched in the array as it was, and how many they touch now.
  pub readonly blocks_before: Int,
  pub readonly blocks_after: Int,
  // The new layout would have touched more blocks, so nothing was changed.
  pub readonly kept_old_layout: Bool,
  // One more than the highest index that a node of the tree now has. The array may be cut there.
  pub readonly length_in_use: Int,
  array_size: Size,
  // This is none if nothing moved.
  moves: Moves?,
} where array_size <= max_array_size

// Moves the nodes of the tree at `root` into a better order, and rewrites the links to them. The
// lookups judge the new layout, as in count_blocks, and the old one stays if it touches fewer
// blocks. Nodes that the root doesn't reach stay where they are. A call that fails changes nothing.
//
// With `close_gaps`, the new layout gives the tree the array's first slots, and the other nodes
// follow in the order that they had. If the old layout stays, so do its gaps, so only cut the array
// at the report's `length_in_use`.
pub fn rearrange<T: Node>(
  edit nodes: [T],
  root: Int,
  blocks: Blocks,
  lookups: [Int],
  order: Order = :van_emde_boas,
  close_gaps: Bool = false,
) -> Report fails NotATree | LookupOutsideTree | WrongVisitCount {
  spec graph = graph_of(old nodes)

  // Only a tree is ever rearranged. It's never refused, unless the lookups or visits don't fit it.
  claim succeeds
    == (is_tree(graph, root)
      and lookups.all(index => is_in_tree(graph, root, index))
      and (if order is :by_traffic(visits) { visits.size == nodes.size } else { true }))
  claim if fails { identical(nodes, old nodes) }

  // Each node has a new index of its own, and the report has the root's.
  claim if succeeds {
    result.is_sound()
      and result.new_indexes().size == nodes.size
      and is_rearrangement(result.new_indexes())
      and result.root == result.new_indexes()[root]
  }

  // There it has as many links as before, and each is still empty or leads to the same node,
  // whatever `set_link` does.
  claim if succeeds {
    every index, new_index in result.new_indexes() {
      has_right_links((old nodes)[index], nodes[new_index], result.new_indexes())
    }
  }

  // If `set_link` is proved, the node has the same contents too.
  claim if succeeds and is_set_link_proved<T>(result.new_indexes()) {
    every index, new_index in result.new_indexes() {
      are_alike((old nodes)[index], nodes[new_index])
    }
  }

  // So any way down from the root ends at the same node as before, or at none if it did before.
  claim if succeeds {
    every route: graphs.Route {
      follow(graph_of(nodes), result.root, route.turns)
        == redirected(follow(graph, root, route.turns), result.new_indexes())
    }
  }

  // The length in use is exact, and no way down from the root ever leads past it.
  claim if succeeds {
    0 < result.length_in_use <= nodes.size
      and is_length_in_use(result.length_in_use, graph, [root], result.new_indexes())
  }

  claim if succeeds {
    every route: graphs.Route {
      if follow(graph_of(nodes), result.root, route.turns) is some(index) {
        index < result.length_in_use
      }
    }
  }

  // The counts are true, for where the nodes were and where they are now.
  claim if succeeds {
    result.blocks_before == true_count(graph, root, blocks, lookups, none)
      and result.blocks_after == true_count(graph, root, blocks, lookups, result.new_indexes())
  }

  // The new layout is taken unless it's worse, and the sample lookups are never left worse off.
  claim if succeeds and lookups.is_empty() { not result.kept_old_layout }
  claim if succeeds {
    proposed =
      Proposal.of(Shape.of(old nodes, root), blocks, lookups, order, close_gaps, usual_grain)
    result.kept_old_layout == (proposed.blocks_after > proposed.blocks_before)
      and (result.kept_old_layout or result.new_indexes() == proposed.new_indexes)
      and proposed.blocks_before == result.blocks_before
      and (not is_rearrangement(proposed.new_indexes)
        or proposed.blocks_after == true_count(graph, root, blocks, lookups, proposed.new_indexes))
  }

  claim if succeeds { result.blocks_after <= result.blocks_before }
  claim if succeeds and result.kept_old_layout {
    identical(nodes, old nodes)
      and result.root == root
      and result.blocks_after == result.blocks_before
  }

  check_visits(order, nodes.size)
  shape = Shape.of(nodes, root)
  proof shape.has_the_forest(graph, [root])
  sample.check_lookups(shape, lookups)
  spec tree = shape
  Proposal { new_indexes, spare, blocks_before, blocks_after, length_before, length_after } =
    Proposal.of(shape, blocks, lookups, order, close_gaps, usual_grain)
  proof {
    sample.the_shape_gives_true_counts(tree, graph, root, blocks, lookups, none)
    sample.the_shape_gives_true_counts(tree, graph, root, blocks, lookups, new_indexes)
  }

  if blocks_after > blocks_before {
    spec unmoved = range_list(0, nodes.size).map(index => u32(index))
    proof {
      sample.staying_put_changes_no_count(graph, root, blocks, lookups, unmoved)
      tree.gives_the_length(graph, [root], length_before, none, unmoved)
    }

    return Report {
      root,
      blocks_before,
      blocks_after: blocks_before,
      kept_old_layout: true,
      length_in_use: length_before,
      array_size: nodes.size,
      moves: none,
    }
  }

  planned = move_nodes(edit nodes, new_indexes, spare)
  proof tree.gives_the_length(graph, [root], length_after, new_indexes, new_indexes)
  proof links.routes_follow_the_nodes(old nodes, nodes, new_indexes, root)

  Report {
    root: new_indexes[root],
    blocks_before,
    blocks_after,
    kept_old_layout: false,
    length_in_use: length_after,
    array_size: nodes.size,
    moves: Moves { new_indexes, swaps: planned },
  }
}

fn check_visits(order: Order, nodes: Size) fails WrongVisitCount {
  if order is :by_traffic(visits) and visits.size != nodes {
    fail WrongVisitCount { nodes, visits: visits.size }
  }
}

// `spare` is only there for its memory, and has to be as long as the array.
fn move_nodes<T: Node>(edit nodes: [T], new_indexes: [u32], take spare: List<u32>) -> Swaps {
  claim result.leads_to(new_indexes) and is_rearrangement(new_indexes)
  claim if new_indexes.size == nodes.size {
    every index, new_index in new_indexes {
      is_repaired((old nodes)[index], nodes[new_index], new_indexes)
    }
  }

  // Planning the swaps sorts the list that it's given. So it gets a copy, since the links and the
  // report still need the new indexes.
  var homes = take spare
  copy_into(edit homes, new_indexes, usual_grain)
  (_, planned) = if nodes.size > usual_grain and not T.is_thread_safe {
    parallel.both_complete(
      () => links.repair(edit nodes, new_indexes, usual_grain),
      () => Swaps.plan(homes.take(), usual_grain),
    )
  } else {
    (links.repair(edit nodes, new_indexes, usual_grain), Swaps.plan(homes, usual_grain))
  }

  if T.is_thread_safe { planned.apply_in_parallel(edit nodes) } else { planned.apply(edit nodes) }
  planned
}

fn copy_into(edit copies: [u32], originals: [u32], grain: Grain) {
  require copies.size == originals.size
  claim copies == originals

  work.each_chunk(
    edit copies,
    grain,
    (start, edit chunk) => chunk.copy_from(originals[start..][..chunk.size]),
  )
}

// Where a node is now. Use it to repair any index that isn't a child link, such as a parent's.
pub fn Report.new_index(self, old_index: Int) -> u32 {
  require 0 <= old_index < @array_size
  claim if @is_sound() { result == @new_indexes()[old_index] }

  if @moves is some(moves) { moves.new_indexes[old_index] } else { u32(old_index) }
}

// This holds of every report, since `rearrange` claims it, and nothing else makes or changes one.
pub spec fn Report.is_sound(self) -> Bool {
  moves = @moves else return true
  moves.new_indexes.size == @array_size and moves.swaps.leads_to(moves.new_indexes)
}

// What `new_index` returns for each index.
pub spec fn Report.new_indexes(self) -> [u32] {
  if @moves is some(moves) {
    moves.new_indexes
  } else {
    range_list(0, @array_size).map(index => u32(index))
  }
}

// Moves the items of an array that has one for each node, so that they line up again.
pub fn Report.reorder<T>(self, edit items: [T]) {
  require items.size == @array_size
  claim if @is_sound() {
    every index, item in old items { identical(items[@new_index(index)], item) }
  }

  if @moves is some(moves) { moves.swaps.apply(edit items) }
}

// The same, on several cores if the array is large. The compiler refuses items that have to stay on
// their thread.
pub fn Report.reorder_in_parallel<T>(self, edit items: [T]) {
  require items.size == @array_size
  claim if @is_sound() {
    every index, item in old items { identical(items[@new_index(index)], item) }
  }

  if @moves is some(moves) { moves.swaps.apply_in_parallel(edit items) }
}

// Returns how many blocks the lookups touch in all. Each is given as the index of the node where
// it ends. It reads every node from the root to there, and pays once for each block among them.
pub fn count_blocks<T: Node>(nodes: [T], root: Int, blocks: Blocks, lookups: [Int]) -> Int
    fails NotATree | LookupOutsideTree {
  spec graph = graph_of(nodes)
  claim succeeds == (is_tree(graph, root) and lookups.all(index => is_in_tree(graph, root, index)))
  claim if succeeds { result == true_count(graph, root, blocks, lookups, none) }

  shape = Shape.of(nodes, root)
  proof shape.has_the_forest(graph, [root])
  sample.check_lookups(shape, lookups)
  paths = Sample.of(shape, lookups, usual_grain)
  proof {
    paths.counts_truly(shape, blocks, lookups, none)
    sample.the_shape_gives_true_counts(shape, graph, root, blocks, lookups, none)
  }

  paths.blocks_touched(blocks)
}
