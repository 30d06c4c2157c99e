// Works out a forest's new layout, and what it would do for each tree's lookups.
import parallel
import ./blocks { Blocks }
import ./grove
import ./placement { Placement }
import ./sample { Sample }
import ./shape { Shape }
import ./traffic
import ./treelayout { Order }
import ./van_emde_boas
import ./work { Grain }

// The first two fields are a Placement's, and the others have an entry for each tree.
pub data ForestProposal {
  new_indexes: List<u32>,
  homes: List<u32>,
  sizes: List<u32>,
  blocks_before: List<Int>,
  blocks_after: List<Int>,
  // The tree is better off as it is, and can stay so whatever the others do.
  is_kept: List<Bool>,
}

// The shape has to have been read from these roots, and the lookups have to end in it.
pub fn ForestProposal.of(
  take shape: Shape,
  roots: [Int],
  blocks: Blocks,
  lookups: [Int],
  order: Order,
  grain: Grain,
) -> ForestProposal {
  sizes = grove.tree_sizes(shape, grain)
  (new_order, (paths, blocks_before)) = if shape.size() <= grain / 64 or lookups.is_empty() {
    (put_in_order(shape, sizes, blocks, order, grain), survey(shape, roots, blocks, lookups, grain))
  } else {
    parallel.both_complete(
      () => put_in_order(shape, sizes, blocks, order, grain),
      () => survey(shape, roots, blocks, lookups, grain),
    )
  }

  var placed = Placement.of(shape, new_order, grain)
  var blocks_after = paths.blocks_by_tree(roots, blocks, placed.new_indexes)
  is_kept = keep_better_layouts(edit placed, roots, blocks_before, blocks_after)
  if is_kept.has(true) {
    blocks_after = paths.blocks_by_tree(roots, blocks, placed.new_indexes)
  }

  Placement { new_indexes, homes } = take placed
  ForestProposal { new_indexes, homes, sizes, blocks_before, blocks_after, is_kept }
}

fn put_in_order(
  shape: Shape,
  sizes: [u32],
  blocks: Blocks,
  order: Order,
  grain: Grain,
) -> List<u32> {
  match order {
    :van_emde_boas => van_emde_boas.order(shape, grain)
    :by_traffic(visits) => traffic.forest_order(shape, sizes, blocks, visits, grain)
  }
}

fn survey(
  shape: Shape,
  roots: [Int],
  blocks: Blocks,
  lookups: [Int],
  grain: Grain,
) -> (Sample, List<Int>) {
  paths = Sample.of(shape, lookups, grain)
  touched = paths.blocks_by_tree(roots, blocks, none)
  (paths, touched)
}

// Leaves a tree where it is if it gets the slots that it had, and its lookups would be worse off.
// Returns whether it did so, for each tree.
fn keep_better_layouts(
  edit placed: Placement,
  roots: [Int],
  before: [Int],
  after: [Int],
) -> List<Bool> {
  var is_kept = List.filled(roots.size, false)
  for tree, root in roots {
    if after[tree] <= before[tree] { continue }

    // Each root is its tree's lowest node. So from one to the next, there's only that tree and the
    // nodes that stay put.
    start = placed.new_indexes[root]
    end = roots.get(tree + 1).map(next => placed.new_indexes[next]) else u32(placed.homes.size)
    if placed.new_indexes[start..end].all(index => start <= index < end) {
      placed.hold_still(start, end)
      is_kept[tree] = true
    }
  }

  is_kept
}
