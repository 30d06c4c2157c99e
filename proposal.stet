// Works out a new layout, and what it would do for the lookups, before anything moves.
//
// One tree is laid out by the same code as a forest. It only has its own proposal for speed, since
// the forest's lists, with their entry for each tree, make a call on a tiny tree a tenth slower.
import parallel
import ./blocks { Blocks }
import ./grove
import ./placement { Placement }
import ./sample { Sample, are_counts, count_on }
import ./shape { Shape }
import ./swaps { is_rearrangement }
import ./traffic { Packing }
import ./treelayout { Order }
import ./van_emde_boas
import ./work { Grain }

// The first two fields are a Placement's.
pub data Proposal {
  new_indexes: List<u32>,
  spare: List<u32>,
  blocks_before: Int,
  blocks_after: Int,
  // The array's length in use.
  length_before: Int,
  length_after: Int,
}

// The lookups have to end in the tree.
pub fn Proposal.of(
  take shape: Shape,
  blocks: Blocks,
  lookups: [Int],
  order: Order,
  close_gaps: Bool,
  grain: Grain,
) -> Proposal {
  claim result.new_indexes.size == shape.array_size
  claim if shape.is_sound() {
    result.blocks_before == count_on(shape, blocks, lookups, none)
      and (not is_rearrangement(result.new_indexes)
        or result.blocks_after == count_on(shape, blocks, lookups, result.new_indexes))
      and (lookups.size > 0 or result.blocks_after == 0)
  }

  claim shape.slots.ends_at(result.length_before, none)
  claim if shape.slots.lies_below(shape.array_size) {
    shape.slots.ends_at(result.length_after, result.new_indexes)
  }

  spec tree = shape
  sizes = [u32(shape.size())]
  (new_order, (paths, blocks_before)) = plan(
    shape,
    sizes,
    blocks,
    lookups,
    order,
    close_gaps,
    grain,
    paths => paths.blocks_touched(blocks, none),
  )
  proof if tree.is_sound() { paths.counts_truly(tree, blocks, lookups, none) }

  Placement { new_indexes, spare, reached } = Placement.of(shape, new_order, close_gaps, grain)
  blocks_after = paths.blocks_touched(blocks, new_indexes)
  proof if tree.is_sound() { paths.counts_truly(tree, blocks, lookups, new_indexes) }
  (length_before, length_after) = (reached.end(), reached.end_at(new_indexes, grain))
  Proposal { new_indexes, spare, blocks_before, blocks_after, length_before, length_after }
}

// The first two fields are a Placement's, and the other lists have an entry for each tree.
pub data ForestProposal {
  new_indexes: List<u32>,
  spare: List<u32>,
  sizes: List<u32>,
  blocks_before: List<Int>,
  blocks_after: List<Int>,
  // The tree is better off as it is, and can stay so whatever the others do.
  is_kept: List<Bool>,
  // The array's length in use.
  length_before: Int,
  length_after: Int,
}

// The shape has to have been read from these roots, and the lookups have to end in it.
pub fn ForestProposal.of(
  take shape: Shape,
  roots: [Int],
  blocks: Blocks,
  lookups: [Int],
  order: Order,
  close_gaps: Bool,
  grain: Grain,
) -> ForestProposal {
  claim result.new_indexes.size == shape.array_size
  claim if shape.has_roots(roots) {
    are_counts(result.blocks_before, shape, blocks, lookups, none)
      and (not is_rearrangement(result.new_indexes)
        or are_counts(result.blocks_after, shape, blocks, lookups, result.new_indexes))
  }

  claim shape.slots.ends_at(result.length_before, none)
  claim if shape.slots.lies_below(shape.array_size) {
    shape.slots.ends_at(result.length_after, result.new_indexes)
  }

  spec forest = shape
  sizes = grove.tree_sizes(shape, grain)
  (new_order, (paths, blocks_before)) = plan(
    shape,
    sizes,
    blocks,
    lookups,
    order,
    close_gaps,
    grain,
    paths => paths.blocks_by_tree(roots, blocks, none),
  )
  proof if forest.has_roots(roots) {
    paths.counts_trees_truly(blocks_before, forest, roots, blocks, lookups, none)
  }

  pool_end = u32(if close_gaps { shape.size() } else { shape.array_size })
  var placed = Placement.of(shape, new_order, close_gaps, grain)
  var blocks_after = paths.blocks_by_tree(roots, blocks, placed.new_indexes)
  is_kept = keep_better_layouts(edit placed, roots, pool_end, blocks_before, blocks_after)
  if is_kept.has(true) {
    blocks_after = paths.blocks_by_tree(roots, blocks, placed.new_indexes)
  }

  Placement { new_indexes, spare, reached } = take placed
  proof if forest.has_roots(roots) {
    paths.counts_trees_truly(blocks_after, forest, roots, blocks, lookups, new_indexes)
  }

  (length_before, length_after) = (reached.end(), reached.end_at(new_indexes, grain))
  ForestProposal {
    new_indexes,
    spare,
    sizes,
    blocks_before,
    blocks_after,
    is_kept,
    length_before,
    length_after,
  }
}

// Leaves a tree where it is if it gets the slots that it had, and its lookups would be worse off.
// Returns whether it did so, for each tree. The trees' slots all lie below `pool_end`, and any
// others there have to hold nodes that stay put.
fn keep_better_layouts(
  edit placed: Placement,
  roots: [Int],
  pool_end: u32,
  before: [Int],
  after: [Int],
) -> List<Bool> {
  claim result.has(true) or placed.new_indexes == old placed.new_indexes

  var is_kept = List.filled(roots.size, false)
  for tree, root in roots {
    if after[tree] <= before[tree] { continue }

    // Each root is its tree's lowest node. So from one to the next, there's only that tree and the
    // nodes that stay put.
    start = placed.new_indexes[root]
    end = roots.get(tree + 1).map(next => placed.new_indexes[next]) else pool_end
    if placed.new_indexes[start..end].all(index => start <= index < end) {
      placed.hold_still(start, end)
      is_kept[tree] = true
    }
  }

  is_kept
}

// Returns the trees' indexes in their new order, along with the lookups' paths and what `count`
// makes of those. The two jobs run side by side, unless one of them is tiny.
inline fn plan<Count: Owned>(
  shape: Shape,
  sizes: [u32],
  blocks: Blocks,
  lookups: [Int],
  order: Order,
  close_gaps: Bool,
  grain: Grain,
  count: pure fn(Sample) -> Count,
) -> (List<u32>, (Sample, Count)) {
  // Packing one large tree keeps all the cores busy until it comes to the twigs. So it's quicker to
  // follow the lookups only then.
  if sizes.size == 1 and shape.size() > grain and order is :by_traffic(visits) {
    var packing = Packing.of(shape, blocks, visits, close_gaps, grain)
    return parallel.both_complete(
      () => packing.finish(),
      () => survey(shape, lookups, grain, count),
    )
  }

  if shape.size() <= work.tiny_size(grain) or lookups.is_empty() {
    return (
      put_in_order(shape, sizes, blocks, order, close_gaps, grain),
      survey(shape, lookups, grain, count),
    )
  }

  parallel.both_complete(
    () => put_in_order(shape, sizes, blocks, order, close_gaps, grain),
    () => survey(shape, lookups, grain, count),
  )
}

fn put_in_order(
  shape: Shape,
  sizes: [u32],
  blocks: Blocks,
  order: Order,
  close_gaps: Bool,
  grain: Grain,
) -> List<u32> {
  match order {
    :van_emde_boas => van_emde_boas.order(shape, grain)
    :by_traffic(visits) => traffic.in_order(shape, sizes, blocks, visits, close_gaps, grain)
  }
}

inline fn survey<Count: Owned>(
  shape: Shape,
  lookups: [Int],
  grain: Grain,
  count: pure fn(Sample) -> Count,
) -> (Sample, Count) {
  paths = Sample.of(shape, lookups, grain)
  touched = count(paths)
  (paths, touched)
}
