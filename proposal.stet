// Works out a new layout, and what it would do for the lookups, before anything moves.
import parallel
import ./blocks { Blocks }
import ./placement { Placement }
import ./sample { Sample, count_on }
import ./shape { Shape }
import ./swaps { is_rearrangement }
import ./traffic { Packing }
import ./treelayout { Order }
import ./van_emde_boas
import ./work { Grain }

// The first two fields are a Placement's.
pub data Proposal {
  new_indexes: List<u32>,
  spare: List<u32>,
  blocks_before: Int,
  blocks_after: Int,
  // The array's length in use.
  length_before: Int,
  length_after: Int,
}

// The lookups have to end in the tree.
pub fn Proposal.of(
  take shape: Shape,
  blocks: Blocks,
  lookups: [Int],
  order: Order,
  close_gaps: Bool,
  grain: Grain,
) -> Proposal {
  claim result.new_indexes.size == shape.array_size
  claim if shape.is_sound() {
    result.blocks_before == count_on(shape, blocks, lookups, none)
      and (not is_rearrangement(result.new_indexes)
        or result.blocks_after == count_on(shape, blocks, lookups, result.new_indexes))
      and (lookups.size > 0 or result.blocks_after == 0)
  }

  claim shape.slots.ends_at(result.length_before, none)
  claim if shape.slots.lies_below(shape.array_size) {
    shape.slots.ends_at(result.length_after, result.new_indexes)
  }

  spec tree = shape
  (new_order, (paths, blocks_before)) = plan(shape, blocks, lookups, order, close_gaps, grain)
  Placement { new_indexes, spare, reached } = Placement.of(shape, new_order, close_gaps, grain)
  blocks_after = paths.blocks_touched_at(new_indexes, blocks)
  proof if tree.is_sound() { paths.counts_truly(tree, blocks, lookups, new_indexes) }
  (length_before, length_after) = (reached.end(), reached.end_at(new_indexes, grain))
  Proposal { new_indexes, spare, blocks_before, blocks_after, length_before, length_after }
}

// Returns the tree's indexes in their new order, along with the lookups' paths and the blocks that
// they touch as things are. Those two jobs run side by side, unless the tree is tiny.
fn plan(
  shape: Shape,
  blocks: Blocks,
  lookups: [Int],
  order: Order,
  close_gaps: Bool,
  grain: Grain,
) -> (List<u32>, (Sample, Int)) {
  claim if shape.is_sound() {
    result.1.0.describes(shape, lookups) and result.1.1 == count_on(shape, blocks, lookups, none)
  }

  // A large tree's packing keeps all the cores busy, until it comes to the twigs.
  if shape.size() > grain and order is :by_traffic(visits) {
    var packing = Packing.of(shape, blocks, visits, close_gaps, grain)
    return parallel.both_complete(
      () => packing.finish(),
      () => survey(shape, blocks, lookups, grain),
    )
  }

  if shape.size() <= grain / 64 or lookups.is_empty() {
    return (
      put_in_order(shape, blocks, order, close_gaps, grain),
      survey(shape, blocks, lookups, grain),
    )
  }

  parallel.both_complete(
    () => put_in_order(shape, blocks, order, close_gaps, grain),
    () => survey(shape, blocks, lookups, grain),
  )
}

fn put_in_order(
  shape: Shape,
  blocks: Blocks,
  order: Order,
  close_gaps: Bool,
  grain: Grain,
) -> List<u32> {
  match order {
    :van_emde_boas => van_emde_boas.order(shape, grain)
    :by_traffic(visits) => {
      var packing = Packing.of(shape, blocks, visits, close_gaps, grain)
      packing.finish()
    }
  }
}

fn survey(shape: Shape, blocks: Blocks, lookups: [Int], grain: Grain) -> (Sample, Int) {
  claim if shape.is_sound() {
    result.0.describes(shape, lookups) and result.1 == count_on(shape, blocks, lookups, none)
  }

  paths = Sample.of(shape, lookups, grain)
  proof if shape.is_sound() { paths.counts_truly(shape, blocks, lookups, none) }
  touched = paths.blocks_touched(blocks)
  (paths, touched)
}
