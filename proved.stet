// Functions that are only here for the prover and the tests. No program that uses the package
// builds them.
import ./swaps { Swaps }
import ./treelayout { Blocks, Node, Order }
import ./work { Grain }

// Says what planning swaps and then applying them does.
pub fn permute<T>(edit items: [T], homes: [u32], grain: Grain) {
  require homes.size == items.size
  claim every index, home in homes {
    home < items.size and identical(items[home], (old items)[index])
  }

  Swaps.plan(homes.list(), grain).apply(edit items)
}

// A generic function is only proved for the types that it's given. This and the next have the
// package's claims proved for a type of which nothing is known but its trait.
pub fn call_with_any_nodes<T: Node>(
  edit nodes: [T],
  root: Int,
  blocks: Blocks,
  lookups: [Int],
  order: Order,
  close_gaps: Bool,
) {
  _ = treelayout.count_blocks(nodes, root, blocks, lookups)
  report = treelayout.rearrange(edit nodes, root, blocks, lookups, order, close_gaps)
  report.reorder(edit nodes)
  if T.is_thread_safe { report.reorder_in_parallel(edit nodes) }
}

pub fn call_with_any_forest<T: Node>(
  edit nodes: [T],
  roots: [Int],
  blocks: Blocks,
  lookups: [Int],
  order: Order,
  close_gaps: Bool,
) {
  _ = treelayout.count_forest_blocks(nodes, roots, blocks, lookups)
  report = treelayout.rearrange_forest(edit nodes, roots, blocks, lookups, order, close_gaps)
  report.reorder(edit nodes)
  if T.is_thread_safe { report.reorder_in_parallel(edit nodes) }
}
