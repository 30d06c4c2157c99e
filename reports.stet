// What the calls return.
part of treelayout

pub type Report {
  // The root's index now.
  pub readonly root: Int,
  // How many blocks the lookups touched in the array as it was, and how many they touch now.
  pub readonly blocks_before: Int,
  pub readonly blocks_after: Int,
  // The new layout would have touched more blocks, so nothing was changed.
  pub readonly kept_old_layout: Bool,
  // One more than the highest index that a node of the tree now has. The array may be cut there.
  pub readonly length_in_use: Int,
  moves: Moves,
}

pub data TreeReport {
  // The root's index now.
  root: Int,
  node_count: Int,
  // How many blocks the lookups that end in this tree touched before, and how many they touch now.
  blocks_before: Int,
  blocks_after: Int,
  // None of its nodes moved, since its own lookups or the whole forest's would have been worse off.
  kept_old_layout: Bool,
}

pub type ForestReport {
  // These are in the order that the roots were listed.
  pub readonly trees: List<TreeReport>,
  // The totals for all the trees.
  pub readonly blocks_before: Int,
  pub readonly blocks_after: Int,
  // One more than the highest index that a node of any of the trees now has, or 0 with no roots.
  // The array may be cut there.
  pub readonly length_in_use: Int,
  moves: Moves,
}

// Both reports just pass these on to their Moves. They aren't shared through a trait, since every
// program that uses them would then have to import it.

// Where a node is now. Use it to repair any index that isn't a child link, such as a parent's. It
// panics for an index outside the array.
pub fn Report.new_index(self, old_index: Int) -> u32 {
  claim @moves.has_sent(old_index, result)

  @moves.new_index(old_index)
}

pub fn ForestReport.new_index(self, old_index: Int) -> u32 {
  claim @moves.has_sent(old_index, result)

  @moves.new_index(old_index)
}

// Moves the items of an array that has one for each node, so that they line up again. It panics for
// an array of another length.
pub fn Report.reorder<T>(self, edit items: [T]) {
  claim @moves.has_reordered(old items, items)

  @moves.reorder(edit items)
}

pub fn ForestReport.reorder<T>(self, edit items: [T]) {
  claim @moves.has_reordered(old items, items)

  @moves.reorder(edit items)
}

// The same, on several cores if the array is large. The compiler refuses items that have to stay on
// their thread.
pub fn Report.reorder_in_parallel<T>(self, edit items: [T]) {
  claim @moves.has_reordered(old items, items)

  @moves.reorder_in_parallel(edit items)
}

pub fn ForestReport.reorder_in_parallel<T>(self, edit items: [T]) {
  claim @moves.has_reordered(old items, items)

  @moves.reorder_in_parallel(edit items)
}

// This holds of every report, since the calls claim it, and nothing else makes or changes one.
pub spec fn Report.is_sound(self) -> Bool { @moves.is_sound() }
pub spec fn ForestReport.is_sound(self) -> Bool { @moves.is_sound() }

// What `new_index` returns for each index.
pub spec fn Report.new_indexes(self) -> [u32] { @moves.new_indexes() }
pub spec fn ForestReport.new_indexes(self) -> [u32] { @moves.new_indexes() }
