// Runs a case through both calls, with nodes that may cross threads and with nodes that may not.
import ../test/support/unshared
import ../treelayout { Blocks, Node, Order, rearrange, rearrange_forest }
import ./panics { unless_it_panics }

pub data Call {
  roots: List<Int>,
  blocks: Blocks = Blocks { node_bytes: 16 },
  lookups: List<Int> = [],
  // With these, the order is by traffic.
  visits: List<u64>? = none,
  close_gaps: Bool = false,
}

pub fn Call.order(self) -> Order {
  if @visits is some(visits) { :by_traffic(visits) } else { :van_emde_boas }
}

// What either report says. `roots` and `kept` have an entry for each tree.
pub data Told {
  new_indexes: List<Int>,
  // The old indexes, once `reorder` has moved them as a second array.
  reordered: List<Int>,
  roots: List<Int>,
  kept: List<Bool>,
  blocks: (Int, Int),
  length_in_use: Int,
}

pub fn Call.run<T: Node + Copy + Owned>(self, edit nodes: List<T>) -> Told {
  require T.is_thread_safe  // Otherwise both runs would be on one thread.

  if each(false, true) { return @run_either_call(edit nodes) }

  var wrapped = unshared.wrap(nodes)
  told = @run_either_call(edit wrapped) catch fault {
    nodes = unshared.unwrap(wrapped)
    fail fault
  }

  nodes = unshared.unwrap(wrapped)
  told
}

fn Call.run_either_call<T: Node>(self, edit nodes: [T]) -> Told {
  var reordered = List.filled_by(nodes.size, index => Int(index))
  if @roots is [root] and each(false, true) {
    report = rearrange(edit nodes, root, @blocks, @lookups, @order(), @close_gaps)
    report.reorder(edit reordered)
    return Told {
      new_indexes: List.filled_by(nodes.size, index => Int(report.new_index(index))),
      reordered,
      roots: [report.root],
      kept: [report.kept_old_layout],
      blocks: (report.blocks_before, report.blocks_after),
      length_in_use: report.length_in_use,
    }
  }

  report = rearrange_forest(edit nodes, @roots, @blocks, @lookups, @order(), @close_gaps)
  report.reorder(edit reordered)
  Told {
    new_indexes: List.filled_by(nodes.size, index => Int(report.new_index(index))),
    reordered,
    roots: report.trees.map(tree => tree.root),
    kept: report.trees.map(tree => tree.kept_old_layout),
    blocks: (report.blocks_before, report.blocks_after),
    length_in_use: report.length_in_use,
  }
}

// Returns the message that the call is refused with, or none if it succeeds.
pub fn Call.refusal<T: Node + Copy + Owned>(self, edit nodes: List<T>) -> Text? {
  _ = @run(edit nodes) catch fault { return "{fault}" }
  none
}

// Returns each node's links after the call, or none if it panics.
pub fn Call.links_after<T: Node + Copy + Owned>(self, nodes: [T]) -> List<List<Int?>>? {
  unless_it_panics(() => {
    var copies = nodes.list()
    _ = @run(edit copies)
    copies.map(node => links_of(node))
  })
}

pub fn links_of<T: Node>(node: T) -> List<Int?> {
  List.filled_by(node.link_count(), position => node.link(position))
}
