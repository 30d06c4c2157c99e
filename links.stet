// Repairs the links between nodes that are about to move.
import ./faults { Node }
import ./work { Grain }

// Makes each link to an index lead to `new_indexes[index]`.
pub fn repair<T: Node>(edit nodes: [T], new_indexes: [u32], grain: Grain) {
  if T.is_thread_safe {
    work.each_chunk(edit nodes, grain, (_, edit chunk) => repair_chunk(edit chunk, new_indexes))
  } else {
    for chunk in 0..nodes.size.ceil_div(grain) {
      repair_chunk(edit nodes.chunk_up_to(chunk, grain), new_indexes)
    }
  }
}

const batch_size = 512

// A node with up to this many links has them listed in a batch.
const most_listed = 16

// Whether a link is empty is hard to predict, so this lists the others without a branch, and then
// repairs those. Each is listed as its node times `most_listed`, plus its position.
fn repair_chunk<T: Node>(edit nodes: [T], new_indexes: [u32]) {
  require nodes.size <= work.largest_grain

  var batch = [u32(0); batch_size], count: Size = 0
  for node in 0..nodes.size {
    if count > batch_size - most_listed {
      repair_batch(edit nodes, batch[..count], new_indexes)
      count = 0
    }

    link_count = nodes[node].link_count()
    if link_count > most_listed {
      for position in 0..link_count { repair_link(edit nodes[node], position, new_indexes) }
      continue
    }

    if new_indexes.size > work.cached_size {
      for position in 0..link_count { new_indexes.prefetch(nodes[node].link(position) else 0) }
    }

    for position in 0..link_count {
      batch[count] = u32(node * most_listed + position)
      count += Int(nodes[node].link(position) is not none)
    }
  }

  repair_batch(edit nodes, batch[..count], new_indexes)
}

fn repair_batch<T: Node>(edit nodes: [T], batch: [u32], new_indexes: [u32]) {
  for listed in batch {
    repair_link(edit nodes[listed / most_listed], listed % most_listed, new_indexes)
  }
}

inline fn repair_link<T: Node>(edit node: T, position: Size, new_indexes: [u32]) {
  child = node.link(position) else return

  // A node outside the tree may hold junk. That led nowhere before, and still does.
  new_child = new_indexes.get(child) else return
  if new_child != child { node.set_link(position, new_child) }
}
