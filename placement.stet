// Turns an order of the tree's nodes into a new index for each node of the array.
import masks
import ./index_set { IndexSet }
import ./shape { Shape }
import ./work { Grain }

pub data Placement {
  new_indexes: List<u32>,
  // A list of the same size that's only kept for its memory, since fresh memory takes longer.
  spare: List<u32>,
  // The old indexes of the nodes that the roots reach.
  reached: IndexSet,
}

// `order` has the old indexes of the nodes, which are to fill the tree's slots from the lowest up.
// Nodes outside the tree stay put. With `close_gaps`, the tree fills the array's first slots
// instead, and the others follow it.
pub fn Placement.of(
  take shape: Shape,
  take order: List<u32>,
  close_gaps: Bool,
  grain: Grain,
) -> Placement {
  claim result.new_indexes.size == shape.array_size
  claim result.reached.words == shape.slots.words

  array_size = shape.array_size
  var (slots, new_indexes) = shape.recycle()
  if close_gaps {
    add_unreached(edit order, slots, array_size)
  } else {
    spread(edit order, slots, array_size)
  }

  new_indexes.grow_to(array_size, 0)
  invert(order, edit new_indexes, grain)
  Placement { new_indexes, spare: order, reached: slots }
}

// Has the nodes at start..end stay put. They have to be the ones that were to go there.
pub fn Placement.hold_still(edit self, start: u32, end: u32) {
  claim @new_indexes.size == old @new_indexes.size

  for index in start..end { @new_indexes[index] = u32(index) }
}

// Moves each entry to its slot, and has the other indexes stand for themselves.
fn spread(edit order: List<u32>, slots: IndexSet, array_size: Size) {
  var left = order.size
  order.grow_to(array_size, 0)
  for index in reverse 0..array_size {
    if left > index { break }
    if slots.has(u32(index)) {
      left -= 1
      order[index] = order[left]
    } else {
      order[index] = u32(index)
    }
  }
}

// Lists the other indexes after the entries, lowest first.
fn add_unreached(edit order: List<u32>, slots: IndexSet, array_size: Size) {
  var next = order.size, index: u32 = 0
  order.grow_to(array_size, 0)

  // Whether a node is reached is hard to predict, so each is stored, and only the others counted.
  while next < array_size {
    order[next] = index
    next += Int(not slots.has(index))
    index += 1
  }
}

fn invert(sources: [u32], edit targets: [u32], grain: Grain) {
  parts = work.part_count(sources.size, grain)
  if parts == 1 {
    for target, source in sources { targets[source] = u32(target) }
  } else {
    targets.parallel_chunks(sources.size.ceil_div(parts), (first, edit part) => {
      invert_part(sources, u32(first), edit part)
    })
  }
}

// A core can only write its own part of the list, so each looks through all the sources for its
// own.
simd fn invert_part(sources: [u32], first: u32, edit targets: [u32]) {
  end = u32(first + targets.size)
  var start: Size = 0
  while start + 64 <= sources.size {
    row = sources[start..start + 64]
    var own = masks.bitmask_x64(lane => (row[lane] >= first) & (row[lane] < end))
    while own != 0 {
      lane = masks.first_set_bit(own)
      own = masks.clear_first_set_bit(own)
      targets[row[lane] - first] = u32(start + lane)
    }

    start += 64
  }

  for target in start..sources.size {
    if first <= sources[target] < end { targets[sources[target] - first] = u32(target) }
  }
}
