// How many of the tree's nodes each block has room for. A node belongs to the block where it
// starts.
import ./blocks { Blocks }
import ./index_set { IndexSet, Numbering }
import ./shape { Shape }

// The slots that a shape's trees are to fill.
pub type Pool { slots: IndexSet, numbering: Numbering, array_size: Size }

pub fn Pool.of(shape: Shape, close_gaps: Bool) -> Pool {
  slots = if close_gaps { IndexSet.lowest(shape.size(), shape.array_size) } else { shape.slots }
  Pool { numbering: slots.numbering(), slots, array_size: shape.array_size }
}

// Blocks with no room are left out. If the tree's slots are side by side, the rooms after the first
// soon repeat, and only one cycle of them is listed. A block's turn is its position in the list.
pub type Rooms {
  by_turn: List<u32>,
  pub readonly largest: u32,
  // This leaves out a block that's only short because the tree starts or ends in it.
  pub readonly smallest: u32,
  // Every turn but the first has the same room.
  pub readonly are_even: Bool,
}

// The tree gets `size` of the pool's slots, after the lowest `taken` of them.
pub fn Rooms.of(pool: Pool, taken: Size, size: Size, blocks: Blocks) -> Rooms {
  Pool { slots, numbering, array_size } = pool
  first = numbering.index_after(slots, taken)
  is_solid = numbering.count_below(slots, u32(first + size)) == taken + size
  nodes_in_cycle = blocks.block_bytes / blocks.block_bytes.gcd(blocks.node_bytes)

  var by_turn = List<u32>(), index = first, listed = 0
  while listed < size {
    slot = slots.first_from(index) else panic("there's a slot for every node")
    index = u32(min(blocks.first_in_later_block(slot), array_size))
    room = min(numbering.count_below(slots, index) - taken, size) - listed
    by_turn.push(u32(room))
    listed += room
    if is_solid and listed - by_turn[0] == nodes_in_cycle { break }
  }

  largest = by_turn.max() else panic("a tree has a root")
  whole = by_turn[1..max(1, by_turn.size - Int(listed == size))]
  are_even = by_turn[1..].all(room => room == by_turn[1])
  Rooms { smallest: whole.min() else largest, largest, are_even, by_turn }
}

pub inline fn Rooms.at(self, turn: u32) -> u32 { @by_turn[turn] }

pub inline fn Rooms.turn_after(self, turn: u32) -> u32 {
  if turn + 1 < @by_turn.size { turn + 1 } else { min(turn, 1) }
}

// The turn of the block that starts at a place in the order.
pub fn Rooms.turn_at(self, place: Size) -> u32 {
  if place == 0 or @by_turn.size == 1 { return 0 }

  var left = (place - @by_turn[0]) % @by_turn[1..].sum(), turn: u32 = 1
  while left > 0 {
    left -= @by_turn[turn]
    turn += 1
  }

  turn
}
