// Orders a tree so that its busiest paths cross few blocks.
//
// A block starts with the top of a subtree, and grows by the busiest child of any node in it. The
// children that are left out start blocks of their own. A subtree that's too small to fill a block
// is a twig. The array has no room for padding, so twigs go last and share blocks.
import ./blocks { Blocks }
import ./shape { Shape }

// Traffic is only compared, and as a float, its sums can't overflow.
data Subtree { traffic: F64, size: u32, rank: u32 }

// Where counts don't tell two subtrees apart, the larger one is likelier to be visited.
fn is_busier(a: Subtree, b: Subtree) -> Bool {
  if a.traffic != b.traffic { return a.traffic > b.traffic }
  if a.size != b.size { a.size > b.size } else { a.rank < b.rank }
}

// A run of unfilled places in the new order, whose nodes will all start in the same block.
data Gap { start: u32, size: u32 }

fn is_roomier(a: Gap, b: Gap) -> Bool {
  if a.size != b.size { a.size > b.size } else { a.start < b.start }
}

// Returns the ranks in their new order. The one in place i will go to the index `slots[i]`.
pub fn order(shape: Shape, slots: [u32], blocks: Blocks, visits: [u64]) -> List<u32> {
  var packer = Packer {
    subtrees: weigh(shape, visits),
    ranks: List.filled(shape.size(), u32(0)),
    next_block: block_at(slots, blocks, 0),
  }

  twigs = packer.pack_whole_blocks(shape, slots, blocks)
  packer.pack_twigs(shape, slots, blocks, twigs)
  take packer.ranks
}

// A node is at least as busy as its children together, so it's enough to count visits at leaves.
fn weigh(shape: Shape, visits: [u64]) -> List<Subtree> {
  var subtrees = List.filled_by(shape.size(), rank => Subtree {
    traffic: F64(visits[shape.indexes[rank]]),
    size: 1,
    rank: u32(rank),
  })

  for rank in reverse 0..shape.size() {
    var traffic = 0.0, size: u32 = 1
    for child in subtrees[shape.child_start(rank)..shape.child_start(rank + 1)] {
      traffic += child.traffic
      size += child.size
    }

    subtrees[rank].traffic = max(subtrees[rank].traffic, traffic)
    subtrees[rank].size = size
  }

  subtrees
}

// The places from `start` on that are in the same block. Past the last place, there are none.
fn block_at(slots: [u32], blocks: Blocks, start: u32) -> Gap {
  first = slots.get(start) else return Gap { start, size: 0 }
  block = blocks.first_of(first)
  rest = slots[start..]
  Gap { start, size: u32(rest.find_where(slot => blocks.first_of(slot) != block) else rest.size) }
}

type Packer {
  // The subtree at each rank.
  subtrees: List<Subtree>,
  // The rank in each place of the new order.
  ranks: List<u32>,
  // The first block that nothing has been put in.
  next_block: Gap,
  // Subtrees whose parent has been placed. The next to be placed is at the end.
  waiting: List<Subtree> = [],
  // This is only used by `fill`, and is kept for its memory.
  frontier: Heap<Subtree> = Heap(),
}

// Fills blocks depth first, so that a path's blocks are near each other too. Returns the twigs.
fn Packer.pack_whole_blocks(
  edit self,
  shape: Shape,
  slots: [u32],
  blocks: Blocks,
) -> List<Subtree> {
  var twigs = List<Subtree>()
  @waiting.push(@subtrees[0])
  while @waiting.pop() is some(top) {
    if top.size < @next_block.size {
      twigs.push(top)
    } else {
      _ = @fill(shape, @open_block(slots, blocks), top)
    }
  }

  twigs
}

// The busiest twigs go first, so that it's the quietest that are split up to fill the last gaps.
fn Packer.pack_twigs(
  edit self,
  shape: Shape,
  slots: [u32],
  blocks: Blocks,
  take twigs: List<Subtree>,
) {
  // Floats that aren't negative are in the same order as their bits.
  twigs.sort_by_int(twig => -Int(twig.traffic.bits()))

  var gaps = Heap<Gap>()
  for twig in twigs {
    @waiting.push(twig)
    while @waiting.pop() is some(top) {
      fits_in_gap = gaps.peek() is some(roomiest) and top.size <= roomiest.size
      gap = if fits_in_gap or @next_block.size == 0 {
        gaps.pop(is_roomier) else panic("there's a place for every node")
      } else {
        @open_block(slots, blocks)
      }

      rest = @fill(shape, gap, top)
      if rest.size > 0 { gaps.push(rest, is_roomier) }
    }
  }
}

fn Packer.open_block(edit self, slots: [u32], blocks: Blocks) -> Gap {
  block = @next_block
  @next_block = block_at(slots, blocks, block.start + block.size)
  block
}

// Puts the busiest part of a subtree in a gap, and returns what's left of the gap. The subtrees
// that didn't fit are left waiting, with the busiest to come first.
fn Packer.fill(edit self, shape: Shape, gap: Gap, top: Subtree) -> Gap {
  used = min(gap.size, top.size)
  @frontier.push(top, is_busier)
  for place in gap.start..gap.start + used {
    next = @frontier.pop(is_busier) else panic("a subtree has as many nodes as its size")
    @ranks[place] = next.rank
    for child in shape.child_start(next.rank)..shape.child_start(next.rank + 1) {
      @frontier.push(@subtrees[child], is_busier)
    }
  }

  already_waiting = @waiting.size
  while @frontier.pop(is_busier) is some(left_out) { @waiting.push(left_out) }
  @waiting[already_waiting..].reverse()
  Gap { start: gap.start + used, size: gap.size - used }
}
